import json
import ./auction { parse }
import ./old_module { OldModule, Verdict }

test "a made-up auction is valid input" (seed: Int, number: Size) {
  expect parse(json.encode(auction(seed, number))) == auction(seed, number)
}

test "every verdict of screening comes up" {
  var seen = Set<Verdict>()
  for number in 1..=200 { seen.extend(OldModule.screen(auction(1, number))) }
  expect seen == Set.of(Verdict.all)
}
