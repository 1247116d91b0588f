// What `generate` prints.
import server/scenarios { CommandResult, run_command }
import ../main { with_tool }

test "generate repeats its auctions for a seed, and clear reads them" with scenarios {
  with_tool(() => {
    batch = run_command("generate --count 5 --seed 7").stdout
    expect batch.lines().size == 5
    expect run_command("generate --count 9 --seed 7").stdout.starts_with(batch)
    expect run_command("generate --count 5 --seed 8").stdout != batch
    expect run_command("clear", input: batch).stdout.contains("auction-5, position 1: ")
    expect run_command("generate --count 0") == CommandResult {}
    expect run_command("generate --count -1").exit_code == 2
  })
}

test "a seed gives these very auctions" with scenarios {
  lines: List<Text> = [
    `{"id":"auction-1","positions":[{"floor":80},{"floor":60},{"floor":20}],"advertisers":["hive","fern","bolt","crest","acme","gale"],`
      + `"deals":[{"id":"gold","priority":1,"floor":200,"advertisers":["acme","hive"]},`
      + `{"id":"silver","priority":1,"floor":170,"advertisers":["gale","bolt"]}],`
      + `"blocked_categories":["shoes"],"min_quality":300,"bids":[`
      + `{"id":1,"advertiser":"bolt","amount":250,"quality":1000,"deal":"silver","category":"food"},`
      + `{"id":4,"advertiser":"bolt","amount":139,"quality":995,"deal":"silver","category":"cars"},`
      + `{"id":2,"advertiser":"bolt","amount":100,"quality":1000,"category":"shoes"},`
      + `{"id":3,"advertiser":"crest","amount":350,"quality":1656,"category":"cars"}]}`,
    `{"id":"auction-2","positions":[{"floor":50},{"floor":50},{"floor":60}],"advertisers":["fern","gale","hive","echo","dune"],`
      + `"deals":[],`
      + `"blocked_categories":["music"],"min_quality":300,"bids":[`
      + `{"id":2,"advertiser":"fern","amount":350,"quality":1000,"category":"shoes"},`
      + `{"id":3,"advertiser":"fern","amount":400,"quality":1000,"category":"travel"},`
      + `{"id":8,"advertiser":"gale","amount":125,"quality":1013,"category":"cars"},`
      + `{"id":6,"advertiser":"gale","amount":200,"quality":1000,"category":"travel"},`
      + `{"id":1,"advertiser":"echo","amount":72,"quality":892,"category":"games"},`
      + `{"id":9,"advertiser":"echo","amount":248,"quality":596,"category":"games"},`
      + `{"id":7,"advertiser":"fern","amount":195,"quality":736,"category":"cars"},`
      + `{"id":4,"advertiser":"dune","amount":300,"quality":1000,"category":"cars"},`
      + `{"id":5,"advertiser":"gale","amount":150,"quality":1000,"category":"music"}]}`,
  ]

  with_tool(() => {
    expect run_command("generate --count 2 --seed 7")
      == CommandResult { stdout: lines.join("\n") + "\n" }
  })
}
