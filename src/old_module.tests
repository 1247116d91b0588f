import ./auction { Bid }
import ./samples { bid, page }

fn verdict_on(offer: Bid) -> Verdict { OldModule.screen(page([10], [offer]))[0] }

test "screening gives each of its reasons" {
  expect verdict_on(bid(1, "ann", 50, deal: "gold", category: "shoes")) == :admitted
  expect verdict_on(bid(1, "zed", 50)) == :unknown_advertiser
  expect verdict_on(bid(1, "ann", 50, category: "betting")) == :blocked_category
  expect verdict_on(bid(1, "ann", 50, quality: 99)) == :low_quality
  expect verdict_on(bid(1, "ann", 50, quality: 100)) == :admitted
  expect verdict_on(bid(1, "ann", 50, deal: "tin")) == :unknown_deal
  expect verdict_on(bid(1, "ann", 50, deal: "")) == :unknown_deal
  expect verdict_on(bid(1, "cy", 50, deal: "gold")) == :not_invited
}

test "screening leaves floors to pricing" { expect verdict_on(bid(1, "ann", 0)) == :admitted }

test "verdicts come in the order of the bids" {
  bids = [bid(9, "zed", 50), bid(3, "bo", 50)]
  expect OldModule.screen(page([10], bids)) == [:unknown_advertiser, :admitted]
  expect OldModule.screen(page([10], [])).is_empty()
}
