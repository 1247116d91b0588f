// The text that the commands print. Positions are numbered from 1.
import printf
import ./admission { Refusal }
import ./auction { Auction }
import ./clearing { Award }

pub fn awards(auction: Auction, outcome: [Award?], refusals: [Refusal]) -> Text {
  var text = ""
  for position, award in outcome {
    text.add(position_line(auction, position, describe_award(auction, position, award)))
  }

  for refusal in refusals {
    text.add(line("{auction.id}, bid {refusal.bid}: refused, {refusal.verdict.name}"))
  }

  text
}

fn describe_award(auction: Auction, position: Int, award: Award?) -> Text {
  Award { winner, price } = award else return "empty"
  floor = clearing.floor_for(winner, auction.positions[position])
  "{auction.advertisers[winner.advertiser]} pays {price}"
    + " (bid {winner.bid} offered {winner.amount}, floor {floor})"
}

fn position_line(auction: Auction, position: Int, text: Str) -> Text {
  line("{auction.id}, position {position + 1}: {text}")
}

// Names come from the input, so one mustn't be able to start a line of its own.
fn line(text: Str) -> Text { printf.replace_control_chars(text) + "\n" }
