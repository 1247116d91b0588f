// Rounds the new prices up, so that invoices go out in round amounts.
import ./auction { Money, max_money }
import ./clearing { Award }

pub type Multiple = Int where 1 <= it <= max_money

// Whether `paid` is the first amount from the price up that's a multiple or is the winner's bid.
spec fn is_rounded(paid: Int, won: Award, multiple: Multiple) -> Bool {
  (paid % multiple == 0 or paid == won.winner.amount)
    and every amount in won.price..paid { amount % multiple != 0 }
}

// Returns the awards at the prices that their winners pay, which only a multiple changes.
pub fn round_up(take awards: List<Award?>, round_to: Multiple?) -> List<Award?> {
  claim never panics
  claim if round_to is none { result == awards }

  // No winner changes.
  claim result.size == awards.size
    and every at, award in awards { result[at]?.winner == award?.winner }

  // No price falls, rises by a whole multiple or passes its bid, and each is round or is its bid.
  claim every at, award in awards {
    if award is some(won) and won.price <= won.winner.amount and round_to is some(multiple) {
      result[at] is some(billed)
        and won.price <= billed.price <= won.winner.amount
        and billed.price < won.price + multiple
        and is_rounded(billed.price, won, multiple)
    }
  }

  multiple = round_to else return awards
  awards.map(award => award.map(won => Award { ..won, price: rounded_price(won, multiple) }))
}

// A price stops at the bid even if that isn't round, since no winner may pay more. The bid has been
// cut to what its advertiser has left, so this is also what keeps the price within a budget.
fn rounded_price(won: Award, multiple: Multiple) -> Money {
  min(Int(won.price).round_up(multiple), won.winner.amount)
}
