// Rounds the new prices up, so that invoices go out in round amounts.
import ./auction { Money, max_money }
import ./clearing { Award }

pub type Multiple = Int where 1 <= it <= max_money

// Returns the awards at the prices that their winners pay, which only a multiple changes.
pub fn round_up(take awards: List<Award?>, round_to: Multiple?) -> List<Award?> {
  multiple = round_to else return awards
  awards.map(award => award.map(won => Award { ..won, price: rounded_price(won, multiple) }))
}

// A price stops at the bid even if that isn't round, since no winner may pay more. The bid has been
// cut to what its advertiser has left, so this is also what keeps the price within a budget.
fn rounded_price(won: Award, multiple: Multiple) -> Money {
  min(Int(won.price).round_up(multiple), won.winner.amount)
}
