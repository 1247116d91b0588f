import ./admission { Entry }

fn billed(price: Money, amount: Money, round_to: Multiple?) -> Money? {
  winner = Entry { bid: 1, advertiser: 0, amount, quality: 1000 }
  round_up([Award { winner, price }], round_to)[0]?.price
}

test "a price goes up to the next multiple, unless it's one already" {
  expect [0, 1, 9, 10, 11, 41].map(price => billed(price, 50, 10)) == [0, 10, 10, 10, 20, 50]
  expect billed(41, 50, each(1, none)) == 41
}

test "a price stops at the bid" {
  expect [41, 45, 49, 50, 51].map(amount => billed(41, amount, 10)) == [41, 45, 49, 50, 50]
  expect billed(1, 45, max_money) == 45
}

test "the largest prices and multiples" {
  expect billed(0, max_money, max_money) == 0
  expect billed(each(1, max_money), max_money, max_money) == max_money
  expect billed(max_money, max_money, each(3, max_money - 1)) == max_money
}
