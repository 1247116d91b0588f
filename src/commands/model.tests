// A slow model of budgets and round amounts, written from the rules in README.md and NOTES.md. It
// rewrites each auction with its bids cut, rounds a price up a unit at a time, and keeps the books
// in plain maps. Commands with no budgets then give the right answers.
import server/scenarios { run_command }
import ../admission
import ../auction { Auction, Bid, Money }
import ../clearing
import ../made_up
import ../main { advertiser_rows, run_budgeted, with_tool }
import ../old_module { OldModule }
import ../probing { Engine }
import ../samples { Bidder, Floors, Offers, Small, as_input, budget_line, small_auction }

data Books {
  budgets: Map<Text, Int>,
  round_to: Int = 1,
  spent: Map<Text, Int> = Map(),
  wins: Map<Text, Int> = Map(),
}

fn Books.spent_by(self, name: Str) -> Int { @spent.get(name) else 0 }

fn Books.revenue(self) -> Int { @spent.values().sum() }

// Returns those who have a budget or have won.
fn Books.names(self) -> Set<Text> { Set.of(@budgets.keys() + @wins.keys()) }

fn Books.run(edit self, engine: Engine, whole: Auction) -> Auction {
  var cut = Auction { ..whole, bids: [] }
  for offer in whole.bids {
    left = (@budgets.get(offer.advertiser) else 1_000_000) - @spent_by(offer.advertiser)
    expect left >= 0
    if left > 0 {
      cut.bids.push(Bid { ..offer, amount: Money(min(offer.amount, left)) })
    }
  }

  sales = match engine {
    :old_module => OldModule.run(cut)
    :new_rules => clearing.sales(cut.positions, admission.screen(cut).entries)
  }

  for offer in cut.bids {
    sale = sales.first_where(each_sale => each_sale?.bid == offer.id) else continue
    var price: Int = sale?.price else 0
    while price % @round_to != 0 and price < offer.amount { price += 1 }
    @spent.get_or_insert(offer.advertiser, 0) += price
    @wins.increment(offer.advertiser)
  }

  cut
}

// What the model makes of a run. The last two inputs have the bids as each side's books cut them.
data Model {
  old_books: Books,
  new_books: Books,
  budgets_file: Text,
  round_option: Text,
  input: Text,
  old_input: Text,
  new_input: Text,
}

fn Model.new(budgets: Map<Text, Int>, auctions: [Auction], round_to: Int?) -> Model {
  var old_books = Books { budgets }, new_books = Books { budgets, round_to: round_to else 1 }
  old_input = as_input(auctions.map(whole => old_books.run(:old_module, whole)))
  new_input = as_input(auctions.map(whole => new_books.run(:new_rules, whole)))
  Model {
    old_books,
    new_books,
    budgets_file: budgets.map((name, budget) => budget_line(name, budget)).join(""),
    round_option: if round_to is some(multiple) { " --round-to {multiple}" } else { "" },
    input: as_input(auctions),
    old_input,
    new_input,
  }
}

fn Model.statement_rows(self) -> List<Text> {
  @new_books.names().keys().sorted().map(name => {
    (wins, spent) = (@new_books.wins.get(name) else 0, @new_books.spent_by(name))
    budget = @new_books.budgets.get(name)
    "{name} {or_dash(budget)} {wins} {spent} {or_dash(budget.map(limit => limit - spent))}"
  })
}

fn Model.spending_rows(self) -> List<Text> {
  @old_books.names().union(@new_books.names()).keys().sorted().map(name => {
    (before, after) = (@old_books.spent_by(name), @new_books.spent_by(name))
    sign = if after > before { "+" } else { "" }
    "{name} {or_dash(@new_books.budgets.get(name))} {before} {after} {sign}{after - before}"
  })
}

fn or_dash(amount: Int?) -> Text { amount.map(number => "{number}") else "-" }

fn lines_with(output: Str, words: Str) -> List<Text> {
  output.lines().filter(line => line.contains(words)).map(line => "{line}")
}

// The offers are left off, since the model's input has them already cut.
fn sale_lines(output: Str) -> List<Text> {
  lines_with(output, " pays ").map(line => "{line.cut_text(" offered").0}")
}

fn expect_clear_matches(model: Model) {
  command = "clear{model.round_option}"
  cleared = run_budgeted(command, model.budgets_file, model.input).stdout
  expect advertiser_rows(cleared) == model.statement_rows()
  expect cleared.ends_with(": revenue {model.new_books.revenue()}\n")
  expect sale_lines(cleared) == sale_lines(run_command(command, input: model.new_input).stdout)
}

fn expect_compare_matches(model: Model) {
  command = "compare{model.round_option}"
  compared = run_budgeted(command, model.budgets_file, model.input)
  (old_revenue, new_revenue) = (model.old_books.revenue(), model.new_books.revenue())
  expect compared.exit_code == 0 and advertiser_rows(compared.stdout) == model.spending_rows()
  expect compared.stdout.contains("old revenue {old_revenue}, new revenue {new_revenue},")
  expect lines_with(compared.stdout, " -> ")
      .filter(line => not line.contains(": budgets ") and not line.contains(": billing "))
    == lines_with(run_command("compare", input: model.old_input).stdout, " -> ")
  expect lines_with(compared.stdout, ": billing ")
    == lines_with(run_command(command, input: model.new_input).stdout, ": billing ")
}

// probe doesn't round, so this is only for a model that doesn't.
fn expect_probe_matches(model: Model) {
  probed = run_budgeted("probe", model.budgets_file, model.input)
  expect probed.exit_code == 0
  expect lines_with(probed.stdout, "old price")
    == lines_with(run_command("probe", input: model.old_input).stdout, "old price")
  expect lines_with(probed.stdout, "new price")
    == lines_with(run_command("probe", input: model.new_input).stdout, "new price")
}

data SmallAuction { floors: Floors, offers: Offers }
type SmallRun = List<SmallAuction> where it.size <= 5
type SmallMultiple = Int where 1 <= it <= 70

fn small_model(budgets: Map<Bidder, Small>, auctions: SmallRun, round_to: Int?) -> Model {
  Model.new(
    Map.of_pairs(budgets.map((bidder, budget) => ("{bidder.name}", Int(budget)))),
    auctions.map(small => small_auction(small.floors, small.offers)),
    round_to,
  )
}

fn made_up_model(seed: Int, round_to: Int?) -> Model {
  budgets = Map<Text, Int>.of_pairs([
    ("acme", 0),
    ("bolt", 90),
    ("crest", 400),
    ("dune", 900),
    ("echo", 1500),
  ])
  Model.new(budgets, List.filled_by(80, at => made_up.auction(seed, at)), round_to)
}

test "every command matches the model of budgets on small auctions" (
  budgets: Map<Bidder, Small>,
  auctions: SmallRun,
) with scenarios {
  model = small_model(budgets, auctions, none)
  with_tool(() => {
    expect_clear_matches(model)
    expect_compare_matches(model)
    expect_probe_matches(model)
  })
}

test "every command matches the model of budgets on made-up auctions" with scenarios {
  model = made_up_model(each(1..=3), none)
  with_tool(() => {
    expect_clear_matches(model)
    expect_compare_matches(model)
    expect_probe_matches(model)
  })
}

test "clear and compare match the model of round amounts on small auctions" (
  budgets: Map<Bidder, Small>,
  auctions: SmallRun,
  round_to: SmallMultiple,
) with scenarios {
  model = small_model(budgets, auctions, round_to)
  with_tool(() => {
    expect_clear_matches(model)
    expect_compare_matches(model)
  })
}

test "clear and compare match the model of round amounts on made-up auctions" with scenarios {
  model = made_up_model(each(1..=3), each(10, 75))
  with_tool(() => {
    expect_clear_matches(model)
    expect_compare_matches(model)
  })
}
