// Runs the commands. Auctions are read and answered one at a time, so a file can be of any length.
import cli
import io
import json
import system
import ./accounts { Account, Unpayable }
import ./admission { WronglyAdmitted }
import ./attribution
import ./auction { Auction, Repeat, has_no_repeats, parse }
import ./billing { Multiple }
import ./clearing
import ./command_line { Batch, Command, RunOptions }
import ./made_up
import ./old_module { OldModule }
import ./probing { Engine, Finding }
import ./report

table Exit     | code: u8 {
  check_failed | 1
  bad_input    | 2
  output_lost  | 3
}

type Failure { exit: Exit, message: LogLine }

// What guarantees.stet supposes of its input is true of every auction that a command runs.
claim before admission.screen(auction) { has_no_repeats(auction) }
claim before clearing.clear(_, entries) { entries.all_distinct(entry => entry.bid) }

fn main() -> u8 {
  command = cli.read<Command>("clearing", reject_repeats: true) catch e { return cli.report(e) }
  run(command) catch failure {
    return io.report(failure.exit.code, "clearing: {failure.message}")
  }

  0
}

fn run(command: Command) {
  match command {
    :generate(batch) => generate(batch)
    :clear(options, billing_options) => clear(options, billing_options.round_to)
    :compare(options, billing_options) => compare(options, billing_options.round_to)
    :probe(options) => probe(options)
  }
}

fn generate(batch: Batch) {
  for number in 1..=batch.count {
    print(json.encode(made_up.auction(batch.seed, number)) + "\n")
  }
}

fn clear(options: RunOptions, round_to: Multiple?) {
  has_budgets = options.budgets is not none
  has_statement = has_budgets or options.totals
  var account = opening_account(options.budgets)
  each_auction(options, auction => {
    var screened = admission.screen(auction)
    if has_budgets {
      screened.entries = account.cut_entries(auction, screened.entries)
      screened.refusals = account.refusals(auction, screened.refusals)
    }

    awards = billing.round_up(clearing.clear(auction.positions, screened.entries), round_to)
    if has_statement { account.charge(auction, clearing.sales_of(awards)) }
    if not options.totals { print(report.awards(auction, awards, screened.refusals)) }
  })

  if has_statement { print(report.statement(account)) }
}

fn compare(options: RunOptions, round_to: Multiple?) {
  has_budgets = options.budgets is not none
  var old_account = opening_account(options.budgets), new_account = copy old_account
  var totals = attribution.Totals.new()
  each_auction(options, auction => {
    entries = admission.screen(auction).entries
    comparison = attribution.compare(
      auction.positions,
      old_account.cut_entries(auction, entries),
      new_account.cut_entries(auction, entries),
      if has_budgets { OldModule.run(old_account.cut(auction)) } else { OldModule.run(auction) },
      round_to,
    )

    if has_budgets {
      old_account.charge(auction, comparison.old_sales)
      new_account.charge(auction, comparison.new_sales)
    }

    totals.add(comparison)
    if not options.totals {
      print(comparison.changes.map(change => report.change(auction, change)).join(""))
    }
  })

  print(report.cause_table(totals, has_budgets, round_to is not none))
  if has_budgets { print(report.spending_table(old_account, new_account)) }
  print(report.revenue_change(totals))
  if totals.tally(:unexplained).changes > 0 {
    fail Failure { exit: :check_failed, message: "no rule explains some of the changes" }
  }
}

fn probe(options: RunOptions) {
  has_budgets = options.budgets is not none
  var by_engine = List.filled(Engine.all.size, opening_account(options.budgets))
  var totals = probing.Totals.new()
  each_auction(options, auction => {
    var text = ""
    for engine in Engine.all {
      edit account = by_engine[Int(engine)]
      probed = if has_budgets {
        probing.probe(engine, account.cut(auction))
      } else {
        probing.probe(engine, auction)
      }

      if has_budgets { account.charge(auction, probed.sales) }
      for result in probed.probes {
        totals.add(engine, result.finding())
        if not options.totals { text.add(report.probe(auction, engine, result)) }
      }
    }

    print(text)
  })

  print(report.probe_totals(totals))
  if Finding.all.any(finding => finding != :exact and totals.count(:new_rules, finding) > 0) {
    fail Failure {
      exit: :check_failed,
      message: "a new price isn't the least that holds its position",
    }
  }
}

fn opening_account(budgets: cli.File?) -> Account {
  var account = Account.new(), number = 0
  file = budgets else return account
  io.reader(file.path()).each_line(line => {
    number += 1
    if not line.trim().is_empty() { account.add_budget(line) }
  }) catch e {
    message: LogLine = match e {
      io.Error(error) => "{error}"
      json.Error(error) => "{file}: line {number}: {without_line_number(error)}"
      Repeat(repeat) => "{file}: line {number}: {repeat}"
    }

    fail Failure { exit: :bad_input, message }
  }

  account
}

fn each_auction(
  options: RunOptions,
  handle: fn(Auction) fails Failure | WronglyAdmitted | Unpayable,
) {
  var number = 0, has_done_auction = false
  io.reader_or_stdin(options.file?.path()).each_line(line => {
    number += 1
    if line.trim().is_empty() { return }
    handle(parse(line))
    has_done_auction = true
  }) catch e {
    var stop = match e {
      Failure(failure) => failure
      io.Error(error) => Failure { exit: :bad_input, message: "{error}" }
      json.Error(error) => Failure {
        exit: :bad_input,
        message: "line {number}: {without_line_number(error)}",
      }
      Repeat(repeat) => Failure { exit: :bad_input, message: "line {number}: {repeat}" }
      WronglyAdmitted(wrong) => Failure {
        exit: :check_failed,
        message: "line {number}: screening admitted bid {wrong.bid}, whose advertiser or deal isn't listed",
      }
      Unpayable(unpaid) => Failure {
        exit: :check_failed,
        message: "line {number}: bid {unpaid.sale.bid} was sold at {unpaid.sale.price}, which no budget covers",
      }
    }

    // Going on from here in another run would let each advertiser spend its budget again.
    if stop.exit is :bad_input and options.budgets is not none and has_done_auction {
      stop.message.add(
        " (budgets start afresh on each run, so discard this output and rerun the whole input)"
      )
    }

    fail stop
  }
}

// The decoder is given one line at a time, so where it names a line, that's always line 1.
fn without_line_number(error: json.Error) -> json.Error {
  json.Error { ..error, reason: system.unquoted_line(error.reason.trim_prefix("line 1: ")) }
}

fn print(text: Str) {
  io.with_stdout(add => add(text)) catch e {
    fail Failure { exit: :output_lost, message: "the output is incomplete: {e}" }
  }
}
