// Runs the commands.
import cli
import io
import json
import ./admission
import ./attribution
import ./auction { has_no_repeats }
import ./billing { Multiple }
import ./clearing
import ./command_line { Batch, Command, RunOptions }
import ./failure { Failure }
import ./input
import ./made_up
import ./old_module { OldModule }
import ./probing { Engine, Finding }
import ./report

// What guarantees.stet supposes of its input is true of every auction that a command runs.
claim before admission.screen(auction) { has_no_repeats(auction) }
claim before clearing.clear(_, entries) { entries.all_distinct(entry => entry.bid) }

fn main() -> u8 {
  command = cli.read<Command>("clearing", reject_repeats: true) catch e { return cli.report(e) }
  run(command) catch failure {
    return io.report(failure.exit.code, "clearing: {failure.message}")
  }

  0
}

fn run(command: Command) {
  match command {
    :generate(batch) => generate(batch)
    :clear(options, billing_options) => clear(options, billing_options.round_to)
    :compare(options, billing_options) => compare(options, billing_options.round_to)
    :probe(options) => probe(options)
  }
}

fn generate(batch: Batch) {
  for number in 1..=batch.count {
    print(json.encode(made_up.auction(batch.seed, number)) + "\n")
  }
}

fn clear(options: RunOptions, round_to: Multiple?) {
  var ledger = input.opening_ledger(options)
  if options.totals { ledger = ledger.with_statement() }
  input.each_auction(options, auction => {
    screened = ledger.cut_screened(auction, admission.screen(auction))
    awards = billing.round_up(clearing.clear(auction.positions, screened.entries), round_to)
    ledger.charge(auction, clearing.sales_of(awards))
    if not options.totals { print(report.awards(auction, awards, screened.refusals)) }
  })

  if ledger.account() is some(account) { print(report.statement(account)) }
}

fn compare(options: RunOptions, round_to: Multiple?) {
  var old_ledger = input.opening_ledger(options), new_ledger = copy old_ledger
  var totals = attribution.Totals.new()
  input.each_auction(options, auction => {
    entries = admission.screen(auction).entries
    comparison = attribution.compare(
      auction.positions,
      old_ledger.cut_entries(auction, entries),
      new_ledger.cut_entries(auction, entries),
      old_ledger.run_cut(auction, cut => OldModule.run(cut)),
      round_to,
    )

    old_ledger.charge(auction, comparison.old_sales)
    new_ledger.charge(auction, comparison.new_sales)
    totals.add(comparison)
    if not options.totals { print(report.changes(auction, comparison.changes)) }
  })

  print(report.comparison_totals(totals, old_ledger, new_ledger, round_to is not none))
  if totals.tally(:unexplained).changes > 0 {
    fail Failure { exit: :check_failed, message: "no rule explains some of the changes" }
  }
}

fn probe(options: RunOptions) {
  var ledgers = List.filled(Engine.all.size, input.opening_ledger(options))
  var totals = probing.Totals.new()
  input.each_auction(options, auction => {
    var text = ""
    for engine in Engine.all {
      edit ledger = ledgers[Int(engine)]
      probed = ledger.run_cut(auction, cut => probing.probe(engine, cut))
      ledger.charge(auction, probed.sales)
      for result in probed.probes {
        totals.add(engine, result.finding())
        if not options.totals { text.add(report.probe(auction, engine, result)) }
      }
    }

    print(text)
  })

  print(report.probe_totals(totals))
  if Finding.all.any(finding => finding != :exact and totals.count(:new_rules, finding) > 0) {
    fail Failure {
      exit: :check_failed,
      message: "a new price isn't the least that holds its position",
    }
  }
}

fn print(text: Str) {
  io.with_stdout(add => add(text)) catch e {
    fail Failure { exit: :output_lost, message: "the output is incomplete: {e}" }
  }
}
