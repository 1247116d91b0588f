// Reads the budgets and the auctions, each of which is a line of JSON.
import io
import json
import system
import ./accounts { Account, Unpayable }
import ./admission { WronglyAdmitted }
import ./auction { Auction, Repeat, parse }
import ./command_line { RunOptions }
import ./failure { Failure }
import ./ledger { Ledger }

pub fn opening_ledger(options: RunOptions) -> Ledger {
  file = options.budgets else return :unkept
  var account = Account.new()
  each_line(file.path(), "{file}: line", line => account.add_budget(line))
  :budgeted(account)
}

// Auctions are read and handled one at a time, so a file can be of any length.
pub fn each_auction(
  options: RunOptions,
  handle: fn(Auction) fails Failure | WronglyAdmitted | Unpayable,
) {
  var may_have_spent = false
  each_line(options.file?.path(), "line", line => {
    handle(parse(line))
    may_have_spent = options.budgets is not none
  }) catch stop {
    fail if may_have_spent { stop.with_advice_to_rerun() } else { stop }
  }
}

// Handles each line that isn't blank, from standard input if there's no path. If a line is at
// fault, the message begins with `label` and its number.
fn each_line(
  path: Path?,
  label: LogLine,
  handle: fn([u8]) fails Failure | json.Error | Repeat | WronglyAdmitted | Unpayable,
) {
  var number = 0
  io.reader_or_stdin(path).each_line(line => {
    number += 1
    if not line.trim().is_empty() { handle(line) }
  }) catch e {
    place: LogLine = "{label} {number}"
    fail match e {
      Failure(stop) => stop
      io.Error(error) => Failure { exit: :bad_input, message: "{error}" }
      json.Error(error) => Failure {
        exit: :bad_input,
        message: "{place}: {without_line_number(error)}",
      }
      Repeat(repeat) => Failure { exit: :bad_input, message: "{place}: {repeat}" }
      WronglyAdmitted(wrong) => Failure { exit: :check_failed, message: "{place}: {wrong}" }
      Unpayable(unpaid) => Failure { exit: :check_failed, message: "{place}: {unpaid}" }
    }
  }
}

// The decoder is given one line at a time, so where it names a line, that's always line 1.
fn without_line_number(error: json.Error) -> json.Error {
  json.Error { ..error, reason: system.unquoted_line(error.reason.trim_prefix("line 1: ")) }
}
