// The commands and their options. The comments on them are the text of `--help`.
import cli
import ./billing { Multiple }

// Prices ad auctions. FILE has an auction in JSON on each line, and is standard input if left out.
pub type Command =
  // print made-up auctions
  | generate(Batch)
  // print each position's winner and price under the new rules
  | clear(RunOptions, BillingOptions)
  // attribute each change from the old prices to a rule, and total them
  | compare(RunOptions, BillingOptions)
  // bid one unit either side of each old and new price
  | probe(RunOptions)

pub data Batch {
  count: Size = 1000,  // make N auctions
  seed: Int = 1,       // the same seed gives the same auctions
}

pub data RunOptions {
  file: cli.FileOrDash?,
  // hold advertisers to the budgets in PATH, one in JSON on each line
  budgets: cli.File?,
  totals: Bool,  // print only the totals
}

pub data BillingOptions {
  round_to: Multiple?,  // round each new price up to a multiple of N, but never above its bid
}

pub Command is cli.Cli
Batch is cli.Cli
RunOptions is cli.Cli { file as "FILE" }
BillingOptions is cli.Cli
