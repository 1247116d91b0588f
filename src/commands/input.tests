// Reading auctions and budgets, and what happens when either is bad. Lines are written by hand here
// where their text is what's tested.
import server/scenarios { CommandResult, run_command, write_file }
import ../auction { parse }
import ../main { examples, run_budgeted, with_tool }
import ../samples { as_input, auction_of, bid, budget_line }
import ./budgets { ann_runs_out }

const no_bids = `{"id":"a","positions":[{"floor":1}],"advertisers":[],"bids":[]}`

const rerun_advice =
  "(budgets start afresh on each run, so discard this output and rerun the whole input)"

type ReadingCommand = clear | compare | probe
type GoodLine = blank | auction
type GoodLines = List<GoodLine> where it.size <= 4

table BadLine  | text: Str {
  not_json     | "nonsense"
  cut_short    | `{"id":"b","positions":[`
  incomplete   | `{"id":"b"}`
  misspelled   | `{"id":"b","positions":[{"flor":1}],"advertisers":[],"bids":[]}`
  out_of_range | `{"id":"b","positions":[{"floor":-1}],"advertisers":[],"bids":[]}`
  repeat       | `{"id":"b","positions":[],"advertisers":["x","x"],"bids":[]}`
}

fn is_valid(line: Str) -> Bool {
  _ = parse(line) catch _ { return false }
  true
}

test "standard input is read, and blank lines are skipped" with scenarios {
  with_tool(() => {
    expect run_command(each("clear", "clear -"), input: "\n{no_bids}\r\n \n")
      == CommandResult { stdout: "a, position 1: empty\n" }
    expect run_command("clear", input: "") == CommandResult {}
  })
}

// Bad auctions.

test "bad input stops the run, and its line is named" with scenarios {
  with_tool(() => {
    expect run_command("clear", input: "{no_bids}\n\n{no_bids.replace("1", "-1")}\n{no_bids}")
      == CommandResult {
        exit_code: 2,
        stdout: "a, position 1: empty\n",
        stderr: "clearing: line 3: \"positions[0].floor\": must be 0 to 1000000000000\n",
      }

    expect run_command("clear", input: no_bids.replace(`[],`, `["x","x"],`))
      == CommandResult { exit_code: 2, stderr: "clearing: line 1: advertiser x is listed twice\n" }
    expect run_command("clear gone")
      == CommandResult { exit_code: 2, stderr: "clearing: \"gone\": no such file or folder\n" }
  })
}

test "a misspelled field is reported on its own line" with scenarios {
  with_tool(() => {
    expect run_command("clear", input: "\n\n{no_bids.replace("floor", "flor")}").stderr
      == "clearing: line 3: \"positions[0]\": flor isn't allowed here. Did you mean floor?\n"
  })
}

test "whatever is wrong with a line, the message names that line and no other" with scenarios {
  auction = auction_of([10], [bid(1, "ann", 90, deal: "gold"), bid(2, "bo", 50)])
  line = as_input([auction]).trim_end()
  typo = each("", "z", "1", "\r")
  with_tool(() => {
    for at in 0..line.size {
      damaged = "{line[..at]}{typo}{line[at + 1..]}"
      if is_valid(damaged) { continue }
      outcome = run_command("clear", input: "{no_bids}\n\n{damaged}")
      expect outcome.exit_code == 2 and outcome.stderr.starts_with("clearing: line 3: ")
      expect outcome.stderr.count("line ") == 1
    }
  })
}

test "every command stops at a repeated bid id, and prints no totals" with scenarios {
  input = as_input([auction_of([10], [bid(1, "ann", 90), bid(2, "bo", 50), bid(1, "cy", 70)])])
  with_tool(() => {
    expect run_command(each("clear", "compare", "probe"), input: input + no_bids)
      == CommandResult { exit_code: 2, stderr: "clearing: line 1: two bids have the id 1\n" }
  })
}

test "compare prints no totals for input that it couldn't finish" with scenarios {
  with_tool(() => {
    outcome = run_command("compare", input: "{no_bids}\nnonsense")
    expect outcome.exit_code == 2 and outcome.stdout == ""
  })
}

test "after a bad auction line, what was printed stays and no statement follows" with scenarios {
  input =
    as_input([auction_of([10], [bid(1, "ann", 100), bid(2, "bo", 60)], id: "a")]) + `{"id":"b"}`
  with_tool(() => {
    outcome = run_budgeted("clear", budget_line("ann", 70), input)
    expect outcome.stdout == "a, position 1: ann pays 60 (bid 1 offered 100, cut to 70, floor 10)\n"
    expect outcome.exit_code == 2 and outcome.stderr.starts_with("clearing: line 2: ")
  })
}

// Bad budgets.

test "a bad budgets file stops the run before any output, and is named with its line"
    with scenarios {
  command = each("clear", "compare", "probe")
  (line, message) = each(
    (`{"advertiser":"ann","budget":5}`, "advertiser ann is listed twice"),
    (`{"advertiser":"bo","budget":-1}`, `"budget": must be 0 to 1000000000000`),
    (`{"advertiser":"bo","budget":1000000000001}`, `"budget": must be 0 to 1000000000000`),
    (`{"advertiser":"bo","budget":1.5}`, `"budget": must be a whole number`),
    (`{"advertiser":"bo","budget":null}`, `"budget": is null`),
    (`{"advertiser":"bo"}`, `"budget": is needed`),
    (`{"advertiser":"bo","budget":5,"budget":6}`, `"budget": appears twice`),
    (`{"advertiser":"bo","budget":5,"days":6}`, "the name at column 31 isn't allowed here"),
    ("nonsense", "must be JSON, but has a syntax error at byte 0"),
  )
  with_tool(() => {
    expect run_budgeted(command, "{budget_line("ann", 100)} \r\n{line}\n", ann_runs_out())
      == CommandResult { exit_code: 2, stderr: "clearing: budgets.jsonl: line 3: {message}\n" }
    expect run_command("{command} --budgets gone examples")
      == CommandResult { exit_code: 2, stderr: "clearing: \"gone\": no such file or folder\n" }
  })
}

// The advice to rerun.

test "a bad line after a budget was charged says to rerun the whole input" with scenarios {
  auctions = examples.utf8_lossy()
  misspelled = auctions.replace(`"sport","positions":[{"floor"`, `"sport","positions":[{"flor"`)
  repeated =
    auctions.replace(`2,"advertiser":"ann","amount":25`, `1,"advertiser":"ann","amount":25`)
  sales = """
    news, position 1: ann pays 23 (bid 1 offered 90, cut to 30, floor 10)
    news, position 2: bo pays 10 (bid 3 offered 45, floor 10)
    news, bid 4: refused, unknown_advertiser

    """
  with_tool(() => {
    expect run_budgeted("clear", budget_line("ann", 30), misspelled) == CommandResult {
      exit_code: 2,
      stdout: sales,
      stderr: `clearing: line 2: "positions[0]": flor isn't allowed here. Did you mean floor?`
        + " {rerun_advice}\n",
    }

    expect run_budgeted("compare --totals", budget_line("ann", 30), repeated) == CommandResult {
      exit_code: 2,
      stderr: "clearing: line 3: two bids have the id 1 {rerun_advice}\n",
    }
  })
}

test "any bad line gives the advice to rerun exactly if an auction was done with budgets" (
  reader: ReadingCommand,
  is_totals_only: Bool,
  before: GoodLines,
  bad: BadLine,
) with scenarios {
  command = "{reader.name}{if is_totals_only { " --totals" } else { "" }}"
  sale = as_input([auction_of([10], [bid(1, "ann", 100), bid(2, "bo", 60)], id: "a")])
  good = before.map(line => if line is :auction { sale } else { " \n" }).join("")
  input = "{good}{bad.text}\n{sale}"
  with_tool(() => {
    unbudgeted = run_command(command, input: input)
    expect unbudgeted.stderr.starts_with("clearing: line {before.size + 1}: ")
    expect not unbudgeted.stderr.contains("budgets")

    // The good lines print what they would alone, and only the totals are missing.
    whole = run_budgeted(command, budget_line("ann", 70), good).stdout
    totals = run_budgeted("{command} --totals", budget_line("ann", 70), good).stdout
    advice = if before.has(:auction) { " {rerun_advice}" } else { "" }
    expect run_budgeted(command, budget_line("ann", 70), input) == CommandResult {
      exit_code: 2,
      stdout: whole.trim_suffix(totals),
      stderr: "{unbudgeted.stderr.trim_end()}{advice}\n",
    }
  })
}

test "any failed read gives the advice to rerun exactly if an auction was done with budgets"
    with scenarios {
  command = each("clear", "compare", "probe")
  has_budgets = each(true, false)
  option = if has_budgets { " --budgets budgets.jsonl" } else { "" }
  with_tool(() => {
    // Each command prints something for the first auction, and the padding takes several reads.
    write_file("padded", concat([examples, " ".repeat(20_000), "\n", examples]))
    write_file("budgets.jsonl", budget_line("ann", 30))
    var has_failed_first = false, has_failed_later = false
    for call in 0..30 {
      scenarios.main_host().edit_disk(disk => { disk.failing_calls = [call] })
      outcome = run_command("{command} padded{option}")
      if outcome.exit_code == 0 { continue }
      has_begun = not outcome.stdout.is_empty()
      expect outcome.exit_code == 2
      expect outcome.stderr.ends_with(" {rerun_advice}\n") == (has_budgets and has_begun)
      if has_begun { has_failed_later = true } else { has_failed_first = true }
    }

    expect has_failed_first and has_failed_later
  })
}
