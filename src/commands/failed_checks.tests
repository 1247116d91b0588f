// The checks that end a run with exit code 1. The real Go module passes them all, so each test
// overrides some of its answers.
import server/scenarios { CommandResult, run_command }
import ../main { run_budgeted, with_tool }
import ../old_module { OldModule, Verdict }
import ../samples { as_input, auction_of, bid, budget_line, sold }
import ./budgets { old_prices_spend_faster }

test "a screening that admits a stranger fails the run" with scenarios {
  OldModule.screen.answer_next([:admitted, :admitted, :admitted, :admitted])
  with_tool(() => {
    expect run_command("compare examples") == CommandResult {
      exit_code: 1,
      stderr: "clearing: line 1: screening admitted bid 4, whose advertiser or deal isn't listed\n",
    }
  })
}

test "an unexplained change is shown, and fails the comparison" with scenarios {
  OldModule.run.answer_next([sold(9, 4)])
  with_tool(() => {
    outcome = run_command("compare", input: as_input([auction_of([1], [], id: "a")]))
    expect outcome.stdout.starts_with("a, position 1: unexplained -4 (bid 9 at 4 -> empty)\n")
    expect outcome.stderr == "clearing: no rule explains some of the changes\n"
    expect outcome.exit_code == 1
  })
}

test "an unexplained change fails the comparison even if it moves no money" with scenarios {
  OldModule.run.answer_next([sold(9, 0)])
  with_tool(() => {
    outcome = run_command("compare", input: as_input([auction_of([1], [], id: "a")]))
    expect outcome.stdout.starts_with("a, position 1: unexplained 0 (bid 9 at 0 -> empty)\n")
    expect outcome.exit_code == 1
  })
}

test "a new price that isn't exact fails the run" with scenarios {
  // Screening admits the bid, and again for the probe below its price, but not at its price.
  for verdict in [Verdict.admitted, :admitted, :low_quality] {
    OldModule.screen.answer_next([verdict])
  }

  input = as_input([auction_of([3], [bid(1, "ann", 9)])])
  with_tool(() => {
    outcome = run_command("probe", input: input)
    expect outcome.stdout.contains("new price 3 is too_low (2 loses, 3 loses, 4 holds)")
    expect outcome.stderr == "clearing: a new price isn't the least that holds its position\n"
    expect outcome.exit_code == 1
  })
}

test "a new price that's too high or erratic fails the run too" with scenarios {
  // The rival sets the price. Then screening refuses it below that price, or the winner above it.
  both: List<Verdict> = [:admitted, :admitted]
  finding = each("too_high", "erratic")
  OldModule.screen.answer_next(both)
  OldModule.screen.answer_next(if finding == "too_high" { [:admitted, :low_quality] } else { both })
  OldModule.screen.answer_next(both)
  OldModule.screen.answer_next(if finding == "erratic" { [:low_quality, :admitted] } else { both })
  input = as_input([auction_of([10], [bid(1, "ann", 90), bid(2, "bo", 50)])])
  with_tool(() => {
    outcome = run_command("probe", input: input)
    expect outcome.stdout.contains("new price 50 is {finding} (")
    expect outcome.exit_code == 1
  })
}

test "a failed check exits with 1 when only the totals are printed too" with scenarios {
  input = as_input([auction_of([10], [bid(1, "ann", 90)])])
  with_tool(() => {
    OldModule.run.answer_next([sold(1, 17)])
    expect run_command("compare --totals", input: input).exit_code == 1

    // Screening admits the bid, and again for the probe below its price, but not at its price.
    for verdict in [Verdict.admitted, :admitted, :low_quality] {
      OldModule.screen.answer_next([verdict])
    }

    expect run_command("probe --totals", input: input).exit_code == 1
  })
}

test "an old sale that no budget covers stops the run" with scenarios {
  command = each("compare", "probe")
  OldModule.run.answer_next([sold(1, 71)])
  with_tool(() => {
    expect run_budgeted(command, budget_line("ann", 70), old_prices_spend_faster())
      == CommandResult {
        exit_code: 1,
        stderr: "clearing: line 1: bid 1 was sold at 71, which no budget covers\n",
      }
  })
}

test "a failed check doesn't give the advice to rerun, even after an auction" with scenarios {
  command = each("compare", "probe")
  input = as_input([auction_of([1], [])]) + old_prices_spend_faster()
  OldModule.run.answer_next([none])
  OldModule.run.answer_next([sold(1, 71)])
  with_tool(() => {
    expect run_budgeted("{command} --totals", budget_line("ann", 70), input) == CommandResult {
      exit_code: 1,
      stderr: "clearing: line 2: bid 1 was sold at 71, which no budget covers\n",
    }
  })
}
