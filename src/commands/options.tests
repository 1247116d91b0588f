// What the command line accepts and refuses.
import server/scenarios { CommandResult, run_command, write_file }
import ../main { examples, with_tool }
import ../samples { budget_line }

test "--round-to takes a whole number from 1 to 10^12, and probe doesn't take it" with scenarios {
  command = each("clear", "compare")
  with_tool(() => {
    for value in ["0", "-10", "1000000000001", "99999999999999999999", "2.5", "ten", ""] {
      outcome = run_command("{command} examples --round-to {value}")
      expect outcome.exit_code == 2 and outcome.stdout == ""
      expect outcome.stderr.starts_with("clearing: --round-to ")
    }

    expect run_command("{command} examples --round-to 1").stdout.contains("news, position 1: ")
    expect run_command("{command} examples --totals --round-to 1000000000000").stdout
      .contains("revenue 250")
    expect run_command("probe examples --round-to 10") == CommandResult {
      exit_code: 2,
      stderr: "clearing: unknown option --round-to (see --help)\n",
    }
  })
}

test "an option that takes a value is refused if it's given twice" with scenarios {
  (arguments, option) = each(
    ("clear --totals --budgets a.jsonl --budgets b.jsonl", "--budgets"),
    ("compare --budgets=b.jsonl --totals --budgets b.jsonl", "--budgets"),
    ("probe --budgets missing.jsonl --budgets b.jsonl", "--budgets"),
    ("clear --round-to 10 --round-to 1", "--round-to"),
    ("clear --round-to 0 --round-to 10", "--round-to"),
    ("compare --round-to=10 examples --round-to=10", "--round-to"),
    ("generate --count 1 --seed 1 --seed 2", "--seed"),
    ("generate --count 1 --count=1", "--count"),
  )
  with_tool(() => {
    write_file("a.jsonl", budget_line("ann", 0))
    write_file("b.jsonl", budget_line("bo", 100))
    expect run_command(arguments, input: examples)
      == CommandResult { exit_code: 2, stderr: "clearing: {option} was given twice (see --help)\n" }
  })
}

test "repeating --totals is harmless" with scenarios {
  statement = """
    advertiser  budget  wins  spent  left
    ann              0     0      0     0
    bo             100     3     60    40
    3 auctions: revenue 60

    """
  with_tool(() => {
    write_file("both.jsonl", budget_line("ann", 0) + budget_line("bo", 100))
    expect run_command("clear --totals --budgets both.jsonl --totals", input: examples)
      == CommandResult { stdout: statement }
    for command in ["compare", "probe"] {
      expect run_command("{command} --totals --totals examples")
        == run_command("{command} --totals examples")
    }
  })
}
