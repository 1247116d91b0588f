// What's true of every command's output.
import server/scenarios { run_command, start_command }
import ../auction { Auction }
import ../main { with_tool }
import ../samples { as_input, auction_of, bid }

test "a name can't forge a line of output" with scenarios {
  with_tool(() => {
    expect run_command("clear", input: as_input([auction_of([1], [], id: "a\nb")])).stdout
      == "a\u{fffd}b, position 1: empty\n"
  })
}

test "no kind of line shows a name's control characters" with scenarios {
  bids = [bid(1, "x\n", 9), bid(2, "x\n", 5), bid(3, "y", 5)]
  input = as_input([Auction { ..auction_of([1], bids, id: "a\r\u{1b}"), advertisers: ["x\n"] }])
  name = "a\u{fffd}\u{fffd}"
  with_tool(() => {
    expect run_command("clear", input: input).stdout
      == "{name}, position 1: x\u{fffd} pays 1 (bid 1 offered 9, floor 1)\n"
        + "{name}, bid 3: refused, unknown_advertiser\n"
    expect run_command("compare", input: input).stdout.starts_with("{name}, position 1: own_bids")
    expect run_command("probe", input: input).stdout.starts_with("{name}, position 1: old price")
  })
}

test "a reader that goes away ends the command quietly" with scenarios {
  with_tool(() => {
    process = start_command("clear examples")
    process.close_output()
    expect process.wait_for_exit(1m) == 141
  })
}
