// These tests run the real main on a simulated machine. This file has the helpers, the examples and
// the command line, and end_to_end/ has a file for each other subject.
import server/scenarios { CommandResult, run_command }

const readme: Str = embed "../README.md"
const missed_reply: Str = embed "../examples/missed-reply.txt"
const missed_reply_report: Str = embed "../examples/missed-reply.out"
const three_desks: Str = embed "../examples/three-desks.txt"
const three_desks_report: Str = embed "../examples/three-desks.out"
const bad_network: Str = embed "../examples/bad-network.txt"
const bad_network_report: Str = embed "../examples/bad-network.out"
const waits: Str = embed "../examples/waits.txt"
const waits_report: Str = embed "../examples/waits.out"

// Runs the command once, on a machine that has just these files.
pub fn run_tool(input: Str = "", arguments: Str = "", files: [(Str, [u8])] = []) -> CommandResult {
  var result = CommandResult {}
  scenarios.run(main, autostart: false, files: files, () => {
    result = run_command(arguments, input: input)
  })

  result
}

pub fn expect_report(input: Str, expected: Str, arguments: Str = "") {
  expect run_tool(input, arguments) == CommandResult { stdout: expected }
}

// The command exits with 2, and prints nothing but this message.
pub fn expect_mistake(input: Str, message: Str, arguments: Str = "") {
  expect run_tool(input, arguments)
    == CommandResult { exit_code: 2, stderr: "ticket-clocks: {message}\n" }
}

test "the examples print their reports" with scenarios {
  expect run_tool(arguments: "three-desks.txt", files: [("three-desks.txt", three_desks)])
    == CommandResult { stdout: three_desks_report }
  expect_report(missed_reply, missed_reply_report)
  expect_report(bad_network, bad_network_report)
  expect run_tool(bad_network, "--seed 2").stdout != bad_network_report
  expect_report(waits, waits_report)
}

test "README.md shows its example's whole scenario and report" {
  for line in (missed_reply + missed_reply_report).lines() {
    expect line.is_empty() or readme.lines().has("    {line}")
  }
}

test "input that can't be used exits with 2" with scenarios {
  expect_mistake("", `"x": no such file or folder`, arguments: "x")
  expect_mistake("desks a\nloss\n", "line 2: expected a chance from 0% to 100%")
  expect run_tool(arguments: "--seed many").exit_code == 2
}
