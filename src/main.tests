// These tests run the real main on a simulated machine.
import server/scenarios { CommandResult, run_command }

const three_desks: Str = embed "../examples/three-desks.txt"
const three_desks_report: Str = embed "../examples/three-desks.out"
const bad_network: Str = embed "../examples/bad-network.txt"
const bad_network_report: Str = embed "../examples/bad-network.out"
const waits: Str = embed "../examples/waits.txt"
const waits_report: Str = embed "../examples/waits.out"

// Runs the command once, on a machine that has just these files.
pub fn run_tool(input: Str = "", arguments: Str = "", files: [(Str, [u8])] = []) -> CommandResult {
  var result = CommandResult {}
  scenarios.run(main, autostart: false, files: files, () => {
    result = run_command(arguments, input: input)
  })

  result
}

pub fn expect_report(input: Str, expected: Str, arguments: Str = "") {
  expect run_tool(input, arguments) == CommandResult { stdout: expected }
}

// The command exits with 2, and prints nothing but this message.
pub fn expect_mistake(input: Str, message: Str, arguments: Str = "") {
  expect run_tool(input, arguments)
    == CommandResult { exit_code: 2, stderr: "ticket-clocks: {message}\n" }
}

const header = """
  desks a b
  hours mon-fri 09:00-17:00
  priority normal 60
  state active running
  state waiting paused
  move pause from active to waiting

  """

test "the examples print their reports" with scenarios {
  expect run_tool(arguments: "three-desks.txt", files: [("three-desks.txt", three_desks)])
    == CommandResult { stdout: three_desks_report }
  expect_report(bad_network, bad_network_report)
  expect run_tool(bad_network, "--seed 2").stdout != bad_network_report
  expect_report(waits, waits_report)
}

test "an open ticket shows the time that's left, and what was refused" with scenarios {
  script = """
    2027-01-11 09:00 a open T normal
    2027-01-11 09:20 a pause T
    2027-01-11 09:25 b pause T
    2027-01-11 09:30 b crash
    2027-01-11 09:35 b priority T normal
    2027-01-11 10:00 end
    """

  expected = """
    Ticket T: waiting, normal
      Timeline
        Mon 2027-01-11 09:00  a  open normal  active   normal  running 20 min
        Mon 2027-01-11 09:20  a  pause        waiting  normal  paused 40 min
      Refused
        Mon 2027-01-11 09:25  b  pause            not allowed while the desk saw it as waiting
        Mon 2027-01-11 09:35  b  priority normal  the desk was down
      Working minutes: 20 running, 40 paused
      Deadline: 40 of 60 min left

    1 ticket, 0 missed deadlines. Every desk agrees.
    """

  expect run_tool(header + script).stdout.starts_with(expected)
}

test "each overruling is explained, and a miss names the promise of its own minute" with scenarios {
  script = """
    priority urgent 10
    priority vip 10
    2027-01-11 09:00 a open T normal
    2027-01-11 09:01 a disconnect
    2027-01-11 09:20 b priority T vip
    2027-01-11 09:25 a priority T urgent
    2027-01-11 09:30 a pause T
    2027-01-11 09:35 b pause T
    2027-01-11 09:40 a reconnect
    2027-01-11 09:50 a priority T normal
    2027-01-11 10:00 end
    """

  expected = """
    Ticket T: waiting, normal
      Timeline
        Mon 2027-01-11 09:00  a  open normal                  active   normal  running 20 min
        Mon 2027-01-11 09:20  b  priority vip                 active   vip     running 5 min
        Mon 2027-01-11 09:25  a  priority urgent (overruled)  active   vip     running 5 min
        Mon 2027-01-11 09:30  a  pause                        waiting  vip     paused 5 min
        Mon 2027-01-11 09:35  b  pause (overruled)            waiting  vip     paused 15 min
        Mon 2027-01-11 09:50  a  priority normal              waiting  normal  paused 10 min
      Overruled
        Mon 2027-01-11 09:25  a  priority urgent  outranked by 'priority vip' at b, Mon 2027-01-11 09:20
        Mon 2027-01-11 09:35  b  pause            not allowed once the ticket was waiting
      Working minutes: 30 running, 30 paused
      Deadline: MISSED at Mon 2027-01-11 09:20 (vip allows 10 min)

    1 ticket, 1 missed deadline. Every desk agrees.
    """

  expect run_tool(header + script).stdout.starts_with(expected)
}

test "a script may be empty, and may follow a byte-order mark" with scenarios {
  result = run_tool("\u{feff}{header}2027-01-11 10:00 end")
  expect result.stdout.starts_with("0 tickets, 0 missed deadlines.")
}

test "input that can't be used exits with 2" with scenarios {
  expect_mistake("", `"x": no such file or folder`, arguments: "x")
  expect_mistake("desks a\nloss\n", "line 2: expected a chance from 0% to 100%")
  expect run_tool(arguments: "--seed many").exit_code == 2
}

const plain = """
  hours mon-fri 09:00-17:00
  priority low 960
  priority normal 480
  priority urgent 60
  state active running
  state waiting paused
  state done resolved
  move pause from active to waiting
  move resume from waiting to active
  move resolve from active waiting to done

  """

test "a no-break space is a space, before a comment or between words" with scenarios {
  script = """
    2027-01-11 09:00 north open T normal
    2027-01-11 09:10 south disconnect north
    2027-01-11 09:20 south\u{a0}reply T
    2027-01-11 10:00 north resolve T
    2027-01-11 17:00 end
    """

  expected = """
    Ticket T: active, normal
      Timeline
        Mon 2027-01-11 09:00  north  open normal          active  normal  running 20 min
        Mon 2027-01-11 09:20  south  reply                active  normal  running 40 min
        Mon 2027-01-11 10:00  north  resolve (overruled)  active  normal  running 420 min
      Overruled
        Mon 2027-01-11 10:00  north  resolve  hadn't seen 'reply' at south, Mon 2027-01-11 09:20
      Working minutes: 480 running, 0 paused
      Deadline: 0 of 480 min left

    1 ticket, 0 missed deadlines. Every desk agrees.
    Network: 17 messages sent, 2 lost, 0 repeated; 0 crashes.

    """

  expect_report("desks north south \u{a0}# two offices\n{plain}{script}", expected)
}

test "a comment that begins with // isn't taken for more desks" with scenarios {
  input = "desks north south // two offices\n{plain}2027-01-11 17:00 end\n"
  message = "line 1: a desk's name can't begin with punctuation, and a comment begins with #"
  expect_mistake(input, message)
}
