// These tests run the real main on a simulated machine.
import server/scenarios { CommandResult, run_command }

const three_desks: Str = embed "../examples/three-desks.txt"
const three_desks_report: Str = embed "../examples/three-desks.out"
const bad_network: Str = embed "../examples/bad-network.txt"
const bad_network_report: Str = embed "../examples/bad-network.out"
const waits: Str = embed "../examples/waits.txt"
const waits_report: Str = embed "../examples/waits.out"

// Runs the command once, on a machine that has just these files.
pub fn run_tool(input: Str = "", arguments: Str = "", files: [(Str, [u8])] = []) -> CommandResult {
  var result = CommandResult {}
  scenarios.run(main, autostart: false, files: files, () => {
    result = run_command(arguments, input: input)
  })

  result
}

pub fn expect_report(input: Str, expected: Str, arguments: Str = "") {
  expect run_tool(input, arguments) == CommandResult { stdout: expected }
}

// The command exits with 2, and prints nothing but this message.
pub fn expect_mistake(input: Str, message: Str, arguments: Str = "") {
  expect run_tool(input, arguments)
    == CommandResult { exit_code: 2, stderr: "ticket-clocks: {message}\n" }
}

const header = """
  desks a b
  hours mon-fri 09:00-17:00
  priority normal 60
  state active running
  state waiting paused
  move pause from active to waiting

  """

test "the examples print their reports" with scenarios {
  expect run_tool(arguments: "three-desks.txt", files: [("three-desks.txt", three_desks)])
    == CommandResult { stdout: three_desks_report }
  expect_report(bad_network, bad_network_report)
  expect run_tool(bad_network, "--seed 2").stdout != bad_network_report
  expect_report(waits, waits_report)
}

test "no seed lets a resolution hide the reply that waited at a crashed desk" (drawn_seed: Int)
    with scenarios {
  seed = each(drawn_seed, 137_438_953_504)  // With this one, denver refuses its pause.
  result = run_tool(bad_network, "--seed={seed}")

  // A reply only changes the state of a ticket whose clock had stopped.
  state = if result.stdout.contains("  with-customer  ") { "active" } else { "new" }
  expect result.exit_code == 0 and result.stdout.contains("Ticket #42: {state}, ")
}

test "an open ticket shows the time that's left, and what was refused" with scenarios {
  script = """
    2027-01-11 09:00 a open T normal
    2027-01-11 09:20 a pause T
    2027-01-11 09:25 b pause T
    2027-01-11 09:30 b crash
    2027-01-11 09:35 b priority T normal
    2027-01-11 10:00 end
    """

  expected = """
    Ticket T: waiting, normal
      Timeline
        Mon 2027-01-11 09:00  a  open normal  active   normal  running 20 min
        Mon 2027-01-11 09:20  a  pause        waiting  normal  paused 40 min
      Refused
        Mon 2027-01-11 09:25  b  pause            not allowed while the desk saw it as waiting
        Mon 2027-01-11 09:35  b  priority normal  the desk was down
      Working minutes: 20 running, 40 paused
      Deadline: 40 of 60 min left

    1 ticket, 0 missed deadlines. Every desk agrees.
    """

  expect run_tool(header + script).stdout.starts_with(expected)
}

test "each overruling is explained, and a miss names the promise of its own minute" with scenarios {
  script = """
    priority urgent 10
    priority vip 10
    2027-01-11 09:00 a open T normal
    2027-01-11 09:01 a disconnect
    2027-01-11 09:20 b priority T vip
    2027-01-11 09:25 a priority T urgent
    2027-01-11 09:30 a pause T
    2027-01-11 09:35 b pause T
    2027-01-11 09:40 a reconnect
    2027-01-11 09:50 a priority T normal
    2027-01-11 10:00 end
    """

  expected = """
    Ticket T: waiting, normal
      Timeline
        Mon 2027-01-11 09:00  a  open normal                  active   normal  running 20 min
        Mon 2027-01-11 09:20  b  priority vip                 active   vip     running 5 min
        Mon 2027-01-11 09:25  a  priority urgent (overruled)  active   vip     running 5 min
        Mon 2027-01-11 09:30  a  pause                        waiting  vip     paused 5 min
        Mon 2027-01-11 09:35  b  pause (overruled)            waiting  vip     paused 15 min
        Mon 2027-01-11 09:50  a  priority normal              waiting  normal  paused 10 min
      Overruled
        Mon 2027-01-11 09:25  a  priority urgent  outranked by 'priority vip' at b, Mon 2027-01-11 09:20
        Mon 2027-01-11 09:35  b  pause            not allowed once the ticket was waiting
      Working minutes: 30 running, 30 paused
      Deadline: MISSED at Mon 2027-01-11 09:20 (vip allows 10 min)

    1 ticket, 1 missed deadline. Every desk agrees.
    """

  expect run_tool(header + script).stdout.starts_with(expected)
}

test "a script may be empty, and may follow a byte-order mark" with scenarios {
  result = run_tool("\u{feff}{header}2027-01-11 10:00 end")
  expect result.stdout.starts_with("0 tickets, 0 missed deadlines.")
}

test "the first and last dates work in any zone" with scenarios {
  place = each("UTC", "Pacific/Kiritimati", "America/Adak")
  (day, weekday) = each(("0000-01-01", "Sat"), ("9999-12-31", "Fri"))
  script = "zone {place}\nhours sat-fri 00:00-24:00\n{day} 00:00 a open T normal\n"
    + "{day} 23:58 b reply T\n{day} 23:59 end"
  report = run_tool(header + script).stdout
  expect report.contains("Working minutes: 1439 running, 0 paused")
  expect report.contains("{weekday} {day} 00:00  a") and report.contains("{weekday} {day} 23:58  b")
}

test "input that can't be used exits with 2" with scenarios {
  expect_mistake("", `"x": no such file or folder`, arguments: "x")
  expect_mistake("desks a\nloss\n", "line 2: expected a chance from 0% to 100%")
  expect run_tool(arguments: "--seed many").exit_code == 2
}

const plain = """
  hours mon-fri 09:00-17:00
  priority low 960
  priority normal 480
  priority urgent 60
  state active running
  state waiting paused
  state done resolved
  move pause from active to waiting
  move resume from waiting to active
  move resolve from active waiting to done

  """

test "an unrelated opening doesn't make news later than the longest delay" with scenarios {
  script = """
    2027-01-11 09:00 north open U normal
    2027-01-11 09:00 north open T normal
    2027-01-11 09:30 south resolve T
    2027-01-11 12:00 end
    """

  expected = """
    Ticket U: active, normal
      Timeline
        Mon 2027-01-11 09:00  north  open normal  active  normal  running 180 min
      Working minutes: 180 running, 0 paused
      Deadline: 300 of 480 min left

    Ticket T: done, normal
      Timeline
        Mon 2027-01-11 09:00  north  open normal  active  normal  running 30 min
        Mon 2027-01-11 09:30  south  resolve      done    normal
      Working minutes: 30 running, 0 paused
      Deadline: met

    2 tickets, 0 missed deadlines. Every desk agrees.
    Network: 7 messages sent, 0 lost, 0 repeated; 0 crashes.

    """

  expect_report("desks north south\ndelay 1-30\n{plain}{script}", expected)
}

test "news from two desks reaches a third within the longest delay" with scenarios {
  script = """
    2027-01-11 09:00 north open U normal
    2027-01-11 09:10 south open T normal
    2027-01-11 09:40 east resume T
    2027-01-11 12:00 end
    """

  expected = """
    Ticket U: active, normal
      Timeline
        Mon 2027-01-11 09:00  north  open normal  active  normal  running 180 min
      Working minutes: 180 running, 0 paused
      Deadline: 300 of 480 min left

    Ticket T: active, normal
      Timeline
        Mon 2027-01-11 09:10  south  open normal  active  normal  running 170 min
      Refused
        Mon 2027-01-11 09:40  east  resume  not allowed while the desk saw it as active
      Working minutes: 170 running, 0 paused
      Deadline: 310 of 480 min left

    2 tickets, 0 missed deadlines. Every desk agrees.
    Network: 16 messages sent, 0 lost, 0 repeated; 0 crashes.

    """

  input = "desks north south east\ndelay 1-30\n{plain}{script}"
  expect_report(input, expected, arguments: "--seed 9")
}

test "a no-break space is a space, before a comment or between words" with scenarios {
  script = """
    2027-01-11 09:00 north open T normal
    2027-01-11 09:10 south disconnect north
    2027-01-11 09:20 south\u{a0}reply T
    2027-01-11 10:00 north resolve T
    2027-01-11 17:00 end
    """

  expected = """
    Ticket T: active, normal
      Timeline
        Mon 2027-01-11 09:00  north  open normal          active  normal  running 20 min
        Mon 2027-01-11 09:20  south  reply                active  normal  running 40 min
        Mon 2027-01-11 10:00  north  resolve (overruled)  active  normal  running 420 min
      Overruled
        Mon 2027-01-11 10:00  north  resolve  hadn't seen 'reply' at south, Mon 2027-01-11 09:20
      Working minutes: 480 running, 0 paused
      Deadline: 0 of 480 min left

    1 ticket, 0 missed deadlines. Every desk agrees.
    Network: 17 messages sent, 2 lost, 0 repeated; 0 crashes.

    """

  expect_report("desks north south \u{a0}# two offices\n{plain}{script}", expected)
}

test "a comment that begins with // isn't taken for more desks" with scenarios {
  input = "desks north south // two offices\n{plain}2027-01-11 17:00 end\n"
  message = "line 1: a desk's name can't begin with punctuation, and a comment begins with #"
  expect_mistake(input, message)
}

fn round_the_clock(script: Str) -> Text {
  "desks north\nzone Europe/London\n{plain.replace("mon-fri 09:00-17:00", "mon-sun 00:00-24:00")}{script}"
}

test "an offset names the second hour when the clocks go back" with scenarios {
  script = """
    2027-10-31 00:50 north open T normal
    2027-10-31 00:55 north open U urgent
    2027-10-31 01:20 north pause U
    2027-10-31 01:50+01:00 north resume U
    2027-10-31 01:10+00:00 north reply U
    2027-10-31 01:30+00:00 north resolve T
    2027-10-31 01:45+00:00 end
    """

  expected = """
    Ticket T: done, normal
      Timeline
        Sun 2027-10-31 00:50      north  open normal  active  normal  running 100 min
        Sun 2027-10-31 01:30 GMT  north  resolve      done    normal
      Working minutes: 100 running, 0 paused
      Deadline: met

    Ticket U: active, urgent
      Timeline
        Sun 2027-10-31 00:55      north  open urgent  active   urgent  running 25 min
        Sun 2027-10-31 01:20 BST  north  pause        waiting  urgent  paused 30 min
        Sun 2027-10-31 01:50 BST  north  resume       active   urgent  running 20 min
        Sun 2027-10-31 01:10 GMT  north  reply        active   urgent  running 35 min
      Working minutes: 80 running, 30 paused
      Deadline: MISSED at Sun 2027-10-31 01:25 GMT (urgent allows 60 min)

    2 tickets, 1 missed deadline. Every desk agrees.
    Network: 0 messages sent, 0 lost, 0 repeated; 0 crashes.

    """

  expect_report(round_the_clock(script), expected)
}

test "an offset at which the zone doesn't show that time exits with 2" with scenarios {
  script = """
    2027-10-31 00:50 north open T normal
    2027-10-31 00:55+00:00 north open U urgent
    2027-10-31 01:45+00:00 end
    """

  message = "line 14: the clocks don't show that time at that offset"
  expect_mistake(round_the_clock(script), message)
}
