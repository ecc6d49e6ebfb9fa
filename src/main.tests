// These tests run the real main on a simulated machine.
import server/scenarios { CommandResult, run_command }

const three_desks: Str = embed "../examples/three-desks.txt"
const three_desks_report: Str = embed "../examples/three-desks.out"
const bad_network: Str = embed "../examples/bad-network.txt"
const bad_network_report: Str = embed "../examples/bad-network.out"
const waits: Str = embed "../examples/waits.txt"
const waits_report: Str = embed "../examples/waits.out"

fn with_tool(scene: fn()) {
  scenarios.run(main, autostart: false, files: [("three-desks.txt", three_desks)], scene)
}

const header = """
  desks a b
  hours mon-fri 09:00-17:00
  priority normal 60
  state active running
  state waiting paused
  move pause from active to waiting

  """

test "the examples print their reports" with scenarios {
  with_tool(() => {
    expect run_command("three-desks.txt") == CommandResult { stdout: three_desks_report }
    expect run_command("", input: bad_network) == CommandResult { stdout: bad_network_report }
    expect run_command("--seed 2", input: bad_network).stdout != bad_network_report
    expect run_command("", input: waits) == CommandResult { stdout: waits_report }
  })
}

test "no seed lets a resolution hide the reply that waited at a crashed desk" (drawn_seed: Int)
    with scenarios {
  seed = each(drawn_seed, 137_438_953_504)  // With this one, denver refuses its pause.
  with_tool(() => {
    result = run_command("--seed={seed}", input: bad_network)

    // A reply only changes the state of a ticket whose clock had stopped.
    state = if result.stdout.contains("  with-customer  ") { "active" } else { "new" }
    expect result.exit_code == 0 and result.stdout.contains("Ticket #42: {state}, ")
  })
}

test "an open ticket shows the time that's left, and what was refused" with scenarios {
  script = """
    2027-01-11 09:00 a open T normal
    2027-01-11 09:20 a pause T
    2027-01-11 09:25 b pause T
    2027-01-11 09:30 b crash
    2027-01-11 09:35 b priority T normal
    2027-01-11 10:00 end
    """

  expected = """
    Ticket T: waiting, normal
      Timeline
        Mon 2027-01-11 09:00  a  open normal  active   normal  running 20 min
        Mon 2027-01-11 09:20  a  pause        waiting  normal  paused 40 min
      Refused
        Mon 2027-01-11 09:25  b  pause            not allowed while the desk saw it as waiting
        Mon 2027-01-11 09:35  b  priority normal  the desk was down
      Working minutes: 20 running, 40 paused
      Deadline: 40 of 60 min left

    1 ticket, 0 missed deadlines. Every desk agrees.
    """

  with_tool(() => {
    expect run_command("", input: header + script).stdout.starts_with(expected)
  })
}

test "each overruling is explained, and a miss names the promise of its own minute" with scenarios {
  script = """
    priority urgent 10
    priority vip 10
    2027-01-11 09:00 a open T normal
    2027-01-11 09:01 a disconnect
    2027-01-11 09:20 b priority T vip
    2027-01-11 09:25 a priority T urgent
    2027-01-11 09:30 a pause T
    2027-01-11 09:35 b pause T
    2027-01-11 09:40 a reconnect
    2027-01-11 09:50 a priority T normal
    2027-01-11 10:00 end
    """

  expected = """
    Ticket T: waiting, normal
      Timeline
        Mon 2027-01-11 09:00  a  open normal                  active   normal  running 20 min
        Mon 2027-01-11 09:20  b  priority vip                 active   vip     running 5 min
        Mon 2027-01-11 09:25  a  priority urgent (overruled)  active   vip     running 5 min
        Mon 2027-01-11 09:30  a  pause                        waiting  vip     paused 5 min
        Mon 2027-01-11 09:35  b  pause (overruled)            waiting  vip     paused 15 min
        Mon 2027-01-11 09:50  a  priority normal              waiting  normal  paused 10 min
      Overruled
        Mon 2027-01-11 09:25  a  priority urgent  outranked by 'priority vip' at b, Mon 2027-01-11 09:20
        Mon 2027-01-11 09:35  b  pause            not allowed once the ticket was waiting
      Working minutes: 30 running, 30 paused
      Deadline: MISSED at Mon 2027-01-11 09:20 (vip allows 10 min)

    1 ticket, 1 missed deadline. Every desk agrees.
    """

  with_tool(() => {
    expect run_command("", input: header + script).stdout.starts_with(expected)
  })
}

test "a script may be empty, and may follow a byte-order mark" with scenarios {
  with_tool(() => {
    result = run_command("", input: "\u{feff}{header}2027-01-11 10:00 end")
    expect result.stdout.starts_with("0 tickets, 0 missed deadlines.")
  })
}

test "promises of an answer bring a count of waits, even with no tickets" with scenarios {
  input = header.replace("normal 60", "normal 60 answer 0") + "2027-01-11 10:00 end"
  with_tool(() => {
    expect run_command("", input: input).stdout.lines()[1] == "0 waits, 0 missed, 0 unanswered."
  })
}

test "the first and last dates work in any zone" with scenarios {
  place = each("UTC", "Pacific/Kiritimati", "America/Adak")
  (day, weekday) = each(("0000-01-01", "Sat"), ("9999-12-31", "Fri"))
  script = "zone {place}\nhours sat-fri 00:00-24:00\n{day} 00:00 a open T normal\n"
    + "{day} 23:58 b reply T\n{day} 23:59 end"
  with_tool(() => {
    report = run_command("", input: header + script).stdout
    expect report.contains("Working minutes: 1439 running, 0 paused")
    expect report.contains("{weekday} {day} 00:00  a")
      and report.contains("{weekday} {day} 23:58  b")
  })
}

test "input that can't be used exits with 2" with scenarios {
  with_tool(() => {
    expect run_command("x")
      == CommandResult { exit_code: 2, stderr: "ticket-clocks: \"x\": no such file or folder\n" }
    expect run_command("", input: "desks a\nloss\n") == CommandResult {
      exit_code: 2,
      stderr: "ticket-clocks: line 2: expected a chance from 0% to 100%\n",
    }

    expect run_command("--seed many").exit_code == 2
  })
}
