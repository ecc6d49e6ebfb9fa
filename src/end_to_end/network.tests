// What delays, losses, repeats and crashes do to the command's reports.
import server/scenarios
import ../main { expect_report, run_tool }
import ./usual { usual_hours_and_workflow }

const bad_network: Str = embed "../../examples/bad-network.txt"

test "no seed lets a resolution hide the reply that waited at a crashed desk" (drawn_seed: Int)
    with scenarios {
  seed = each(drawn_seed, 137_438_953_504)  // With this one, denver refuses its pause.
  result = run_tool(bad_network, "--seed={seed}")

  // A reply only changes the state of a ticket whose clock had stopped.
  state = if result.stdout.contains("  with-customer  ") { "active" } else { "new" }
  expect result.exit_code == 0 and result.stdout.contains("Ticket #42: {state}, ")
}

test "an unrelated opening doesn't make news later than the longest delay" with scenarios {
  input = """
    desks north south
    delay 1-30
    priority normal 480
    {usual_hours_and_workflow}
    2027-01-11 09:00 north open U normal
    2027-01-11 09:00 north open T normal
    2027-01-11 09:30 south resolve T
    2027-01-11 12:00 end
    """

  expected = """
    Ticket U: active, normal
      Timeline
        Mon 2027-01-11 09:00  north  open normal  active  normal  running 180 min
      Working minutes: 180 running, 0 paused
      Deadline: 300 of 480 min left

    Ticket T: done, normal
      Timeline
        Mon 2027-01-11 09:00  north  open normal  active  normal  running 30 min
        Mon 2027-01-11 09:30  south  resolve      done    normal
      Working minutes: 30 running, 0 paused
      Deadline: met

    2 tickets, 0 missed deadlines. Every desk agrees.
    Network: 7 messages sent, 0 lost, 0 repeated; 0 crashes.

    """

  expect_report(input, expected)
}

test "news from two desks reaches a third within the longest delay" with scenarios {
  input = """
    desks north south east
    delay 1-30
    priority normal 480
    {usual_hours_and_workflow}
    2027-01-11 09:00 north open U normal
    2027-01-11 09:10 south open T normal
    2027-01-11 09:40 east resume T
    2027-01-11 12:00 end
    """

  expected = """
    Ticket U: active, normal
      Timeline
        Mon 2027-01-11 09:00  north  open normal  active  normal  running 180 min
      Working minutes: 180 running, 0 paused
      Deadline: 300 of 480 min left

    Ticket T: active, normal
      Timeline
        Mon 2027-01-11 09:10  south  open normal  active  normal  running 170 min
      Refused
        Mon 2027-01-11 09:40  east  resume  not allowed while the desk saw it as active
      Working minutes: 170 running, 0 paused
      Deadline: 310 of 480 min left

    2 tickets, 0 missed deadlines. Every desk agrees.
    Network: 16 messages sent, 0 lost, 0 repeated; 0 crashes.

    """

  expect_report(input, expected, arguments: "--seed 9")
}
