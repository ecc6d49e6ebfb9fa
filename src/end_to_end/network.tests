// What delays, losses, repeats and crashes do to the command's reports.
import server/scenarios
import ../main { expect_report, run_tool }
import ./usual { usual_hours_and_workflow }

const bad_network: Str = embed "../../examples/bad-network.txt"

test "no seed lets a resolution hide the reply that waited at a crashed desk" (drawn_seed: Int)
    with scenarios {
  seed = each(drawn_seed, 137_438_953_504)  // With this one, denver refuses its pause.
  result = run_tool(bad_network, "--seed={seed}")

  // A reply only changes the state of a ticket whose clock had stopped.
  state = if result.stdout.contains("  with-customer  ") { "active" } else { "new" }
  expect result.exit_code == 0 and result.stdout.contains("Ticket #42: {state}, ")
}

test "an unrelated opening doesn't make news later than the longest delay" with scenarios {
  input = """
    desks north south
    delay 1-30
    priority normal 480
    {usual_hours_and_workflow}
    2027-01-11 09:00 north open U normal
    2027-01-11 09:00 north open T normal
    2027-01-11 09:30 south resolve T
    2027-01-11 12:00 end
    """

  expected = """
    Ticket U: active, normal
      Timeline
        Mon 2027-01-11 09:00  north  open normal  active  normal  running 180 min
      Working minutes: 180 running, 0 paused
      Deadline: 300 of 480 min left

    Ticket T: done, normal
      Timeline
        Mon 2027-01-11 09:00  north  open normal  active  normal  running 30 min
        Mon 2027-01-11 09:30  south  resolve      done    normal
      Working minutes: 30 running, 0 paused
      Deadline: met

    2 tickets, 0 missed deadlines. Every desk agrees.
    Network: 7 messages sent, 0 lost, 0 repeated; 0 crashes.

    """

  expect_report(input, expected)
}

test "news from two desks reaches a third within the longest delay" with scenarios {
  input = """
    desks north south east
    delay 1-30
    priority normal 480
    {usual_hours_and_workflow}
    2027-01-11 09:00 north open U normal
    2027-01-11 09:10 south open T normal
    2027-01-11 09:40 east resume T
    2027-01-11 12:00 end
    """

  expected = """
    Ticket U: active, normal
      Timeline
        Mon 2027-01-11 09:00  north  open normal  active  normal  running 180 min
      Working minutes: 180 running, 0 paused
      Deadline: 300 of 480 min left

    Ticket T: active, normal
      Timeline
        Mon 2027-01-11 09:10  south  open normal  active  normal  running 170 min
      Refused
        Mon 2027-01-11 09:40  east  resume  not allowed while the desk saw it as active
      Working minutes: 170 running, 0 paused
      Deadline: 310 of 480 min left

    2 tickets, 0 missed deadlines. Every desk agrees.
    Network: 16 messages sent, 0 lost, 0 repeated; 0 crashes.

    """

  expect_report(input, expected, arguments: "--seed 9")
}

test "news takes exactly a fixed delay, and repeats change nothing" with scenarios {
  input = """
    desks north south
    priority normal 480
    {usual_hours_and_workflow}
    delay 5
    repeats 100%
    2027-01-11 09:00 north open T normal
    2027-01-11 09:04 south pause T
    2027-01-11 09:05 south pause T
    2027-01-11 09:30 north resume T
    2027-01-11 10:00 end
    """

  expected = """
    Ticket T: active, normal
      Timeline
        Mon 2027-01-11 09:00  north  open normal  active   normal  running 5 min
        Mon 2027-01-11 09:05  south  pause        waiting  normal  paused 25 min
        Mon 2027-01-11 09:30  north  resume       active   normal  running 30 min
      Refused
        Mon 2027-01-11 09:04  south  pause  the desk hadn't heard of the ticket
      Working minutes: 35 running, 25 paused
      Deadline: 445 of 480 min left

    1 ticket, 0 missed deadlines. Every desk agrees.
    Network: 15 messages sent, 0 lost, 15 repeated; 0 crashes.

    """

  expect_report(input, expected)
}

test "a desk that crashes after saving an action sends it once it restarts" with scenarios {
  input = """
    desks north south
    priority normal 480
    priority urgent 60
    {usual_hours_and_workflow}
    crashes 100% for 10
    2027-01-11 09:00 north open T normal
    2027-01-11 09:05 north pause T
    2027-01-11 09:06 north reply T
    2027-01-11 09:09 south priority T urgent
    2027-01-11 09:10 south pause T
    2027-01-11 10:00 end
    """

  expected = """
    Ticket T: waiting, normal
      Timeline
        Mon 2027-01-11 09:00  north  open normal  active   normal  running 6 min
        Mon 2027-01-11 09:06  north  reply        active   normal  running 4 min
        Mon 2027-01-11 09:10  south  pause        waiting  normal  paused 50 min
      Refused
        Mon 2027-01-11 09:05  north  pause            the desk was down
        Mon 2027-01-11 09:09  south  priority urgent  the desk hadn't heard of the ticket
      Working minutes: 10 running, 50 paused
      Deadline: 470 of 480 min left

    1 ticket, 0 missed deadlines. Every desk agrees.
    Network: 11 messages sent, 0 lost, 0 repeated; 2 crashes.

    """

  expect_report(input, expected)
}

test "if every message is lost, the desks still agree at the end" with scenarios {
  input = """
    desks north south
    priority normal 480
    {usual_hours_and_workflow}
    loss 100%
    2027-01-11 09:00 north open T normal
    2027-01-11 09:20 north resolve T
    2027-01-11 09:30 south reply T
    2027-01-11 09:40 south pause T
    2027-01-11 11:00 end
    """

  expected = """
    Ticket T: active, normal
      Timeline
        Mon 2027-01-11 09:00  north  open normal          active  normal  running 20 min
        Mon 2027-01-11 09:20  north  resolve (overruled)  active  normal  running 10 min
        Mon 2027-01-11 09:30  south  reply                active  normal  running 90 min
      Overruled
        Mon 2027-01-11 09:20  north  resolve  hadn't seen 'reply' at south, Mon 2027-01-11 09:30
      Refused
        Mon 2027-01-11 09:40  south  pause  the desk hadn't heard of the ticket
      Working minutes: 120 running, 0 paused
      Deadline: 360 of 480 min left

    1 ticket, 0 missed deadlines. Every desk agrees.
    Network: 13 messages sent, 3 lost, 0 repeated; 0 crashes.

    """

  expect_report(input, expected)
}

test "where delays don't vary, news that comes early has to be sent again" with scenarios {
  input = """
    desks north south east
    priority normal 480
    {usual_hours_and_workflow}
    2027-01-11 09:00 north open T normal
    2027-01-11 09:10 north disconnect east
    2027-01-11 09:10 north reply T
    2027-01-11 09:10 south disconnect north
    2027-01-11 09:10 south reply T
    2027-01-11 09:10 south disconnect east
    2027-01-11 09:10 north reconnect east
    2027-01-11 09:20 east resolve T
    2027-01-11 10:00 end
    """

  expected = """
    Ticket T: active, normal
      Timeline
        Mon 2027-01-11 09:00  north  open normal          active  normal  running 10 min
        Mon 2027-01-11 09:10  north  reply                active  normal
        Mon 2027-01-11 09:10  south  reply                active  normal  running 10 min
        Mon 2027-01-11 09:20  east   resolve (overruled)  active  normal  running 40 min
      Overruled
        Mon 2027-01-11 09:20  east  resolve  hadn't seen 'reply' at south, Mon 2027-01-11 09:10
      Working minutes: 60 running, 0 paused
      Deadline: 420 of 480 min left

    1 ticket, 0 missed deadlines. Every desk agrees.
    Network: 55 messages sent, 3 lost, 0 repeated; 0 crashes.

    """

  expect_report(input, expected)
}
