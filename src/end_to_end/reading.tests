// How the command reads a scenario's text. parser.tests and declarations.tests have each mistake.
import server/scenarios
import ../main { expect_mistake, expect_report, run_tool }
import ./usual { usual_hours_and_workflow }

test "a script may be empty, and may follow a byte-order mark" with scenarios {
  input = """
    \u{feff}desks a b
    priority normal 60
    {usual_hours_and_workflow}
    2027-01-11 10:00 end
    """

  expect run_tool(input).stdout.starts_with("0 tickets, 0 missed deadlines.")
}

test "a no-break space is a space, before a comment or between words" with scenarios {
  input = """
    desks north south \u{a0}# two offices
    priority normal 480
    {usual_hours_and_workflow}
    2027-01-11 09:00 north open T normal
    2027-01-11 09:10 south disconnect north
    2027-01-11 09:20 south\u{a0}reply T
    2027-01-11 10:00 north resolve T
    2027-01-11 17:00 end
    """

  expected = """
    Ticket T: active, normal
      Timeline
        Mon 2027-01-11 09:00  north  open normal          active  normal  running 20 min
        Mon 2027-01-11 09:20  south  reply                active  normal  running 40 min
        Mon 2027-01-11 10:00  north  resolve (overruled)  active  normal  running 420 min
      Overruled
        Mon 2027-01-11 10:00  north  resolve  hadn't seen 'reply' at south, Mon 2027-01-11 09:20
      Working minutes: 480 running, 0 paused
      Deadline: 0 of 480 min left

    1 ticket, 0 missed deadlines. Every desk agrees.
    Network: 17 messages sent, 2 lost, 0 repeated; 0 crashes.

    """

  expect_report(input, expected)
}

test "a comment that begins with // isn't taken for more desks" with scenarios {
  input = """
    desks north south // two offices
    priority normal 480
    {usual_hours_and_workflow}
    2027-01-11 17:00 end
    """

  message = "line 1: a desk's name can't begin with punctuation, and a comment begins with #"
  expect_mistake(input, message)
}
