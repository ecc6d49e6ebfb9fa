// Office hours, zones and changes of the clocks, as the command reads and reports them.
import server/scenarios { CommandResult }
import ../main { expect_mistake, expect_report, run_tool }
import ./usual { usual_workflow }

test "the first and last dates work in any zone" with scenarios {
  place = each("UTC", "Pacific/Kiritimati", "America/Adak")
  (day, weekday) = each(("0000-01-01", "Sat"), ("9999-12-31", "Fri"))
  input = """
    desks a b
    zone {place}
    hours mon-fri 09:00-17:00
    hours sat-fri 00:00-24:00
    priority normal 60
    {usual_workflow}
    {day} 00:00 a open T normal
    {day} 23:58 b reply T
    {day} 23:59 end
    """

  report = run_tool(input).stdout
  expect report.contains("Working minutes: 1439 running, 0 paused")
  expect report.contains("{weekday} {day} 00:00  a")
  expect report.contains("{weekday} {day} 23:58  b")
}

test "an offset names the second hour when the clocks go back" with scenarios {
  input = """
    desks north
    zone Europe/London
    hours mon-sun 00:00-24:00
    priority normal 480
    priority urgent 60
    {usual_workflow}
    2027-10-31 00:50 north open T normal
    2027-10-31 00:55 north open U urgent
    2027-10-31 01:20 north pause U
    2027-10-31 01:50+01:00 north resume U
    2027-10-31 01:10+00:00 north reply U
    2027-10-31 01:30+00:00 north resolve T
    2027-10-31 01:45+00:00 end
    """

  expected = """
    Ticket T: done, normal
      Timeline
        Sun 2027-10-31 00:50      north  open normal  active  normal  running 100 min
        Sun 2027-10-31 01:30 GMT  north  resolve      done    normal
      Working minutes: 100 running, 0 paused
      Deadline: met

    Ticket U: active, urgent
      Timeline
        Sun 2027-10-31 00:55      north  open urgent  active   urgent  running 25 min
        Sun 2027-10-31 01:20 BST  north  pause        waiting  urgent  paused 30 min
        Sun 2027-10-31 01:50 BST  north  resume       active   urgent  running 20 min
        Sun 2027-10-31 01:10 GMT  north  reply        active   urgent  running 35 min
      Working minutes: 80 running, 30 paused
      Deadline: MISSED at Sun 2027-10-31 01:25 GMT (urgent allows 60 min)

    2 tickets, 1 missed deadline. Every desk agrees.
    Network: 0 messages sent, 0 lost, 0 repeated; 0 crashes.

    """

  expect_report(input, expected)
}

test "an offset at which the zone doesn't show that time is a mistake" with scenarios {
  input = """
    desks north
    zone Europe/London
    hours mon-sun 00:00-24:00
    priority normal 480
    priority urgent 60
    {usual_workflow}
    2027-10-31 00:50 north open T normal
    2027-10-31 00:55+00:00 north open U urgent
    2027-10-31 01:45+00:00 end
    """

  expect_mistake(input, "line 13: the clocks don't show that time at that offset")
}

test "a file from Windows is read, and its lunch break and holiday aren't worked" with scenarios {
  input = """
    desks north
    hours mon-fri 09:00-12:30 13:30-17:00
    holiday 2027-01-11
    priority normal 480
    state new running
    state active running
    state waiting paused
    move pause from new active to waiting
    reply to active
    2027-01-08 11:00 north open T normal
    2027-01-08 12:00 north pause T
    2027-01-08 13:00 north reply T
    2027-01-12 15:00 end
    """

  expected = """
    Ticket T: active, normal
      Timeline
        Fri 2027-01-08 11:00  north  open normal  new      normal  running 60 min
        Fri 2027-01-08 12:00  north  pause        waiting  normal  paused 30 min
        Fri 2027-01-08 13:00  north  reply        active   normal  running 510 min
      Working minutes: 570 running, 30 paused
      Deadline: MISSED at Tue 2027-01-12 13:30 (normal allows 480 min)

    1 ticket, 1 missed deadline. Every desk agrees.
    Network: 0 messages sent, 0 lost, 0 repeated; 0 crashes.

    """

  file = "\u{feff}{input}\n".replace("\n", "\r\n")
  expect run_tool(arguments: "desk.txt", files: [("desk.txt", file)])
    == CommandResult { stdout: expected }
}

test "a time that the clocks skip is a mistake" with scenarios {
  input = """
    desks north
    zone Europe/London
    hours mon-sun 00:00-24:00
    priority urgent 60
    {usual_workflow}
    2027-03-28 00:30 north open T urgent
    2027-03-28 01:30 north resolve T
    2027-03-28 03:00 end
    """

  expect_mistake(input, "line 12: the clocks skip that time")
}
