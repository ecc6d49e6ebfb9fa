// What a lead desk changes in the command's reports: first the moves, and then the priorities.
import server/scenarios
import ../main { expect_mistake, expect_report, run_tool }
import ./usual { usual_hours_and_workflow }

test "an unknown lead, or a second one, is a mistake" with scenarios {
  (leads, message) = each(
    ("lead west", "line 2: expected a declared desk, but found 'west'"),
    ("lead north\nlead south", "line 3: 'lead' is declared twice"),
  )

  input = """
    desks north south
    {leads}
    priority normal 480
    {usual_hours_and_workflow}
    2027-01-11 09:00 north open T-1 normal
    2027-01-11 10:00 end
    """

  expect_mistake(input, message)
}

test "the lead resolves a ticket that a branch had put on hold" with scenarios {
  input = """
    desks north south
    lead north
    priority normal 480
    {usual_hours_and_workflow}
    state vendor paused
    move hold from active to vendor
    2027-01-11 09:00 south open T-1 normal
    2027-01-11 09:10 south disconnect
    2027-01-11 09:20 south hold T-1
    2027-01-11 10:00 north resolve T-1
    2027-01-11 10:30 south reconnect
    2027-01-11 12:00 end
    """

  expected = """
    Ticket T-1: done, normal
      Timeline
        Mon 2027-01-11 09:00  south  open normal  active  normal  running 20 min
        Mon 2027-01-11 09:20  south  hold         vendor  normal  paused 40 min
        Mon 2027-01-11 10:00  north  resolve      done    normal
      Working minutes: 20 running, 40 paused
      Deadline: met

    1 ticket, 0 missed deadlines. Every desk agrees.
    Network: 17 messages sent, 2 lost, 0 repeated; 0 crashes.

    """

  expect_report(input, expected)
}

test "a branch acts from the state that the lead left, and the lead can still be refused"
    with scenarios {
  input = """
    desks south north
    lead north
    hours mon-fri 09:00-17:00
    priority normal 480
    state active running
    state second running
    state onsite running
    state waiting paused
    state done resolved
    move escalate from active to second
    move visit from active to onsite
    move ask from active to waiting
    move resolve from active onsite waiting to done
    2027-01-11 09:00 south open T-1 normal
    2027-01-11 09:10 south disconnect
    2027-01-11 09:20 south escalate T-1
    2027-01-11 09:30 north visit T-1
    2027-01-11 09:40 north ask T-1
    2027-01-11 10:00 south reconnect
    2027-01-11 10:30 south resolve T-1
    2027-01-11 12:00 end
    """

  expected = """
    Ticket T-1: done, normal
      Timeline
        Mon 2027-01-11 09:00  south  open normal  active  normal  running 20 min
        Mon 2027-01-11 09:20  south  escalate     second  normal  running 10 min
        Mon 2027-01-11 09:30  north  visit        onsite  normal  running 60 min
        Mon 2027-01-11 10:30  south  resolve      done    normal
      Refused
        Mon 2027-01-11 09:40  north  ask  not allowed while the desk saw it as onsite
      Working minutes: 90 running, 0 paused
      Deadline: met

    1 ticket, 0 missed deadlines. Every desk agrees.
    Network: 22 messages sent, 2 lost, 0 repeated; 0 crashes.

    """

  expect_report(input, expected)
}

test "only the lead's moves stand where the workflow doesn't allow them" with scenarios {
  input = """
    desks north south
    lead north
    priority normal 480
    {usual_hours_and_workflow}
    state vendor paused
    move hold from active to vendor
    move ask from active to waiting
    2027-01-11 09:00 north open T-1 normal
    2027-01-11 09:00 north open T-2 normal
    2027-01-11 09:00 north open T-3 normal
    2027-01-11 09:10 south disconnect
    2027-01-11 09:20 south resolve T-1
    2027-01-11 09:20 north ask T-2
    2027-01-11 09:20 north ask T-3
    2027-01-11 09:50 north ask T-1
    2027-01-11 09:50 south hold T-2
    2027-01-11 09:50 south resolve T-3
    2027-01-11 11:00 end
    """

  expected = """
    Ticket T-1: waiting, normal
      Timeline
        Mon 2027-01-11 09:00  north  open normal  active   normal  running 20 min
        Mon 2027-01-11 09:20  south  resolve      done     normal  paused 30 min
        Mon 2027-01-11 09:50  north  ask          waiting  normal  paused 70 min
      Working minutes: 20 running, 100 paused
      Deadline: 460 of 480 min left

    Ticket T-2: waiting, normal
      Timeline
        Mon 2027-01-11 09:00  north  open normal       active   normal  running 20 min
        Mon 2027-01-11 09:20  north  ask               waiting  normal  paused 30 min
        Mon 2027-01-11 09:50  south  hold (overruled)  waiting  normal  paused 70 min
      Overruled
        Mon 2027-01-11 09:50  south  hold  not allowed once the ticket was waiting
      Working minutes: 20 running, 100 paused
      Deadline: 460 of 480 min left

    Ticket T-3: done, normal
      Timeline
        Mon 2027-01-11 09:00  north  open normal  active   normal  running 20 min
        Mon 2027-01-11 09:20  north  ask          waiting  normal  paused 30 min
        Mon 2027-01-11 09:50  south  resolve      done     normal
      Working minutes: 20 running, 30 paused
      Deadline: met

    3 tickets, 0 missed deadlines. Every desk agrees.
    Network: 23 messages sent, 6 lost, 0 repeated; 0 crashes.

    """

  expect_report(input, expected)
}

test "the lead's resolution hides no reply, and its pause stops no clock that a branch ran"
    with scenarios {
  input = """
    desks north south
    lead north
    priority normal 480
    {usual_hours_and_workflow}
    state second running
    state vendor paused
    move escalate from active to second
    move hold from active to vendor
    2027-01-11 09:00 north open T-1 normal
    2027-01-11 09:00 north open T-2 normal
    2027-01-11 09:10 south disconnect
    2027-01-11 09:20 south reply T-1
    2027-01-11 09:20 south escalate T-2
    2027-01-11 09:30 north resolve T-1
    2027-01-11 09:30 north hold T-2
    2027-01-11 10:00 end
    """

  expected = """
    Ticket T-1: active, normal
      Timeline
        Mon 2027-01-11 09:00  north  open normal          active  normal  running 20 min
        Mon 2027-01-11 09:20  south  reply                active  normal  running 10 min
        Mon 2027-01-11 09:30  north  resolve (overruled)  active  normal  running 30 min
      Overruled
        Mon 2027-01-11 09:30  north  resolve  hadn't seen 'reply' at south, Mon 2027-01-11 09:20
      Working minutes: 60 running, 0 paused
      Deadline: 420 of 480 min left

    Ticket T-2: second, normal
      Timeline
        Mon 2027-01-11 09:00  north  open normal       active  normal  running 20 min
        Mon 2027-01-11 09:20  south  escalate          second  normal  running 10 min
        Mon 2027-01-11 09:30  north  hold (overruled)  second  normal  running 30 min
      Overruled
        Mon 2027-01-11 09:30  north  hold  hadn't seen 'escalate' at south, Mon 2027-01-11 09:20
      Working minutes: 60 running, 0 paused
      Deadline: 420 of 480 min left

    2 tickets, 0 missed deadlines. Every desk agrees.
    """

  expect run_tool(input).stdout.starts_with(expected)
}

test "a branch's later raise is outranked by the lead's priority, and makes no wait late"
    with scenarios {
  input = """
    desks north south
    lead north
    priority low 960 answer 120
    priority normal 480 answer 60
    priority urgent 60 answer 15
    {usual_hours_and_workflow}
    2027-01-11 09:00 north open T-1 normal
    2027-01-11 09:10 south disconnect
    2027-01-11 09:20 north priority T-1 low
    2027-01-11 09:30 south priority T-1 urgent
    2027-01-11 10:30 north resolve T-1
    2027-01-11 11:00 end
    """

  expected = """
    Ticket T-1: done, low
      Timeline
        Mon 2027-01-11 09:00  north  open normal                  active  normal  running 20 min
        Mon 2027-01-11 09:20  north  priority low                 active  low     running 10 min
        Mon 2027-01-11 09:30  south  priority urgent (overruled)  active  low     running 60 min
        Mon 2027-01-11 10:30  north  resolve                      done    low
      Overruled
        Mon 2027-01-11 09:30  south  priority urgent  outranked by 'priority low' at north, Mon 2027-01-11 09:20
      Waits
        Mon 2027-01-11 09:00  north  open normal  90 min  until 'resolve' at north, Mon 2027-01-11 10:30  met
      Working minutes: 90 running, 0 paused
      Deadline: met

    1 ticket, 0 missed deadlines. Every desk agrees.
    1 wait, 0 missed, 0 unanswered.
    Network: 18 messages sent, 3 lost, 0 repeated; 0 crashes.

    """

  expect_report(input, expected)
}

test "an earlier raise keeps its miss, and a desk that has seen the lead's priority replaces it"
    with scenarios {
  input = """
    desks north south
    lead north
    priority low 960
    priority normal 480
    priority urgent 60
    {usual_hours_and_workflow}
    2027-01-11 09:00 north open T-1 normal
    2027-01-11 09:10 south disconnect
    2027-01-11 09:30 south priority T-1 urgent
    2027-01-11 10:30 north priority T-1 low
    2027-01-11 11:00 south reconnect
    2027-01-11 11:30 south priority T-1 normal
    2027-01-11 12:00 end
    """

  expected = """
    Ticket T-1: active, normal
      Timeline
        Mon 2027-01-11 09:00  north  open normal      active  normal  running 30 min
        Mon 2027-01-11 09:30  south  priority urgent  active  urgent  running 60 min
        Mon 2027-01-11 10:30  north  priority low     active  low     running 60 min
        Mon 2027-01-11 11:30  south  priority normal  active  normal  running 30 min
      Working minutes: 180 running, 0 paused
      Deadline: MISSED at Mon 2027-01-11 10:00 (urgent allows 60 min)

    1 ticket, 1 missed deadline. Every desk agrees.
    Network: 22 messages sent, 2 lost, 0 repeated; 0 crashes.

    """

  expect_report(input, expected)
}

test "once the lead's priority is replaced, the choices that remain compete by their promises"
    with scenarios {
  input = """
    desks north south east
    lead north
    priority low 960
    priority normal 480
    priority urgent 60
    {usual_hours_and_workflow}
    2027-01-11 09:00 north open T-1 normal
    2027-01-11 09:10 north priority T-1 low
    2027-01-11 09:20 east disconnect
    2027-01-11 09:30 east priority T-1 urgent
    2027-01-11 09:40 south priority T-1 normal
    2027-01-11 09:50 end
    """

  expected = """
    Ticket T-1: active, urgent
      Timeline
        Mon 2027-01-11 09:00  north  open normal                  active  normal  running 10 min
        Mon 2027-01-11 09:10  north  priority low                 active  low     running 20 min
        Mon 2027-01-11 09:30  east   priority urgent              active  urgent  running 10 min
        Mon 2027-01-11 09:40  south  priority normal (overruled)  active  urgent  running 10 min
      Overruled
        Mon 2027-01-11 09:40  south  priority normal  outranked by 'priority urgent' at east, Mon 2027-01-11 09:30
      Working minutes: 50 running, 0 paused
      Deadline: 10 of 60 min left

    1 ticket, 0 missed deadlines. Every desk agrees.
    Network: 60 messages sent, 3 lost, 0 repeated; 0 crashes.

    """

  expect_report(input, expected)
}

test "agreeing with the lead doesn't undo its priority" with scenarios {
  input = """
    desks north south east
    lead north
    priority low 960
    priority normal 480
    priority urgent 60
    {usual_hours_and_workflow}
    2027-01-11 09:00 north open T normal
    2027-01-11 09:10 south disconnect
    2027-01-11 09:20 north priority T low
    2027-01-11 09:30 south priority T urgent
    2027-01-11 11:00 east priority T low
    2027-01-11 17:00 end
    """

  expected = """
    Ticket T: active, low
      Timeline
        Mon 2027-01-11 09:00  north  open normal                  active  normal  running 20 min
        Mon 2027-01-11 09:20  north  priority low                 active  low     running 10 min
        Mon 2027-01-11 09:30  south  priority urgent (overruled)  active  low     running 90 min
        Mon 2027-01-11 11:00  east   priority low                 active  low     running 360 min
      Overruled
        Mon 2027-01-11 09:30  south  priority urgent  outranked by 'priority low' at north, Mon 2027-01-11 09:20
      Working minutes: 480 running, 0 paused
      Deadline: 480 of 960 min left

    1 ticket, 0 missed deadlines. Every desk agrees.
    Network: 52 messages sent, 4 lost, 0 repeated; 0 crashes.

    """

  expect_report(input, expected)
}

test "a different priority replaces the lead's, and going back doesn't restore it" with scenarios {
  input = """
    desks north south east
    lead north
    priority low 960
    priority normal 480
    priority urgent 60
    {usual_hours_and_workflow}
    2027-01-11 09:00 north open T normal
    2027-01-11 09:00 north open U normal
    2027-01-11 09:10 south disconnect
    2027-01-11 09:20 north priority T low
    2027-01-11 09:20 north priority U low
    2027-01-11 09:30 east priority T low
    2027-01-11 09:30 east priority U normal
    2027-01-11 09:35 east priority U low
    2027-01-11 09:40 south priority T urgent
    2027-01-11 09:40 south priority U urgent
    2027-01-11 10:30 south reconnect
    2027-01-11 11:00 south priority T normal
    2027-01-11 12:00 end
    """

  expected = """
    Ticket T: active, normal
      Timeline
        Mon 2027-01-11 09:00  north  open normal                  active  normal  running 20 min
        Mon 2027-01-11 09:20  north  priority low                 active  low     running 10 min
        Mon 2027-01-11 09:30  east   priority low                 active  low     running 10 min
        Mon 2027-01-11 09:40  south  priority urgent (overruled)  active  low     running 80 min
        Mon 2027-01-11 11:00  south  priority normal              active  normal  running 60 min
      Overruled
        Mon 2027-01-11 09:40  south  priority urgent  outranked by 'priority low' at north, Mon 2027-01-11 09:20
      Working minutes: 180 running, 0 paused
      Deadline: 300 of 480 min left

    Ticket U: active, urgent
      Timeline
        Mon 2027-01-11 09:00  north  open normal      active  normal  running 20 min
        Mon 2027-01-11 09:20  north  priority low     active  low     running 10 min
        Mon 2027-01-11 09:30  east   priority normal  active  normal  running 5 min
        Mon 2027-01-11 09:35  east   priority low     active  low     running 5 min
        Mon 2027-01-11 09:40  south  priority urgent  active  urgent  running 140 min
      Working minutes: 180 running, 0 paused
      Deadline: MISSED at Mon 2027-01-11 10:00 (urgent allows 60 min)

    2 tickets, 1 missed deadline. Every desk agrees.
    Network: 80 messages sent, 9 lost, 0 repeated; 0 crashes.

    """

  expect_report(input, expected)
}
