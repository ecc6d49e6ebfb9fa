// How long the customer waited for each answer, as the command reports it.
import server/scenarios
import ../main { expect_mistake, expect_report, run_tool }
import ./usual { usual_hours_and_workflow }

test "messages share a wait, which runs through a pause but not a weekend" with scenarios {
  input = """
    desks north
    priority normal 480 answer 60
    {usual_hours_and_workflow}
    move ask from active to waiting
    move hold from active to waiting
    answers ask
    2027-01-08 15:00 north open T-1 normal
    2027-01-08 15:20 north ask T-1
    2027-01-08 16:30 north reply T-1
    2027-01-09 11:00 north reply T-1
    2027-01-11 09:30 north answer T-1
    2027-01-11 09:40 north answer T-1
    2027-01-11 10:00 north reply T-1
    2027-01-11 10:10 north hold T-1
    2027-01-11 11:30 north resolve T-1
    2027-01-11 12:00 end
    """

  expected = """
    Ticket T-1: done, normal
      Timeline
        Fri 2027-01-08 15:00  north  open normal  active   normal  running 20 min
        Fri 2027-01-08 15:20  north  ask          waiting  normal  paused 70 min
        Fri 2027-01-08 16:30  north  reply        active   normal  running 30 min
        Sat 2027-01-09 11:00  north  reply        active   normal  running 30 min
        Mon 2027-01-11 09:30  north  answer       active   normal  running 10 min
        Mon 2027-01-11 09:40  north  answer       active   normal  running 20 min
        Mon 2027-01-11 10:00  north  reply        active   normal  running 10 min
        Mon 2027-01-11 10:10  north  hold         waiting  normal  paused 80 min
        Mon 2027-01-11 11:30  north  resolve      done     normal
      Waits
        Fri 2027-01-08 15:00  north  open normal  20 min  until 'ask' at north, Fri 2027-01-08 15:20      met
        Fri 2027-01-08 16:30  north  reply        60 min  until 'answer' at north, Mon 2027-01-11 09:30   met
        Mon 2027-01-11 10:00  north  reply        90 min  until 'resolve' at north, Mon 2027-01-11 11:30  MISSED at Mon 2027-01-11 11:00 (normal allows 60 min)
      Working minutes: 120 running, 150 paused
      Deadline: met

    1 ticket, 0 missed deadlines. Every desk agrees.
    3 waits, 1 missed, 0 unanswered.
    Network: 0 messages sent, 0 lost, 0 repeated; 0 crashes.

    """

  expect_report(input, expected)
}

test "a reply that an answer hadn't seen goes on waiting" with scenarios {
  input = """
    desks north south
    priority normal 480 answer 60
    {usual_hours_and_workflow}
    2027-01-11 09:00 north open T-1 normal
    2027-01-11 09:10 north answer T-1
    2027-01-11 09:30 south disconnect
    2027-01-11 10:00 south reply T-1
    2027-01-11 10:10 north reply T-1
    2027-01-11 10:25 north answer T-1
    2027-01-11 11:00 south reconnect
    2027-01-11 11:20 north answer T-1
    2027-01-11 12:00 end
    """

  expected = """
    Ticket T-1: active, normal
      Timeline
        Mon 2027-01-11 09:00  north  open normal  active  normal  running 10 min
        Mon 2027-01-11 09:10  north  answer       active  normal  running 50 min
        Mon 2027-01-11 10:00  south  reply        active  normal  running 10 min
        Mon 2027-01-11 10:10  north  reply        active  normal  running 15 min
        Mon 2027-01-11 10:25  north  answer       active  normal  running 55 min
        Mon 2027-01-11 11:20  north  answer       active  normal  running 40 min
      Waits
        Mon 2027-01-11 09:00  north  open normal  10 min  until 'answer' at north, Mon 2027-01-11 09:10  met
        Mon 2027-01-11 10:00  south  reply        80 min  until 'answer' at north, Mon 2027-01-11 11:20  MISSED at Mon 2027-01-11 11:00 (normal allows 60 min)
        Mon 2027-01-11 10:10  north  reply        15 min  until 'answer' at north, Mon 2027-01-11 10:25  met
      Working minutes: 180 running, 0 paused
      Deadline: 300 of 480 min left

    1 ticket, 0 missed deadlines. Every desk agrees.
    3 waits, 1 missed, 0 unanswered.
    Network: 28 messages sent, 3 lost, 0 repeated; 0 crashes.

    """

  expect_report(input, expected)
}

test "an overruled resolution still answers what it had seen" with scenarios {
  input = """
    desks north south
    priority normal 480 answer 60
    {usual_hours_and_workflow}
    2027-01-11 09:00 north open T-1 normal
    2027-01-11 09:10 south disconnect
    2027-01-11 09:30 north resolve T-1
    2027-01-11 09:50 south reply T-1
    2027-01-11 10:00 south reconnect
    2027-01-11 10:30 end
    """

  expected = """
    Ticket T-1: active, normal
      Timeline
        Mon 2027-01-11 09:00  north  open normal          active  normal  running 30 min
        Mon 2027-01-11 09:30  north  resolve (overruled)  active  normal  running 20 min
        Mon 2027-01-11 09:50  south  reply                active  normal  running 40 min
      Overruled
        Mon 2027-01-11 09:30  north  resolve  hadn't seen 'reply' at south, Mon 2027-01-11 09:50
      Waits
        Mon 2027-01-11 09:00  north  open normal  30 min  until 'resolve' at north, Mon 2027-01-11 09:30  met
        Mon 2027-01-11 09:50  south  reply        40 min  unanswered                                      20 of 60 min left
      Working minutes: 90 running, 0 paused
      Deadline: 390 of 480 min left

    1 ticket, 0 missed deadlines. Every desk agrees.
    2 waits, 0 missed, 1 unanswered.
    Network: 17 messages sent, 2 lost, 0 repeated; 0 crashes.

    """

  expect_report(input, expected)
}

test "a wait is judged by the priority of each of its minutes" with scenarios {
  input = """
    desks north
    priority normal 480 answer 60
    priority urgent 120 answer 15
    {usual_hours_and_workflow}
    2027-01-11 09:00 north open T-1 normal
    2027-01-11 09:00 north open T-2 urgent
    2027-01-11 09:00 north open T-3 normal
    2027-01-11 09:20 north priority T-2 normal
    2027-01-11 09:30 north priority T-1 urgent
    2027-01-11 09:30 north priority T-3 urgent
    2027-01-11 09:30 north answer T-3
    2027-01-11 09:35 north answer T-1
    2027-01-11 09:50 end
    """

  expected = """
    Ticket T-1: active, urgent
      Timeline
        Mon 2027-01-11 09:00  north  open normal      active  normal  running 30 min
        Mon 2027-01-11 09:30  north  priority urgent  active  urgent  running 5 min
        Mon 2027-01-11 09:35  north  answer           active  urgent  running 15 min
      Waits
        Mon 2027-01-11 09:00  north  open normal  35 min  until 'answer' at north, Mon 2027-01-11 09:35  MISSED at Mon 2027-01-11 09:30 (urgent allows 15 min)
      Working minutes: 50 running, 0 paused
      Deadline: 70 of 120 min left

    Ticket T-2: active, normal
      Timeline
        Mon 2027-01-11 09:00  north  open urgent      active  urgent  running 20 min
        Mon 2027-01-11 09:20  north  priority normal  active  normal  running 30 min
      Waits
        Mon 2027-01-11 09:00  north  open urgent  50 min  unanswered  MISSED at Mon 2027-01-11 09:15 (urgent allows 15 min)
      Working minutes: 50 running, 0 paused
      Deadline: 430 of 480 min left

    Ticket T-3: active, urgent
      Timeline
        Mon 2027-01-11 09:00  north  open normal      active  normal  running 30 min
        Mon 2027-01-11 09:30  north  priority urgent  active  urgent
        Mon 2027-01-11 09:30  north  answer           active  urgent  running 20 min
      Waits
        Mon 2027-01-11 09:00  north  open normal  30 min  until 'answer' at north, Mon 2027-01-11 09:30  met
      Working minutes: 50 running, 0 paused
      Deadline: 70 of 120 min left

    3 tickets, 0 missed deadlines. Every desk agrees.
    3 waits, 2 missed, 1 unanswered.
    Network: 0 messages sent, 0 lost, 0 repeated; 0 crashes.

    """

  expect_report(input, expected)
}

test "a wait begins at a crashed desk, and a refused answer doesn't end it" with scenarios {
  input = """
    desks north south
    priority urgent 120 answer 15
    {usual_hours_and_workflow}
    2027-01-11 08:30 south crash
    2027-01-11 09:00 south open T-1 urgent
    2027-01-11 09:05 south answer T-1
    2027-01-11 09:10 north answer T-1
    2027-01-11 09:30 south restart
    2027-01-11 09:40 north answer T-1
    2027-01-11 10:00 end
    """

  expected = """
    Ticket T-1: active, urgent
      Timeline
        Mon 2027-01-11 09:00  south  open urgent  active  urgent  running 40 min
        Mon 2027-01-11 09:40  north  answer       active  urgent  running 20 min
      Refused
        Mon 2027-01-11 09:05  south  answer  the desk was down
        Mon 2027-01-11 09:10  north  answer  the desk hadn't heard of the ticket
      Waits
        Mon 2027-01-11 09:00  south  open urgent  40 min  until 'answer' at north, Mon 2027-01-11 09:40  MISSED at Mon 2027-01-11 09:15 (urgent allows 15 min)
      Working minutes: 60 running, 0 paused
      Deadline: 60 of 120 min left

    1 ticket, 0 missed deadlines. Every desk agrees.
    1 wait, 1 missed, 0 unanswered.
    Network: 10 messages sent, 0 lost, 0 repeated; 1 crash.

    """

  expect_report(input, expected)
}

test "without promises of an answer, answers are shown but waits aren't" with scenarios {
  input = """
    desks north south
    priority normal 480
    {usual_hours_and_workflow}
    move hold from active to waiting
    answers pause
    2027-01-11 09:00 north open T-1 normal
    2027-01-11 09:10 south disconnect
    2027-01-11 09:20 north hold T-1
    2027-01-11 09:30 south answer T-1
    2027-01-11 09:40 north resolve T-1
    2027-01-11 09:50 north answer T-1
    2027-01-11 10:00 end
    """

  expected = """
    Ticket T-1: done, normal
      Timeline
        Mon 2027-01-11 09:00  north  open normal  active   normal  running 20 min
        Mon 2027-01-11 09:20  north  hold         waiting  normal  paused 10 min
        Mon 2027-01-11 09:30  south  answer       waiting  normal  paused 10 min
        Mon 2027-01-11 09:40  north  resolve      done     normal
        Mon 2027-01-11 09:50  north  answer       done     normal
      Working minutes: 20 running, 20 paused
      Deadline: met

    1 ticket, 0 missed deadlines. Every desk agrees.
    Network: 19 messages sent, 4 lost, 0 repeated; 0 crashes.

    """

  expect_report(input, expected)
}

test "promises of an answer bring a count of waits, even with no tickets" with scenarios {
  input = """
    desks north south
    priority normal 60 answer 0
    {usual_hours_and_workflow}
    2027-01-11 10:00 end
    """

  expect run_tool(input).stdout.lines()[1] == "0 waits, 0 missed, 0 unanswered."
}

test "a missing promise of an answer, or an unknown move among the answers, is a mistake"
    with scenarios {
  (declaration, message) = each(
    ("priority urgent 120", "either every priority promises an answer, or none does"),
    ("answers pause phone", "expected a declared move, but found 'phone'"),
  )

  input = """
    desks north
    priority normal 480 answer 60
    {usual_hours_and_workflow}
    {declaration}
    2027-01-11 09:00 north open T-1 normal
    2027-01-11 10:00 end
    """

  expect_mistake(input, "line 10: {message}")
}
