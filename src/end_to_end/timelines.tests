// A ticket's timeline, its overruled and refused actions and its deadline, as the command reports
// them when no desk leads.
import server/scenarios
import ../main { expect_report, run_tool }
import ./usual { usual_hours_and_workflow }

test "an open ticket shows the time that's left, and what was refused" with scenarios {
  input = """
    desks a b
    priority normal 60
    {usual_hours_and_workflow}
    2027-01-11 09:00 a open T normal
    2027-01-11 09:20 a pause T
    2027-01-11 09:25 b pause T
    2027-01-11 09:30 b crash
    2027-01-11 09:35 b priority T normal
    2027-01-11 10:00 end
    """

  expected = """
    Ticket T: waiting, normal
      Timeline
        Mon 2027-01-11 09:00  a  open normal  active   normal  running 20 min
        Mon 2027-01-11 09:20  a  pause        waiting  normal  paused 40 min
      Refused
        Mon 2027-01-11 09:25  b  pause            not allowed while the desk saw it as waiting
        Mon 2027-01-11 09:35  b  priority normal  the desk was down
      Working minutes: 20 running, 40 paused
      Deadline: 40 of 60 min left

    1 ticket, 0 missed deadlines. Every desk agrees.
    """

  expect run_tool(input).stdout.starts_with(expected)
}

test "each overruling is explained, and a miss names the promise of its own minute" with scenarios {
  input = """
    desks a b
    priority normal 60
    priority urgent 10
    priority vip 10
    {usual_hours_and_workflow}
    2027-01-11 09:00 a open T normal
    2027-01-11 09:01 a disconnect
    2027-01-11 09:20 b priority T vip
    2027-01-11 09:25 a priority T urgent
    2027-01-11 09:30 a pause T
    2027-01-11 09:35 b pause T
    2027-01-11 09:40 a reconnect
    2027-01-11 09:50 a priority T normal
    2027-01-11 10:00 end
    """

  expected = """
    Ticket T: waiting, normal
      Timeline
        Mon 2027-01-11 09:00  a  open normal                  active   normal  running 20 min
        Mon 2027-01-11 09:20  b  priority vip                 active   vip     running 5 min
        Mon 2027-01-11 09:25  a  priority urgent (overruled)  active   vip     running 5 min
        Mon 2027-01-11 09:30  a  pause                        waiting  vip     paused 5 min
        Mon 2027-01-11 09:35  b  pause (overruled)            waiting  vip     paused 15 min
        Mon 2027-01-11 09:50  a  priority normal              waiting  normal  paused 10 min
      Overruled
        Mon 2027-01-11 09:25  a  priority urgent  outranked by 'priority vip' at b, Mon 2027-01-11 09:20
        Mon 2027-01-11 09:35  b  pause            not allowed once the ticket was waiting
      Working minutes: 30 running, 30 paused
      Deadline: MISSED at Mon 2027-01-11 09:20 (vip allows 10 min)

    1 ticket, 1 missed deadline. Every desk agrees.
    """

  expect run_tool(input).stdout.starts_with(expected)
}

test "a tie goes to the desk declared earlier, and an outranked priority can return"
    with scenarios {
  input = """
    desks north south east
    priority low 960
    priority normal 480
    priority urgent 60
    priority vip 60
    {usual_hours_and_workflow}
    2027-01-11 09:00 north open T normal
    2027-01-11 09:00 north open U normal
    2027-01-11 09:05 north disconnect
    2027-01-11 09:05 south disconnect
    2027-01-11 09:10 east priority T vip
    2027-01-11 09:10 south priority T urgent
    2027-01-11 09:20 south priority U urgent
    2027-01-11 09:30 east priority U normal
    2027-01-11 09:40 south priority U low
    2027-01-11 10:30 end
    """

  expected = """
    Ticket T: active, urgent
      Timeline
        Mon 2027-01-11 09:00  north  open normal               active  normal  running 10 min
        Mon 2027-01-11 09:10  south  priority urgent           active  urgent
        Mon 2027-01-11 09:10  east   priority vip (overruled)  active  urgent  running 80 min
      Overruled
        Mon 2027-01-11 09:10  east  priority vip  outranked by 'priority urgent' at south, Mon 2027-01-11 09:10
      Working minutes: 90 running, 0 paused
      Deadline: MISSED at Mon 2027-01-11 10:00 (urgent allows 60 min)

    Ticket U: active, normal
      Timeline
        Mon 2027-01-11 09:00  north  open normal                  active  normal  running 20 min
        Mon 2027-01-11 09:20  south  priority urgent              active  urgent  running 10 min
        Mon 2027-01-11 09:30  east   priority normal (overruled)  active  urgent  running 10 min
        Mon 2027-01-11 09:40  south  priority low (overruled)     active  normal  running 50 min
      Overruled
        Mon 2027-01-11 09:30  east   priority normal  outranked by 'priority urgent' at south, Mon 2027-01-11 09:20
        Mon 2027-01-11 09:40  south  priority low     outranked by 'priority normal' at east, Mon 2027-01-11 09:30
      Working minutes: 90 running, 0 paused
      Deadline: 390 of 480 min left

    2 tickets, 1 missed deadline. Every desk agrees.
    Network: 50 messages sent, 10 lost, 0 repeated; 0 crashes.

    """

  expect_report(input, expected)
}

test "a raise can make a reopened ticket late, but not one resolved in the same minute"
    with scenarios {
  input = """
    desks north
    priority normal 480
    priority urgent 60
    {usual_hours_and_workflow}
    2027-01-11 09:00 north open T normal
    2027-01-11 09:00 north open U normal
    2027-01-11 10:30 north resolve T
    2027-01-11 11:00 north priority T urgent
    2027-01-11 12:00 north priority U urgent
    2027-01-11 12:00 north resolve U
    2027-01-11 14:00 north reply T
    2027-01-11 14:30 north resolve T
    2027-01-11 17:00 end
    """

  expected = """
    Ticket T: done, urgent
      Timeline
        Mon 2027-01-11 09:00  north  open normal      active  normal  running 90 min
        Mon 2027-01-11 10:30  north  resolve          done    normal  paused 30 min
        Mon 2027-01-11 11:00  north  priority urgent  done    urgent  paused 180 min
        Mon 2027-01-11 14:00  north  reply            active  urgent  running 30 min
        Mon 2027-01-11 14:30  north  resolve          done    urgent
      Working minutes: 120 running, 210 paused
      Deadline: MISSED at Mon 2027-01-11 14:00 (urgent allows 60 min)

    Ticket U: done, urgent
      Timeline
        Mon 2027-01-11 09:00  north  open normal      active  normal  running 180 min
        Mon 2027-01-11 12:00  north  priority urgent  active  urgent
        Mon 2027-01-11 12:00  north  resolve          done    urgent
      Working minutes: 180 running, 0 paused
      Deadline: met

    2 tickets, 1 missed deadline. Every desk agrees.
    Network: 0 messages sent, 0 lost, 0 repeated; 0 crashes.

    """

  expect_report(input, expected)
}
