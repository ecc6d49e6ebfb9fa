// A ticket's timeline, its overruled and refused actions and its deadline, as the command reports
// them when no desk leads.
import server/scenarios
import ../main { run_tool }
import ./usual { usual_hours_and_workflow }

test "an open ticket shows the time that's left, and what was refused" with scenarios {
  input = """
    desks a b
    priority normal 60
    {usual_hours_and_workflow}
    2027-01-11 09:00 a open T normal
    2027-01-11 09:20 a pause T
    2027-01-11 09:25 b pause T
    2027-01-11 09:30 b crash
    2027-01-11 09:35 b priority T normal
    2027-01-11 10:00 end
    """

  expected = """
    Ticket T: waiting, normal
      Timeline
        Mon 2027-01-11 09:00  a  open normal  active   normal  running 20 min
        Mon 2027-01-11 09:20  a  pause        waiting  normal  paused 40 min
      Refused
        Mon 2027-01-11 09:25  b  pause            not allowed while the desk saw it as waiting
        Mon 2027-01-11 09:35  b  priority normal  the desk was down
      Working minutes: 20 running, 40 paused
      Deadline: 40 of 60 min left

    1 ticket, 0 missed deadlines. Every desk agrees.
    """

  expect run_tool(input).stdout.starts_with(expected)
}

test "each overruling is explained, and a miss names the promise of its own minute" with scenarios {
  input = """
    desks a b
    priority normal 60
    priority urgent 10
    priority vip 10
    {usual_hours_and_workflow}
    2027-01-11 09:00 a open T normal
    2027-01-11 09:01 a disconnect
    2027-01-11 09:20 b priority T vip
    2027-01-11 09:25 a priority T urgent
    2027-01-11 09:30 a pause T
    2027-01-11 09:35 b pause T
    2027-01-11 09:40 a reconnect
    2027-01-11 09:50 a priority T normal
    2027-01-11 10:00 end
    """

  expected = """
    Ticket T: waiting, normal
      Timeline
        Mon 2027-01-11 09:00  a  open normal                  active   normal  running 20 min
        Mon 2027-01-11 09:20  b  priority vip                 active   vip     running 5 min
        Mon 2027-01-11 09:25  a  priority urgent (overruled)  active   vip     running 5 min
        Mon 2027-01-11 09:30  a  pause                        waiting  vip     paused 5 min
        Mon 2027-01-11 09:35  b  pause (overruled)            waiting  vip     paused 15 min
        Mon 2027-01-11 09:50  a  priority normal              waiting  normal  paused 10 min
      Overruled
        Mon 2027-01-11 09:25  a  priority urgent  outranked by 'priority vip' at b, Mon 2027-01-11 09:20
        Mon 2027-01-11 09:35  b  pause            not allowed once the ticket was waiting
      Working minutes: 30 running, 30 paused
      Deadline: MISSED at Mon 2027-01-11 09:20 (vip allows 10 min)

    1 ticket, 1 missed deadline. Every desk agrees.
    """

  expect run_tool(input).stdout.starts_with(expected)
}
