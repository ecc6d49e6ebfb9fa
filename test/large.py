#!/usr/bin/env python3
"""Plays 5,000 tickets on five desks over a bad network, with and without a lead, and audits the reports."""
import collections
import datetime
import os
import random
import re
import subprocess

DECLARATIONS = """
desks d0 d1 d2 d3 d4
hours mon-fri 09:00-17:00
priority normal 60 answer 40
priority urgent 15 answer 10
state active running
state waiting paused
state resolved resolved
move pause from active to waiting
move resume from waiting to active
move resolve from active waiting to resolved
move reopen from resolved to active
answers pause
delay 1-10
loss 20%
repeats 20%
crashes 1% for 5-60
"""
ACTIONS = ["pause {}", "resume {}", "reply {}", "resolve {}", "resolve {}", "reopen {}",
           "priority {} urgent", "priority {} normal", "answer {}"]
MONDAY = datetime.datetime(2027, 1, 4)
FORMAT = "%Y-%m-%d %H:%M"
TICKETS = 5000
PROMISES = {"normal": 60, "urgent": 15}
ANSWER_PROMISES = {"normal": 40, "urgent": 10}
TARGETS = {"pause": "waiting", "resume": "active", "resolve": "resolved", "reopen": "active"}


def worked_before(time):
    weeks, day = divmod((time - MONDAY).days, 7)
    today = min(max(time.hour * 60 + time.minute - 540, 0), 480) if day < 5 else 0
    return (weeks * 5 + min(day, 5)) * 480 + today


def rows(report, title):
    section = re.search(rf"^  {title}\n((?:    .*\n)+)", report, re.MULTILINE)
    return [re.split(r"  +", line.strip()) for line in section[1].splitlines()] if section else []


def time_of(row):
    return datetime.datetime.strptime(row[0][4:], FORMAT)


def working_minute(number):
    """The working minute that has this many before it."""
    days, minute = divmod(number, 480)
    return MONDAY + datetime.timedelta(weeks=days // 5, days=days % 5, minutes=540 + minute)


def audit_clock(report, timeline, life_end):
    """Works out the minutes and the deadline from the printed times, states and priorities."""
    charged, missed = 0, None
    times = [min(time_of(row), life_end) for row in timeline] + [life_end]
    for row, since, until in zip(timeline, times, times[1:]):
        state, priority, promise = row[3], row[4], PROMISES[row[4]]
        minutes = worked_before(until) - worked_before(since)
        clock = "running" if state == "active" else "paused"
        assert row[5:] == ([f"{clock} {minutes} min"] if minutes else []), report

        left = promise - charged
        charged += minutes if state == "active" else 0
        if not missed and since < until and state != "resolved" and charged > promise:
            late = since if left < 0 else working_minute(worked_before(since) + left)
            missed = f"MISSED at {late:%a {FORMAT}} ({priority} allows {promise} min)"

    deadline = missed or ("met" if state == "resolved" else f"{promise - charged} of {promise} min left")
    assert f"Working minutes: {charged} running" in report, report
    assert report.endswith(f"Deadline: {deadline}"), report


def audit_overrulings(report, timeline):
    overruled = [row[:2] + [row[2].removesuffix(" (overruled)")]
                 for row in timeline if row[2].endswith(" (overruled)")]
    assert [row[:3] for row in rows(report, "Overruled")] == overruled, report

    # Whatever the events say that they saw, nothing crossed between d0 and the others. So no pause
    # or resolution stands on one side if the other ran the clock.
    stopped = {row[1] == "d0" for row in timeline if row[2] in ("pause", "resolve")}
    ran = {row[1] == "d0" for row in timeline if row[2].split()[0] in ("reply", "resume", "reopen")}
    assert all(side == other for side in stopped for other in ran), report


def audit_lead(report, timeline, lead):
    """The lead's actions take effect, unless they'd stop a clock that another desk ran."""
    for row in timeline:
        if row[1] == lead and row[2].startswith("priority"):
            assert row[2] == f"priority {row[4]}", report
        if row[1] == lead and row[2] in TARGETS:
            assert row[3] == TARGETS[row[2]], report

    for row in rows(report, "Overruled"):
        if row[1] == lead:
            assert row[2] in ("pause", "resolve") and row[3].startswith("hadn't seen"), report


def audit_waits(report, timeline, end):
    """Checks who answered each printed wait, and works out its length and its verdict."""
    waits = rows(report, "Waits")
    assert waits[0][:3] == timeline[0][:3], report
    messages = (row[:3] for row in timeline if row[2] in ("open normal", "reply"))
    answers = {f"until '{row[2].split()[0]}' at {row[1]}, {row[0]}": row
               for row in timeline if row[2].split()[0] in ("answer", "pause", "resolve")}
    for wait in waits:
        assert wait[:3] in messages, report  # This uses them up, so it checks the order too.
        if wait[4] == "unanswered":
            assert timeline[-1][3] != "resolved", report
            stop = end
        else:
            answer = answers[wait[4]]
            assert (answer[1] == "d0") == (wait[1] == "d0"), report
            stop = time_of(answer)

        minutes = worked_before(stop) - worked_before(time_of(wait))
        promise = ANSWER_PROMISES[timeline[-1][4]]
        in_time = f"{promise - minutes} of {promise} min left" if stop == end else "met"
        assert wait[3] == f"{minutes} min", report
        assert wait[5] == (find_missed_wait(timeline, time_of(wait), stop) or in_time), report


def find_missed_wait(timeline, start, stop):
    times = [min(max(time_of(row), start), stop) for row in timeline] + [stop]
    for row, since, until in zip(timeline, times, times[1:]):
        promise = ANSWER_PROMISES[row[4]]
        late = max(since, working_minute(worked_before(start) + promise))
        if late < until:
            return f"MISSED at {late:%a {FORMAT}} ({row[4]} allows {promise} min)"


# d0 is cut off for the whole run, and the run ends thousands of years later.
rng = random.Random(1)
now, end = MONDAY, datetime.datetime(9999, 12, 31, 12)
script = [f"{now:{FORMAT}} d0 disconnect"]
expected = collections.defaultdict(list)
for newest in range(TICKETS):
    for action in ["open {} normal"] + rng.choices(ACTIONS, k=12):
        number = newest if action.startswith("open") else rng.randint(max(newest - 20, 0), newest)
        now += datetime.timedelta(minutes=rng.randrange(3))
        desk = f"d{rng.randrange(5)}"
        script.append(f"{now:{FORMAT}} {desk} {action.format(number)}")
        expected[number].append((now, desk, action.replace(" {}", "")))
script.append(f"{end:{FORMAT}} end")


def audit_run(lead):
    declarations = DECLARATIONS + (f"lead {lead}\n" if lead else "")
    output = subprocess.run([os.environ["PROGRAM"]], input=declarations + "\n".join(script),
                            stdout=subprocess.PIPE, text=True, check=True).stdout
    reports = output.split("\n\n")[:-1]
    assert len(reports) == TICKETS
    for number, report in enumerate(reports):
        timeline, refused = rows(report, "Timeline"), rows(report, "Refused")

        # Each action of the script is printed once, and no reply is refused.
        printed = [(time_of(row), row[1], row[2].replace(" (overruled)", "")) for row in timeline + refused]
        assert sorted(printed) == sorted(expected[number]), report
        assert all(row[2] != "reply" for row in refused), report

        # Each working minute of the ticket's life is counted once.
        life_end = end
        for row in reversed(timeline):
            if row[3] != "resolved":
                break
            life_end = time_of(row)
        running, paused = map(int, re.search(r"(\d+) running, (\d+) paused", report).groups())
        assert running + paused == worked_before(life_end) - worked_before(time_of(timeline[0])), report

        assert report.startswith(f"Ticket {number}: {timeline[-1][3]}, {timeline[-1][4]}\n"), report
        audit_clock(report, timeline, life_end)
        audit_overrulings(report, timeline)
        audit_lead(report, timeline, lead)
        audit_waits(report, timeline, end)

    assert f"{TICKETS:,} tickets, {output.count('Deadline: MISSED'):,} missed deadlines." in output
    waits = [wait for report in reports for wait in rows(report, "Waits")]
    missed = sum(wait[5].startswith("MISSED") for wait in waits)
    unanswered = sum(wait[4] == "unanswered" for wait in waits)
    assert f"\n{len(waits):,} waits, {missed:,} missed, {unanswered:,} unanswered.\nNetwork" in output


for lead in [None, "d0", "d3"]:
    audit_run(lead)
