#!/usr/bin/env python3
"""Measures the memory of small scenarios that have many desks, or send their backlogs many times."""
import datetime
import os
import random
import subprocess

DECLARATIONS = """
hours mon-fri 09:00-17:00
priority normal 480
state active running
state waiting paused
state done resolved
move pause from active to waiting
move resolve from active waiting to done
"""
START = datetime.datetime(2027, 1, 11, 9)


def cuts(groups):
    """The lines that cut each group of desks off from the later groups."""
    return [(0, f"d{desk} disconnect " + " ".join(f"d{peer}" for peer in later))
            for index, group in enumerate(groups) for later in groups[index + 1:] for desk in group]


def tickets(desks, actions, gap=3):
    """Each desk in turn takes a ticket through four actions."""
    life = ["open {} normal", "pause {}", "reply {}", "resolve {}"]
    return [(n * gap, f"d{n // 4 % desks} {life[n % 4].format(n // 4)}") for n in range(actions)]


def openings(desks, actions):
    return [(0, f"d{n % desks} open {n} normal") for n in range(actions)]


def expect_within(megabytes, name, desks, lines, faults=""):
    with open("scenario", "w") as file:
        file.write("desks " + " ".join(f"d{desk}" for desk in range(desks)) + DECLARATIONS + faults + "\n")
        for minute, line in lines + [(lines[-1][0] + 480, "end")]:
            file.write(f"{START + datetime.timedelta(minutes=minute):%Y-%m-%d %H:%M} {line}\n")

    with subprocess.Popen([os.environ["PROGRAM"], "scenario"], stdout=subprocess.PIPE, text=True) as run:
        printed = sum(line.startswith("Ticket ") for line in run.stdout)
        _, status, usage = os.wait4(run.pid, 0)

    assert status == 0 and printed == sum(" open " in line for _, line in lines), name
    used = usage.ru_maxrss // 1024
    assert used < megabytes, f"{name}: {desks} desks and {len(lines)} lines took {used} MB"


# Whatever holds news up, a backlog mustn't take its full size again for each desk that asks for it.
rng = random.Random(1)
for _ in range(3):
    desks = rng.randint(20, 50)
    actions = 100_000 // desks
    parts = rng.randint(2, 5)
    script = tickets(desks, actions, gap=rng.randint(1, 3))
    sleeper = [(0, f"d{desks - 1} crash")]
    expect_within(100, "parts", desks, cuts([range(n, desks, parts) for n in range(parts)]) + script)
    expect_within(100, "islands", desks, cuts([[desk] for desk in range(desks)]) + script)
    expect_within(100, "star", desks, cuts([[desk] for desk in range(1, desks)]) + script)
    expect_within(100, "one down", desks, sleeper + script)
    for faults in ["loss 100%", "delay 1-30\nloss 50%\nrepeats 50%", "delay 1-3000",
                   "delay 1-5\ncrashes 5% for 0-60"]:
        expect_within(100, faults, desks, rng.choice([script, openings(desks, actions)]), faults)

expect_within(2000, "restarts", 5, openings(5, 10_000), "delay 1-5\ncrashes 20% for 0")
expect_within(2000, "halves", 100, cuts([range(50), range(50, 100)]) + tickets(100, 4000))
expect_within(2000, "whole", 100, tickets(100, 4000))
