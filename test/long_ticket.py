#!/usr/bin/env python3
"""Plays very long tickets. The time limit catches a cost that grows too fast with their length."""
import datetime
import os
import subprocess

DECLARATIONS = """
desks a b c
hours mon-sun 00:00-24:00
priority normal 60
state active running
state waiting paused
move pause from active to waiting
move resume from waiting to active
"""
START = datetime.datetime(2027, 1, 4)


def play(lines, declarations=DECLARATIONS):
    """Plays the lines a minute apart."""
    script = "".join(f"{START + datetime.timedelta(minutes=minute):%Y-%m-%d %H:%M} {line}\n"
                     for minute, line in enumerate(["a open T normal"] + lines + ["end"]))
    return subprocess.run([os.environ["PROGRAM"]], input=declarations + script, timeout=60,
                          stdout=subprocess.PIPE, text=True, check=True).stdout


report = play(["a pause T", "a resume T"] * 10_000)
assert "Working minutes: 10001 running, 10000 paused" in report
assert "overruled" not in report and "Refused" not in report

# Two desks that can't hear each other take turns, so every pause is opposed.
report = play(["a disconnect"] + ["a pause T", "a resume T", "b pause T", "b resume T"] * 5_000)
assert "Working minutes: 20002 running, 0 paused" in report
assert report.count("pause (overruled)") == 10_000

# News takes so long that 20,000 waits overlap, and each has an answer of its own.
slow = DECLARATIONS.replace("normal 60", "normal 60 answer 20000") + "delay 20000\n"
report = play(["a answer T"] + ["b reply T"] * 20_000 + ["a answer T"] * 20_000, slow)
assert "20,001 waits, 0 missed, 0 unanswered." in report
assert report.count("  20000 min  until 'answer' at a") == 20_000
