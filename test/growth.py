#!/usr/bin/env python3
"""Checks that four times the log takes about four times as long, whatever becomes of its orders.

Each log is a few drawn lines, and then a drawn cycle that repeats. Nothing ties a cycle's reports
to its orders, so those get lost, repeated, answered late and never quite carried out."""
import datetime
import itertools
import os
import random
import subprocess

LINES = 40_000
START = datetime.datetime(2026, 1, 1)
TERMS = [
    "moves gradually",
    "stops within 1",
    "confirms on as above 0",
    "confirms off as 0",
    "passes warming before on",
]

# Orders, with states that are near them or on the way. A ~ stands for new digits each time.
KINDS = [
    (["16", "16.~", "50", "50.~", "0"], ["15.6", "15.8", "15.~", "16.~"]),
    (["on", "off", "0", "scene~"], ["0", "30", "80", "30.~", "warming"]),
]

# These are seldom drawn.
RARE = [
    # A late device that's told the same thing in two ways.
    (["confirms off as 0"], "", "1 command off, 1 command 0, " * 2 + "40 state 0, 40 state 30"),
    # A lamp that keeps warming up again, on orders that seemed to need no answer.
    (TERMS, "0 state 80", "1 command on, " * 3 + "1 state warming, 1 command on by Ben, 1 state 80"),
    # A device that's told new levels on both sides of where it wavers.
    (["moves gradually"], "", "1 command 50.~, 1 command 16.~, " * 2 + "1 state 30.~, 1 state 31.~"),
    # One that missed an order, and drifts among the new levels that it's told.
    (["stops within 1"], "0 state 16, 0 command 50", "1 command 16.~, 40 state 16.~"),
]


def drawn_case():
    """Returns a device's terms, and the opening and the cycle. Each line begins with a pause."""
    orders, states = random.choice(KINDS)
    pauses = random.choice([[1], [5], [1, 40], [0, 5, 10, 40]])

    def drawn_lines(commands, reports):
        senders = ["", " by Anna", " by Ben"]
        lines = [f"command {value}{random.choice(senders)}" for value in commands]
        lines += [f"state {value}" for value in reports]
        random.shuffle(lines)
        return ", ".join(f"{random.choice(pauses)} {line}" for line in lines)

    return (
        [term for term in TERMS if random.random() < 0.6],
        drawn_lines(random.sample(orders, 2), random.sample(states, 1)),
        drawn_lines(
            random.choices(orders, k=random.randint(1, 4)),
            random.sample(states, random.randint(2, 3)),
        ),
    )


def log_of(opening, cycle):
    lines, now = [], START
    script = itertools.chain(filter(None, opening.split(", ")), itertools.cycle(cycle.split(", ")))
    for line in itertools.islice(script, LINES):
        pause, kind, value = line.replace("~", str(random.getrandbits(30))).split(" ", 2)
        now += datetime.timedelta(seconds=int(pause))
        lines.append(f"{now.isoformat()} {kind} it {value}\n")
    return lines


def seconds_for(lines):
    """Counts the program's time on the processor, which other work changes far less."""
    with open("log", "w") as file:
        file.writelines(lines)
    before = os.times()
    command = [os.environ["PROGRAM"], "rules", "log", "--no-stories"]
    subprocess.run(command, stdout=subprocess.DEVNULL, check=True, timeout=60)
    return os.times().children_user - before.children_user


def check(terms, opening, cycle):
    with open("rules", "w") as file:
        file.write("\n".join(["device it", *terms]))
    lines = log_of(opening, cycle)
    short, long = seconds_for(lines[: LINES // 4]), seconds_for(lines)
    assert long < 8 * short + 0.2, f"{short:.2f}s and then {long:.2f}s, for {terms, opening, cycle}"


if __name__ == "__main__":
    random.seed(1)
    for case in [drawn_case() for _ in range(60)] + RARE:
        check(*case)
