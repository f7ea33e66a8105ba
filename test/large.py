#!/usr/bin/env python3
"""Runs the built program on about a million lines, whose true causes are known."""
import datetime
import os
import random
import subprocess

ROOMS = 100
START = datetime.datetime(2026, 1, 1)


def stamp(second):
    return (START + datetime.timedelta(seconds=second)).isoformat()


def run(rules, events, *options):
    with open("rules", "w") as file:
        file.write(rules)
    with open("log", "w") as file:
        file.writelines(f"{stamp(second)} {text}\n" for second, text in events)
    with open("report", "w") as file:
        command = [os.environ["PROGRAM"], "rules", "log", *options]
        subprocess.run(command, stdout=file, check=True, timeout=60)
    with open("report") as file:
        return file.read()


def room_rules(room):
    return f"""
switch {room}.rocker
  down sets {room}.light to off
rule {room} on
  when {room}.motion is detected
  if {room}.lux is below 50
  set {room}.light to on
rule {room} off
  when {room}.motion is clear for 5m
  set {room}.light to off
rule {room} curfew
  when time is 03:{random.randrange(60):02}
  if {room}.lux is below 0
  set {room}.light to off
"""


def visit(room, start, events, headlines):
    """Acts out one visit to a room, and returns whether a resident undid the light."""

    def change(second, before, after, cause):
        events.append((second, f"state {room}.light {after}"))
        headlines.add(f"{stamp(second).replace('T', ' ')}  {room}.light {before} -> {after}: {cause}")

    def command(second, before, after, cause):
        events.append((second, f"command {room}.light {after}"))
        change(second + random.randrange(31), before, after, cause)

    is_dark = random.random() < 0.8
    events.append((start, f"sensor {room}.lux {10 if is_dark else 300}"))
    events.append((start + 1, f"sensor {room}.motion detected"))
    command(start + 2, "off", "on", f'rule "{room} on"' if is_dark else "unexplained")
    events.append((start + 60, f"sensor {room}.motion clear"))
    ending = random.choice(["timer", "undo", "canceled", "glitch"])
    if ending == "timer":
        command(start + 360, "on", "off", f'rule "{room} off"')
    elif ending == "undo":
        events.append((start + 70, f"switch {room}.rocker down"))
        change(start + 71, "on", "off", f"a resident at {room}.rocker")
    elif ending == "canceled":
        events.append((start + 200, f"sensor {room}.motion unavailable"))
        command(start + 360, "on", "off", "unexplained")
    else:
        change(start + 100, "on", "off", "unexplained")
    return is_dark and ending == "undo"


def test_a_year_in_a_large_home():
    rooms = [f"room{number}" for number in range(ROOMS)]
    events = [(0, f"state {room}.light off") for room in rooms]
    headlines, undos = set(), 0
    for room in rooms:
        for slot in range(365 * 4):
            undos += visit(room, 1 + slot * 21600 + random.randrange(20000), events, headlines)
    lines = run("".join(map(room_rules, rooms)), events).splitlines()
    assert {line for line in lines if line.startswith("20")} == headlines
    assert sum("later, a resident at" in line for line in lines) == undos
    assert "== Feedback loops: none" in lines


def test_a_loop_that_never_stops():
    rules = "rule Up\nwhen lamp is off\nset lamp to on\nrule Down\nwhen lamp is on\nset lamp to off\n"
    events = [(0, "state lamp off")]
    for flip in range(200_001):
        value = "off" if flip % 2 else "on"
        events += [(flip // 10, f"command lamp {value}"), (flip // 10, f"state lamp {value}")]
    report = run(rules, events)
    assert report.startswith("200,001 changes, 0 unexplained.")
    assert "Went around 100,000 times" in report


def test_a_timer_that_is_always_restarted():
    rules = "switch button\npressed sets light to on\n"
    rules += "rule Off\nwhen button is pressed\nwait 1m\nset light to off\n"
    events = [(0, "state light off"), (0, "switch button pressed"), (0, "state light on")]
    events += [(second, "switch button pressed") for second in range(1_000_000)]
    events += [(1_000_059, "command light off"), (1_000_059, "state light off")]
    report = run(rules, events, "--undo-within", "300h")
    assert 'on -> off: rule "Off"' in report and "overriding residents: none" in report


def test_devices_that_fall_far_behind():
    """A lock never reports what it's told, and a lamp answers none of its orders until the end."""
    events = [(0, "state lock locked"), (0, "state lamp off")]
    for turn in range(150_000):
        order, state = ("lock", "locked") if turn % 2 else ("unlock", "unlocked")
        events += [(turn * 60, f"command lock {order}"), (turn * 60, f"state lock {state}")]
        events.append((turn * 60, f"command lamp {'off' if turn % 2 else 'on'}"))
        events.append(((turn + 150_000) * 60, f"state lamp {'off' if turn % 2 else 'on'}"))
    report = run("", events)
    assert report.startswith("300,000 changes, 300,000 unexplained.")
    assert report.count("too long ago to count") == 150_000


def test_a_dimmer_that_always_stops_short():
    events = [(0, "state dimmer 0")]
    for start in range(600, 60_000_001, 600):
        events += [(start, "command dimmer 100 by Anna"), (start + 1, "state dimmer 99")]
        events.append((start + 100, "state dimmer 0"))
    report = run("device dimmer\nmoves gradually", events)
    assert report.startswith("200,000 changes, 100,000 unexplained.")


def test_a_blind_that_settles_near_its_target():
    rules = "device blind\nmoves gradually\nstops within 0.1\nconfirms open as 100\n"
    rules += "rule Shade\nwhen lux is above 100\nset blind to 20\n"
    events = [(0, "state blind 100")]
    for start in range(600, 60_000_001, 600):
        events += [(start, "sensor lux 200"), (start, "command blind 20")]
        events += [(start + 5, f"state blind {state}") for state in (60, 20.1, 19.9)]
        events += [(start + 60, "sensor lux 0"), (start + 60, "command blind open by Anna")]
        events += [(start + 65, f"state blind {state}") for state in (70, 99.9)]
        events.append((start + 200, "state blind 100"))
    report = run(rules, events)
    assert report.startswith("600,000 changes, 100,000 unexplained.")
    assert 'a resident undid rule "Shade", 100,000 times' in report
    joined = run(rules, events, "--join-within", "5s")
    assert joined.partition("== Stories")[0] == report.partition("== Stories")[0]
    for story in ('100 -> 19.9: rule "Shade"', "19.9 -> 99.9: Anna", "99.9 -> 100: unexplained"):
        assert joined.count(f"  blind {story}\n") == 100_000
    assert joined.count("  blind passed ") == 300_000


def test_a_movement_that_never_ends():
    events = [(0, "state valve 0"), (0, "command valve 1000000 by Anna")]
    events += [(level, f"state valve {level}") for level in range(1, 1_000_001)]
    report = run("device valve\nmoves gradually\nreports within 300h", events, "--join-within", "1s")
    assert report.count(" -> ") == 1 and "  valve 0 -> 1000000: Anna\n" in report
    assert report.count("  valve passed ") == 999_999


def test_orders_that_are_never_answered():
    """A valve stays far from its many targets, and a lamp already fulfills all of its orders."""
    events = [(0, "state valve 0"), (0, "state lamp 80")]
    for turn in range(1, 200_001):
        events += [(turn * 60, f"command valve {turn * 10}"), (turn * 60, f"state valve {turn * 10 - 5}")]
        events.append((turn * 60, "command lamp on by Anna"))
    report = run("device valve\nstops within 2\ndevice lamp\nconfirms on as above 0", events)
    assert report.startswith("200,000 changes, 200,000 unexplained.")
    assert "had asked" not in report


def test_a_charger_that_never_reaches_its_setting():
    events = []
    for turn in range(14 * 8640):
        events.append((turn * 10, "command charger 16 by Solar"))
        events.append((turn * 10 + 5, f"state charger {15.8 if turn % 2 else 15.6}"))
    report = run("device charger\nmoves gradually", events, "--no-stories")
    assert report.startswith("120,959 changes, 60,479 unexplained.")


def test_a_fan_that_missed_one_order():
    events = [(0, "state fan 40"), (10, "command fan off by Anna")]
    for turn in range(1, 365 * 288):
        events += [(turn * 300, "command fan on"), (turn * 300 + 100, f"state fan {41 + turn % 2}")]
    report = run("device fan\nconfirms on as above 0", events, "--no-stories")
    assert report.startswith("105,119 changes, 105,119 unexplained.")


random.seed(1)
test_a_year_in_a_large_home()
test_a_loop_that_never_stops()
test_a_timer_that_is_always_restarted()
test_devices_that_fall_far_behind()
test_a_dimmer_that_always_stops_short()
test_a_blind_that_settles_near_its_target()
test_a_movement_that_never_ends()
test_orders_that_are_never_answered()
test_a_charger_that_never_reaches_its_setting()
test_a_fan_that_missed_one_order()
