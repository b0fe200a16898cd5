#!/usr/bin/env python3
"""Checks pointing and totals of many rates, while 40 other clients make the slowest kind of edit.

It takes about two minutes and every core. Run it as PROGRAM=tmp/main PORT=7000 slow/busy_server.py.
"""
import sys
import time
from concurrent.futures import ThreadPoolExecutor
from pathlib import Path
from threading import Event

sys.path.insert(0, str(Path(__file__).parent.parent / "test"))
from support.drawings import grid, label, slow_floor
from support.plans import draw_plan
from support.server import Client, request, running_server

EDITORS = 40
POINTING = {"plan": "rates", "floor": "0", "at": [1, 1]}


def build_a_plan_of_many_rates():
    client = Client()
    recipes = [{"id": str(r), "uses": [{"material": "m", "amount": 1, "per": (20 * r + u) % 99 + 1, "of": "floor_area"}
                                       for u in range(20)]} for r in range(200)]
    client.ask("set_recipes", plan="rates", materials=[{"id": "m", "unit": "kg", "pack": 1}], recipes=recipes)
    labels = [label(str(i), [i // 15 * 3000 + 1, i % 15 * 3000 + 1], recipe=str(i % 200)) for i in range(225)]
    draw_plan("rates", grid(15, 3000) + labels, floors=3)


def keep_editing(plan, drawing, has_drawn, is_over):
    client = Client()
    client.socket.settimeout(600)
    client.ask("set_floor", plan=plan, floor="0", height=2500)
    client.socket.sendall(drawing)
    assert client.read()["type"] == "done"
    has_drawn.set()
    while not is_over.is_set():
        client.ask("draw", plan=plan, floor="0", put=[label("0", [600_000, 5000 + client.last_id])])


def time_pointing(client, other_lines):
    began, question = time.monotonic(), client.send("room", **POINTING)
    while (line := client.read())["id"] != question:
        other_lines.append(line | {"id": 0})
    assert line["floor_area"] == 9, line
    return time.monotonic() - began


def slowest_pointing_alone(is_over):
    client, slowest = Client(), 0
    while not is_over.wait(0.001):
        slowest = max(slowest, time_pointing(client, []))
    return slowest


def totals_while_pointing(client):
    """Returns the totals, how long they took, and the longest wait for a room meanwhile."""
    lines, slowest, began = [], 0, time.monotonic()
    client.send("totals", plan="rates")
    while not lines or lines[-1]["type"] != "done":
        slowest = max(slowest, time_pointing(client, lines))
    return lines, time.monotonic() - began, slowest


def main():
    build_a_plan_of_many_rates()
    # These are encoded now, since that would hold up the threads that time pointing.
    drawings = {str(i): request(1, "draw", plan=str(i), floor="0", put=slow_floor()) for i in range(EDITORS)}
    client, has_drawn, is_over, runs = Client(), Event(), Event(), []
    client.socket.settimeout(600)
    expected, _, _ = totals_while_pointing(client)
    with ThreadPoolExecutor(EDITORS + 1) as pool:
        editors = [pool.submit(keep_editing, plan, drawing, has_drawn, is_over) for plan, drawing in drawings.items()]
        try:
            assert has_drawn.wait(300)
            alone, end = pool.submit(slowest_pointing_alone, is_over), time.monotonic() + 60
            while time.monotonic() < end:
                lines, *times = totals_while_pointing(client)
                assert lines == expected
                runs.append(times)
        finally:
            is_over.set()
    for editor in editors:
        editor.result()

    totals, pointing = map(max, zip(*runs))
    print(f"{len(runs)} totals took at most {totals:.3f} s, "
          f"and pointing {pointing:.3f} s, against {alone.result():.3f} s with no totals")
    assert pointing <= alone.result() + 0.1
    assert totals < 2  # Nor may the edits stop the totals.


if __name__ == "__main__":
    with running_server():
        main()
