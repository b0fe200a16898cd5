#!/usr/bin/env python3
"""Checks the built server with the largest floors of thick walls, as run.py does with thin ones."""
import time
from fractions import Fraction

from run import (MAX_POINTING_TIME, Client, expect_faster, final_totals, grid, pointing_times_during, run,
                 running_server, tower_floor, wall)


def thick_walls_keep_edits_quick():
    """Compares a floor of the tower with the same floor in walls of 300 mm, which hide 50 mm of each door."""
    client, items = Client(), tower_floor(inset=151)
    for plan, thickness in ("tower", 0), ("thick", 300):
        client.ask("set_floor", plan=plan, floor="0", height=2500, wall_thickness=thickness)
        client.ask("draw", plan=plan, floor="0", put=items)

    def time_edit(plan):
        began = time.monotonic()
        client.ask("draw", plan=plan, floor="0", put=items[-1:])
        return time.monotonic() - began

    expect_faster(10 * time_edit("tower"), lambda: time_edit("thick"))
    total = final_totals("thick")[-1]
    assert total["complete"] and total["floor_area"] == 4900 * Fraction("2.7") ** 2, total
    assert total["baseboard"] == 4900 * 4 * (Fraction("2.7") - Fraction("0.85")), total
    assert total["framing_area"] == final_totals("tower")[-1]["framing_area"]


def thick_walls_do_not_hold_up_pointing():
    handle = final_totals("thick")[-1]["handle"]
    for question in {"op": "totals", "plan": "thick"}, {"op": "trace", "handle": handle}:
        expect_faster(MAX_POINTING_TIME, lambda: max(pointing_times_during(**question)))


def the_most_rooms_in_the_thickest_walls():
    """These have twice as many faces as a floor may have pieces."""
    client = Client()
    site = {"plan": "thick site", "floor": "0"}
    client.ask("set_floor", **site, height=50_000, wall_thickness=2000)
    for size in 224, 4999:
        assert client.refusal("draw", **site, put=grid(size, 4000, -10_000_000)) == "over_limit"
    client.ask("draw", **site, put=grid(223, 89_686, -10_000_000))
    total = client.ask("totals", plan="thick site")[-1]
    assert total["floor_area"] == Fraction(223 * 87_686, 1000) ** 2
    assert total["baseboard"] == 223 * 223 * 4 * Fraction(87_686, 1000)
    client.ask("remove_plan", plan="thick site")


def bodies_cross_where_no_lines_meet():
    """Walls that are 1 mm long and 2 m thick make a mesh of 1 mm rooms, which only memory limits."""
    def mesh(size, x):
        starts = range(-1000, 2 * size - 1000, 2)
        return ([wall(f"x{x},{at}", [x + at, 0], [x + at + 1, 0]) for at in starts]
                + [wall(f"y{x},{at}", [x, at], [x, at + 1]) for at in starts])

    client = Client()
    sieve = {"plan": "sieve", "floor": "0"}
    client.ask("set_floor", **sieve, height=2500, wall_thickness=2000)
    client.ask("draw", **sieve, put=mesh(101, 0))
    assert not client.try_edit("draw", **sieve, put=sum((mesh(1000, 5000 * i) for i in range(5)), []))
    assert client.ask("totals", plan="sieve")[-1]["floor_area"] == Fraction(100 * 100, 10**6)
    client.ask("remove_plan", plan="sieve")


if __name__ == "__main__":
    with running_server():
        run([thick_walls_keep_edits_quick, thick_walls_do_not_hold_up_pointing,
             the_most_rooms_in_the_thickest_walls, bodies_cross_where_no_lines_meet])
