#!/usr/bin/env python3
"""Checks the built server with the largest floors of thick walls, as run.py does with thin ones."""
from fractions import Fraction

from support.drawings import door, grid, tower_floor, wall
from support.plans import draw_plan, final_totals
from support.server import Client, once_per_server, run, running_server
from support.timing import MAX_POINTING_TIME, expect_faster, pointing_times_during, time_edit

TOWER_FLOOR = tower_floor(inset=151)  # so that walls of 300 mm don't cover the labels
A_DOOR = TOWER_FLOOR[-1]


@once_per_server
def thin():
    return draw_plan("thin", TOWER_FLOOR, wall_thickness=0)


@once_per_server
def thick():
    return draw_plan("thick", TOWER_FLOOR, wall_thickness=300)


def thick_walls_keep_edits_quick():
    """Compares a floor of the tower with the same floor in walls of 300 mm, which hide 50 mm of each door."""
    client = Client()
    expect_faster(10 * time_edit(client, thin(), A_DOOR), lambda: time_edit(client, thick(), A_DOOR))
    total = final_totals(thick())[-1]
    assert total["complete"] and total["floor_area"] == 4900 * Fraction("2.7") ** 2, total
    assert total["baseboard"] == 4900 * 4 * (Fraction("2.7") - Fraction("0.85")), total
    assert total["framing_area"] == final_totals(thin())[-1]["framing_area"]


def doorways_keep_edits_quick():
    """Runs that floor's flooring through its doors, of which each room has four."""
    client = Client()
    draw_plan("through", TOWER_FLOOR, wall_thickness=300, through_doorways=True)
    expect_faster(3 * time_edit(client, thick(), A_DOOR), lambda: time_edit(client, "through", A_DOOR))
    total, gained = client.ask("totals", plan="through")[-1], 4900 * 4 * Fraction("0.85") * Fraction("0.15")
    assert total["floor_area"] == final_totals(thick())[-1]["floor_area"] + gained, total
    assert sum(line.get("doorway_area", 0) for line in client.ask("trace", handle=total["handle"])) == gained
    client.ask("remove_plan", plan="through")


def the_most_doorways_that_cross():
    """At each of 14 corners, 1,000 doors of 1 mm cross 1,000 that lead to another room."""
    def corner(x):
        return ([wall(f"a{x}", [x - 5000, 5000], [x + 1000, 5000], thickness=2000),
                 wall(f"b{x}", [x, 0], [x, 6000], thickness=2000),
                 wall(f"c{x}", [x + 1000, 6000], [x + 1000, 10_000]),
                 wall(f"d{x}", [x - 5000, 0], [x - 5000, 10_000])]
                + [door(f"{name}{x},{at}", f"{name}{x}", at, 1) for name in "ab" for at in range(5000, 6000)])

    client = Client()
    corners = {"plan": "corners", "floor": "0"}
    box = [wall("s", [0, 0], [140_000, 0]), wall("n", [0, 10_000], [140_000, 10_000]),
           wall("e", [140_000, 0], [140_000, 10_000])]
    draw_plan("corners", box + sum((corner(5000 + 10_000 * i) for i in range(14)), []))
    plain = client.ask("totals", plan="corners")[-1]
    client.ask("set_floor", **corners, height=2500, through_doorways=True)
    assert client.ask("totals", plan="corners")[-1]["floor_area"] == plain["floor_area"] + 14
    client.ask("remove_plan", plan="corners")


def thick_walls_do_not_hold_up_pointing():
    handle = final_totals(thick())[-1]["handle"]
    for question in {"op": "totals", "plan": thick()}, {"op": "trace", "handle": handle}:
        expect_faster(MAX_POINTING_TIME, lambda: max(pointing_times_during(thin(), **question)))


def the_most_rooms_in_the_thickest_walls():
    """These have twice as many faces as a floor may have pieces."""
    client = Client()
    site = {"plan": "thick site", "floor": "0"}
    client.ask("set_floor", **site, height=50_000, wall_thickness=2000)
    for size in 224, 4999:
        assert client.refusal("draw", **site, put=grid(size, 4000, -10_000_000)) == "over_limit"
    client.ask("draw", **site, put=grid(223, 89_686, -10_000_000))
    total = client.ask("totals", plan="thick site")[-1]
    assert total["floor_area"] == Fraction(223 * 87_686, 1000) ** 2
    assert total["baseboard"] == 223 * 223 * 4 * Fraction(87_686, 1000)
    client.ask("remove_plan", plan="thick site")


def too_many_pieces_outrank_walls_that_overlap():
    """Walls of 2 m overlap on a grid of 1 m, and one of 224 by 224 rooms has too many pieces."""
    client = Client()
    cells = {"plan": "cells", "floor": "0"}
    client.ask("set_floor", **cells, height=2500, wall_thickness=2000)
    assert client.refusal("draw", **cells, put=grid(224, 1000)) == "over_limit"
    assert client.refusal("draw", **cells, put=grid(223, 1000)) == "bad_drawing"
    client.ask("set_floor", **cells, height=2500, wall_thickness=999)
    assert client.refusal("draw", **cells, put=grid(224, 1000)) == "over_limit"
    client.ask("draw", **cells, put=grid(223, 1000))
    client.ask("remove_plan", plan="cells")


def bodies_cross_where_no_lines_meet():
    """Walls that are 1 mm long and 2 m thick make a mesh of 1 mm rooms, which only memory limits."""
    def mesh(size, x):
        starts = range(-1000, 2 * size - 1000, 2)
        return ([wall(f"x{x},{at}", [x + at, 0], [x + at + 1, 0]) for at in starts]
                + [wall(f"y{x},{at}", [x, at], [x, at + 1]) for at in starts])

    client = Client()
    sieve = {"plan": "sieve", "floor": "0"}
    client.ask("set_floor", **sieve, height=2500, wall_thickness=2000)
    client.ask("draw", **sieve, put=mesh(101, 0))
    assert not client.try_edit("draw", **sieve, put=sum((mesh(1000, 5000 * i) for i in range(5)), []))
    assert sum(line.get("reason") == "sliver" for line in client.ask("totals", plan="sieve")) == 100 * 100
    client.ask("set_floor", **sieve, height=2500, wall_thickness=2000, min_passage=0)
    assert client.ask("totals", plan="sieve")[-1]["floor_area"] == Fraction(100 * 100, 10**6)
    client.ask("remove_plan", plan="sieve")


if __name__ == "__main__":
    with running_server():
        run([thick_walls_keep_edits_quick, doorways_keep_edits_quick, the_most_doorways_that_cross,
             thick_walls_do_not_hold_up_pointing, the_most_rooms_in_the_thickest_walls,
             too_many_pieces_outrank_walls_that_overlap, bodies_cross_where_no_lines_meet])
