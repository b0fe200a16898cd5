#!/usr/bin/env python3
"""Checks the built server on real sockets, at the largest sizes that it allows.

The test runner sets PROGRAM and PORT. Set FLOORS=200 for the tallest tower, which is slower.
To run just some checks, give their names.
"""
import json
import os
import socket
import time
from concurrent.futures import ThreadPoolExecutor
from fractions import Fraction
from math import ceil
from statistics import median

from support.drawings import door, grid, label, tower_floor, wall
from support.plans import PERS, draw_plan, final_totals, many_rates
from support.server import Client, once_per_server, parse_exactly, request, run, running_server
from support.timing import MAX_POINTING_TIME, expect_faster, point_at_tower, pointing_times_during, time_edit

FLOORS = int(os.environ.get("FLOORS", 10))
MAX_LINE = 4 << 20


@once_per_server
def tower():
    paint = {"material": "paint", "amount": 2, "per": 11, "of": "finish_area"}
    Client().ask("set_recipes", plan="tower", materials=[{"id": "paint", "unit": "L", "pack": 5}],
                 recipes=[{"id": "painted", "uses": [paint]}])
    return draw_plan("tower", tower_floor(), FLOORS, room_recipe="painted")


def check_tower_total(line):
    finish_area = 4900 * FLOORS * 4 * (Fraction("7.5") - Fraction("1.8"))
    assert line["finish_area"] == finish_area and line["framing_length"] == 9940 * 3 * FLOORS, line
    assert line["materials"][0]["packs"] == ceil(finish_area * 2 / 11 / 5), line


def ruined_walls():
    return [wall(f"w{i}", [i, 2 * i], [i, 2 * i + 1]) for i in range(10_000)]


@once_per_server
def ruin():
    """No wall touches another, and each label has to look past all of them."""
    return draw_plan("ruin", ruined_walls() + [label(f"l{i}", [20_000 + i, -1]) for i in range(20_000)])


@once_per_server
def arcade():
    walls = [wall(f"y{y}", [0, y], [10_000, y]) for y in range(20)]
    walls += [wall(f"x{x}", [x, 0], [x, 19]) for x in range(0, 10_001, 4)]
    doors = [door(f"d{y},{i}", f"y{y}", 10 * i, 9) for y in range(20) for i in range(1000)]
    return draw_plan("arcade", walls + doors, min_passage=0)


def many_clients_edit_one_plan():
    clients = [Client() for _ in range(100)]
    for number, client in enumerate(clients):
        client.send("set_floor", plan="shared", floor=str(number), height=2500)
    assert sorted(client.read()["revision"] for client in clients) == list(range(1, 101))


def pointing_overtakes_totals():
    """However slowly they're read, few lines of the totals come between a question and its answer."""
    client = Client()
    client.socket.setsockopt(socket.SOL_SOCKET, socket.SO_RCVBUF, 64 << 10)
    totals = client.send("totals", plan=tower())
    time.sleep(0.3)
    for _ in range(10):
        question, lines_ahead = point_at_tower(client, tower()), 0
        while (line := client.read())["id"] != question:
            lines_ahead += 1
        assert line["floor_area"] == 9 and lines_ahead < 2000, (line, lines_ahead)
    last = client.read_answer()[-1]
    assert last["id"] == totals
    check_tower_total(last)


def a_client_may_send_everything_before_it_reads():
    client = Client()
    totals = client.send("totals", plan=tower())
    for _ in range(50_000):
        point_at_tower(client, tower())
    client.send("draw", plan=tower(), floor="0", put=[label("x" * 100, [-1, -1])] * 20_000)
    client.socket.shutdown(socket.SHUT_WR)
    last_lines = {line["id"]: line for line in (json.loads(text, parse_float=parse_exactly) for text in client.lines)}
    assert len(last_lines) == 50_002
    check_tower_total(last_lines[totals])


def the_most_rooms_over_the_widest_site():
    client = Client()
    site = {"plan": "site", "floor": "0"}
    client.ask("set_floor", **site, height=50_000)
    assert client.refusal("draw", **site, put=grid(4999, 4000, -10_000_000)) == "over_limit"
    client.ask("draw", **site, put=grid(223, 89_686, -10_000_000))
    total = client.ask("totals", plan="site")[-1]
    assert total["floor_area"] == Fraction(223 * 89_686, 1000) ** 2
    lines = client.ask("trace", handle=total["handle"])
    assert sum(line["finish_area"] for line in lines if line["type"] == "side") == total["finish_area"]


def the_most_problems():
    client, only_walls = Client(), draw_plan("only walls", ruined_walls())
    assert client.refusal("draw", plan=only_walls, floor="0", put=[wall("more", [-1, 0], [-2, 0])]) == "over_limit"
    assert client.refusal("draw", plan=ruin(), floor="0", put=[label("more", [-1, -1])]) == "over_limit"
    assert sum(line["type"] == "unclosed" for line in final_totals(ruin())) == 40_000


def the_most_openings():
    assert Client().refusal("draw", plan=arcade(), floor="0", put=[door("more", "y0", 9, 1)]) == "over_limit"
    assert final_totals(arcade())[-1]["baseboard"] == 38 * 1 + Fraction(2 * 2500 * 19, 1000)


def the_most_recipes():
    exact = sum(FLOORS * 20_000 * 10**6 / per for row in PERS for per in row)
    assert final_totals(many_rates(FLOORS))[-1]["materials"][0]["packs"] == ceil(exact * 10**6)


def a_new_client_does_not_wait_for_totals():
    expect_faster(MAX_POINTING_TIME, lambda: max(pointing_times_during(tower(), "totals", plan=tower())))


def pointing_does_not_wait_for_even_one_long_sum():
    rates = many_rates(FLOORS)
    began = time.monotonic()
    Client().ask("totals", plan=rates)
    one_sum = (time.monotonic() - began) / (FLOORS + 1)
    expect_faster(one_sum / 2, lambda: median(pointing_times_during(tower(), "totals", plan=rates)))


def no_streamed_answer_holds_up_pointing():
    """Tries each kind of answer about the plans with the most floors, problems, openings and rates."""
    for plan, material in (tower(), "paint"), (ruin(), None), (arcade(), None), (many_rates(FLOORS), "999"):
        handle = final_totals(plan)[-1]["handle"]
        questions = [{"op": "trace", "handle": handle, "material": each} for each in {None, material}]
        for question in [{"op": "totals", "plan": plan}, *questions]:
            expect_faster(MAX_POINTING_TIME, lambda: max(pointing_times_during(tower(), **question)))


def finding_gaps_keeps_edits_quick():
    """Compares each floor of 10,000 walls with the same floor left open, which can have no gaps."""
    client = Client()
    hall = {"plan": "hall", "floor": "0"}
    last_wall, *outline = grid(1, 20_000_000, -10_000_000)

    scattered = [(i % 100 * 5000, i // 100 * 5000, 1000) for i in range(9996)]
    crowded = [(i % 100 * 2, i // 100, 1) for i in range(9996)]
    in_a_row = [(2001 * i - 9_997_000, i % 2000, 1) for i in range(9990)]
    lanes = [(3000 * i - 9_000_000, 0, 1) for i in range(5000)]
    lanes += [(3000 * i - 9_000_000, (2000 + i // 2) * (-1) ** i, 18_000_000 - 3000 * i) for i in range(4996)]
    for runs, gaps in (scattered, 0), (crowded, 19_992), (in_a_row, 0), (lanes, 9990):
        walls = [wall(str(i), [x, y], [x + length, y]) for i, (x, y, length) in enumerate(runs)]
        client.ask("set_floor", **hall, height=2500, min_passage=2000)
        client.ask("draw", **hall, put=outline + walls)
        expect_faster(10 * time_edit(client, "hall", walls[0]), lambda: time_edit(client, "hall", last_wall))
        lines = client.ask("totals", plan="hall")
        assert sum(line.get("reason") == "gap" for line in lines) == gaps
        assert lines[-1]["complete"] == (gaps == 0)
        client.ask("remove_plan", plan="hall")


def the_longest_line():
    client = Client()
    line = request(1, "cancel", request=0).rstrip()
    client.socket.sendall(line.ljust(MAX_LINE) + b"\n" + line.ljust(MAX_LINE + 1) + b"\n")
    assert client.read() == {"id": 1, "type": "done"}
    assert client.read()["code"] == "over_limit" and client.lines.read() == b""


def nothing_is_dropped_in_silence_however_the_input_ends():
    unended = request(2, "remove_plan", plan=tower()).rstrip()
    for ending, codes in [(b"", []), (b"\n", ["bad_request"]), (b"\xff\n" * 100_000, ["bad_request"]),
                          (unended, ["bad_request"]), (unended[:9], ["bad_request"]),
                          (unended.ljust(MAX_LINE + 1) + b"\n", ["over_limit"])]:
        client = Client()
        client.send("totals", plan=tower())
        client.socket.sendall(ending)
        client.socket.shutdown(socket.SHUT_WR)
        total = next(line for line in client.lines if b'"type":"done"' in line)
        check_tower_total(json.loads(total, parse_float=parse_exactly))
        assert [json.loads(line)["code"] for line in client.lines] == codes, ending[:50]


def the_most_plans():
    client = Client()
    for plan in range(10_000):
        client.ask("set_floor", plan=str(plan), floor="0", height=2500)
    assert client.refusal("set_floor", plan="more", floor="0", height=2500) == "over_limit"
    assert client.refusal("set_recipes", plan="more", materials=[], recipes=[]) == "over_limit"
    client.ask("draw", plan="0", floor="0", put=grid(1, 1000))
    for plan in range(10_000):
        client.ask("remove_plan", plan=str(plan))


def an_edit_that_does_not_fit_is_refused():
    client = Client()
    for floor in range(200):
        client.ask("set_floor", plan="full", floor=str(floor), height=2500)
    drawn = (client.try_edit("draw", plan="full", floor=str(floor), put=grid(223, 1000)) for floor in range(200))
    assert next(drawn) and not all(drawn)
    client.ask("remove_plan", plan="full")


def removing_a_plan_frees_its_kept_revisions():
    client, floor, items = Client(), {"plan": "kept", "floor": "0"}, grid(223, 1000)

    def send_and_keep():
        client.ask("room", **floor, at=[1, 1])
        return client.try_edit("draw", **floor, clear=True, put=items)

    for _ in range(2):
        client.ask("set_floor", **floor, height=2500)
        assert send_and_keep() and not all(send_and_keep() for _ in range(32))
        client.ask("remove_plan", plan="kept")


def fill_memory(client, name, items):
    """Draws the items in one plan after another until that's refused, and returns the plans."""
    plans = []
    while client.try_edit("set_floor", plan=(plan := f"{name}/{len(plans)}"), floor="0", height=2500):
        plans.append(plan)
        is_drawn = client.try_edit("draw", plan=plan, floor="0", put=items)
        assert client.ask("room", plan=plan, floor="0", at=[1, 1])[0]["revision"] == 1 + is_drawn
        if not is_drawn:
            break
    return plans


def every_request_is_answered_however_memory_fills():
    """By small edits, by ones that take much more than their lines, by long lines, or by many at once."""
    small, large = grid(10, 1000), grid(223, 1000)
    long = [label(f"{i:090}", [i, 0]) for i in range(30_000)]
    for drawings in [small], [large], [long], [small, large] * 6:
        clients = [Client() for _ in drawings]
        with ThreadPoolExecutor(len(clients)) as pool:
            plans = sum(pool.map(fill_memory, clients, range(len(clients)), drawings), [])

        client = Client()
        plans += fill_memory(client, "the rest", small)
        for change in {"put": large}, {"put": long}, {"remove": ["x"] * 800_000}:
            assert not client.try_edit("draw", plan=plans[-1], floor="0", clear=True, **change)
        client.ask("trace", handle=client.ask("totals", plan=plans[-1])[-1]["handle"])
        client.ask("remove_floor", plan=plans[-1], floor="0")
        for plan in plans:
            client.ask("remove_plan", plan=plan)

        client.ask("set_floor", plan="after", floor="0", height=2500)
        for items in large, long, small:
            client.ask("draw", plan="after", floor="0", clear=True, put=items)


CHECKS = [
    many_clients_edit_one_plan, pointing_overtakes_totals,
    a_client_may_send_everything_before_it_reads, the_most_rooms_over_the_widest_site,
    the_most_problems, the_most_openings, the_most_recipes, finding_gaps_keeps_edits_quick, the_longest_line,
    a_new_client_does_not_wait_for_totals, pointing_does_not_wait_for_even_one_long_sum,
    no_streamed_answer_holds_up_pointing, nothing_is_dropped_in_silence_however_the_input_ends,
]
CHECKS_IN_LITTLE_MEMORY = [
    the_most_plans, an_edit_that_does_not_fit_is_refused, removing_a_plan_frees_its_kept_revisions,
    every_request_is_answered_however_memory_fills,
]


def main():
    with running_server() as server:
        run(CHECKS)

        # A client that has stopped reading doesn't keep the server from stopping.
        stalled = Client()
        stalled.send("totals", plan=tower())
        stalled.read()
        server.terminate()
        assert server.wait(20) == 0

    with running_server(STET_MEMORY="256M"):
        run(CHECKS_IN_LITTLE_MEMORY)


if __name__ == "__main__":
    main()
