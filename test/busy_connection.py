#!/usr/bin/env python3
"""Checks that a connection's streamed answers and its other requests don't hold each other up."""
import json
import socket
import time
from itertools import count
from statistics import median

from support.drawings import door, grid, slow_floor, tower_floor
from support.plans import draw_plan, many_rates
from support.server import Client, once_per_server, request, run, running_server
from support.timing import expect_faster

MAX_STREAMING_TIME = 2  # for 49,012 lines
STREAMED = b'{"id":0,'


@once_per_server
def thick_tower():
    items = tower_floor(inset=151, door_offset=500)
    return draw_plan("tower", items, floors=10, wall_thickness=300, through_doorways=True)


@once_per_server
def small():
    return draw_plan("small", grid(1, 1000))


@once_per_server
def medium():
    return draw_plan("medium", grid(30, 1000))


def drag(number):
    return request(number, "draw", plan=thick_tower(), floor="0", put=[door("dx0,0", "x0,0", 500 + number % 1000)])


def streamed_lines(question, next_request=None, under_way=0):
    """Returns the question's answer, and how long it took while some other requests were kept under way.

    It gives up once that's too long, and leaves the server with nothing to do.
    """
    client, lines, numbers = Client(), [], count(1)
    began = time.monotonic()
    client.socket.sendall(question + b"".join(next_request(next(numbers)) for _ in range(under_way)))
    for line in client.lines:
        if line.startswith(STREAMED):
            lines.append(line)
            if b'"type":"done"' in line:
                break
        elif time.monotonic() - began < MAX_STREAMING_TIME:
            client.socket.sendall(next_request(next(numbers)))
        else:
            under_way -= 1
    took = time.monotonic() - began
    for _ in range(under_way):
        client.read()
    return lines, took


def expect_to_keep_moving(question, next_request, under_way):
    def measure():
        alone, _ = streamed_lines(question)
        lines, took = streamed_lines(question, next_request, under_way)
        assert lines == alone
        return took

    expect_faster(MAX_STREAMING_TIME, measure)


def totals_keep_moving_during_a_drag():
    totals = request(0, "totals", plan=thick_tower())
    assert len(streamed_lines(totals)[0]) == 49_012
    for under_way in 2, 1:
        expect_to_keep_moving(totals, drag, under_way)


def a_short_trace_overtakes_the_edits_behind_it():
    client = Client()
    room = client.ask("room", plan=thick_tower(), floor="0", at=[1000, 1000])[0]
    client.socket.sendall(request(0, "trace", handle=room["handle"]) + b"".join(map(drag, range(1, 61))))
    ended = [line for line in (client.read() for _ in range(7 + 60)) if line["type"] == "done"]
    assert [line["id"] for line in ended].index(0) < 5, ended
    edits = [(line["id"], line["revision"]) for line in ended if line["id"] != 0]
    assert edits == [(number, room["revision"] + number) for number in range(1, 61)], edits


def edit_of(plan):
    return lambda number: request(number, "draw", plan=plan, floor="0")


def every_stream_keeps_moving_whatever_else_is_asked():
    """Tries floods of quick requests, and long lines, each of which keeps a connection busy."""
    totals = request(0, "totals", plan=thick_tower())
    floor = next(line for line in streamed_lines(totals)[0] if b'"type":"floor"' in line)
    slow = draw_plan("slow", slow_floor())
    long_line = request(1, "draw", plan=thick_tower(), floor="none", put=tower_floor())
    others = [(drag, 3), (edit_of(medium()), 100), (edit_of(small()), 200), (lambda _: long_line, 2),
              (lambda number: request(number, "set_recipes", plan=thick_tower(), materials=[], recipes=[]), 200),
              (lambda number: request(number, "room", plan=slow, floor="0", at=[600_000, 5000]), 200)]
    for question in totals, request(0, "trace", handle=json.loads(floor)["handle"]):
        for next_request, under_way in others:
            expect_to_keep_moving(question, next_request, under_way)


def no_stream_waits_for_a_slow_request():
    """The first client's edit is slow, and the others' requests have to wait their turns behind it."""
    plan = draw_plan("slow, and then removed", slow_floor())
    asked = [edit_of(plan)(1), request(1, "set_floor", plan=plan, floor="1", height=2500),
             request(1, "remove_plan", plan=plan)]
    clients = [Client() for _ in asked]
    for client, slow in zip(clients, asked):
        client.socket.sendall(request(0, "totals", plan=medium()) + slow)
        assert [client.read()["id"] for _ in range(903)] == [0] * 903
    assert [client.read()["type"] for client in clients] == ["done"] * 3


def a_connection_with_the_most_streams_still_points_edits_and_cancels():
    client, floor = Client(), {"plan": draw_plan("crowded", grid(40, 1000)), "floor": "0"}
    asked = [request(number, "totals", plan="crowded") for number in range(1, 258)]
    asked += [request(258, "room", **floor, at=[500, 500]), request(259, "draw", **floor, remove=["x0"]),
              request(260, "cancel", request=1), request(261, "totals", plan="crowded")]
    client.socket.sendall(b"".join(asked))
    client.socket.shutdown(socket.SHUT_WR)
    ended = [json.loads(line) for line in client.lines if b'"type":"done"' in line or b'"type":"error"' in line]
    assert sorted(line["id"] for line in ended) == list(range(1, 262))
    last = {line["id"]: line for line in ended}
    assert (last[1]["code"], last[257]["code"], last[259]["revision"]) == ("canceled", "busy", 3)
    assert [last[number]["floor_area"] for number in [*range(2, 257), 258, 261]] == [1600] * 255 + [1, 1560]


def edits_take_at_most_twice_as_long_meanwhile():
    """Times bursts of edits, with and without totals under way whose every line is parsed."""
    def time_bursts(next_request, size, totals):
        client, times = Client(), []
        burst = b"".join(map(next_request, range(1, size + 1)))
        for ahead in [request(0, "totals", plan=thick_tower()) * totals] + [b""] * 8:
            began, left = time.monotonic(), size
            client.socket.sendall(ahead + burst)
            while left:
                left -= json.loads(client.lines.readline())["id"] != 0
            times.append(time.monotonic() - began)
        client.socket.shutdown(socket.SHUT_RDWR)
        return median(times)

    for edits in (drag, 1), (edit_of(medium()), 50), (edit_of(small()), 1000):
        expect_faster(2, lambda: time_bursts(*edits, totals=20) / time_bursts(*edits, totals=0))


def pointing_does_not_wait_for_its_own_long_sums():
    rates, tower = many_rates(floors=10), thick_tower()

    def measure():
        client, waits, is_done = Client(), [], False
        totals = client.send("totals", plan=rates)
        while not is_done:
            began, question = time.monotonic(), client.send("room", plan=tower, floor="0", at=[1000, 1000])
            while (line := client.read())["id"] != question:
                is_done = line["id"] == totals and line["type"] == "done"
            waits.append(time.monotonic() - began)
        return sorted(waits)[-5]  # There are 11 sums, so this allows for a few hiccups.

    one_sum = streamed_lines(request(0, "totals", plan=rates))[1] / 11
    expect_faster(one_sum / 2, measure)


if __name__ == "__main__":
    with running_server():
        run([a_short_trace_overtakes_the_edits_behind_it, totals_keep_moving_during_a_drag,
             every_stream_keeps_moving_whatever_else_is_asked, edits_take_at_most_twice_as_long_meanwhile,
             no_stream_waits_for_a_slow_request, a_connection_with_the_most_streams_still_points_edits_and_cancels,
             pointing_does_not_wait_for_its_own_long_sums])
