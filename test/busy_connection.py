#!/usr/bin/env python3
"""Checks that a connection's streamed answers and its other requests don't hold each other up."""
import json
import time
from itertools import count

from run import Client, door, expect_faster, run, running_server, tower_floor

MAX_STREAMING_TIME = 2  # for 49,012 lines
STREAMED = b'{"id":0,'


def request(number, op, **members):
    return json.dumps({"id": number, "op": op, **members}).encode() + b"\n"


def build_a_tower():
    client = Client()
    items = [item | {"offset": 500} if item["type"] == "door" else item for item in tower_floor(inset=151)]
    for floor in range(10):
        client.ask("set_floor", plan="tower", floor=str(floor), height=2500, wall_thickness=300, through_doorways=True)
        client.ask("draw", plan="tower", floor=str(floor), put=items)


def drag(number):
    return request(number, "draw", plan="tower", floor="0", put=[door("dx0,0", "x0,0", 500 + number % 1000)])


def streamed_lines(question, next_request=None, under_way=0):
    """Returns the question's answer, and how long it took while some other requests were kept under way.

    It gives up once that's too long, and leaves the server with nothing to do.
    """
    client, lines, numbers = Client(), [], count(1)
    began = time.monotonic()
    client.socket.sendall(question + b"".join(next_request(next(numbers)) for _ in range(under_way)))
    for line in client.lines:
        if line.startswith(STREAMED):
            lines.append(line)
            if b'"type":"done"' in line:
                break
        elif time.monotonic() - began < MAX_STREAMING_TIME:
            client.socket.sendall(next_request(next(numbers)))
        else:
            under_way -= 1
    took = time.monotonic() - began
    for _ in range(under_way):
        client.read()
    return lines, took


def expect_to_keep_moving(question, next_request, under_way):
    def measure():
        alone, _ = streamed_lines(question)
        lines, took = streamed_lines(question, next_request, under_way)
        assert lines == alone
        return took

    expect_faster(MAX_STREAMING_TIME, measure)


def totals_keep_moving_during_a_drag():
    totals = request(0, "totals", plan="tower")
    assert len(streamed_lines(totals)[0]) == 49_012
    for under_way in 2, 1:
        expect_to_keep_moving(totals, drag, under_way)


def a_short_trace_overtakes_the_edits_behind_it():
    client = Client()
    room = client.ask("room", plan="tower", floor="0", at=[1000, 1000])[0]
    client.socket.sendall(request(0, "trace", handle=room["handle"]) + b"".join(map(drag, range(1, 61))))
    ended = [line for line in (client.read() for _ in range(7 + 60)) if line["type"] == "done"]
    assert [line["id"] for line in ended].index(0) < 5, ended
    edits = [(line["id"], line["revision"]) for line in ended if line["id"] != 0]
    assert edits == [(number, room["revision"] + number) for number in range(1, 61)], edits


if __name__ == "__main__":
    with running_server():
        run([build_a_tower, a_short_trace_overtakes_the_edits_behind_it, totals_keep_moving_during_a_drag])
