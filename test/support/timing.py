"""Times the server, on a machine that may be busy with other work."""
import socket
import time
from concurrent.futures import ThreadPoolExecutor
from contextlib import suppress

from .server import Client

OTHER_CLIENTS = 20
MAX_POINTING_TIME = OTHER_CLIENTS * 0.008  # Each of them may have a few turns of 1 ms first.


def expect_faster(limit, measure):
    """A busy machine can hold up any one try, so this goes by the best of three."""
    times = []
    while (took := measure()) >= limit:
        times.append(round(took, 3))
        assert len(times) < 3, f"it took {times} s, and may take {limit:.3f} s"


def time_edit(client, plan, item):
    began = time.monotonic()
    client.ask("draw", plan=plan, floor="0", put=[item])
    return time.monotonic() - began


def point_at_tower(client, tower):
    """`tower` is a plan whose first floor is a tower_floor of thin walls, so the room has 9 m2."""
    return client.send("room", plan=tower, floor="0", at=[100_000, 100_000])


def discard_input(connection):
    with connection, suppress(ConnectionResetError):
        while connection.recv(1 << 20):
            pass


def pointing_times_during(tower, op, **members):
    """Times a few new clients, which each point at a room, just after others have asked this."""
    others, times = [Client() for _ in range(OTHER_CLIENTS)], []
    with ThreadPoolExecutor(len(others)) as pool:
        for other in others:
            for _ in range(20):
                other.send(op, **members)
            pool.submit(discard_input, other.socket)
        for _ in range(9):
            time.sleep(0.025)
            began = time.monotonic()
            point_at_tower(client := Client(), tower)
            assert client.read()["floor_area"] == 9
            times.append(time.monotonic() - began)
        for other in others:
            other.socket.shutdown(socket.SHUT_RDWR)
    return times
