"""Items, and the largest floors that several scripts draw."""


def wall(name, start, end, **more):
    return {"type": "wall", "id": name, "from": start, "to": end, **more}


def door(name, wall_id, offset, width=900):
    return {"type": "door", "id": name, "wall": wall_id, "offset": offset, "width": width, "height": 2000}


def label(name, at, **more):
    return {"type": "label", "id": name, "at": at, **more}


def grid(size, step, origin=0):
    """Returns the long walls of size by size rooms."""
    low, high = origin, origin + size * step
    lines = range(low, high + 1, step)
    return [wall(f"x{x}", [x, low], [x, high]) for x in lines] + [wall(f"y{y}", [low, y], [high, y]) for y in lines]


def tower_floor(inset=1, door_offset=100):
    """It has 70 by 70 labeled rooms of 3 m by 3 m, and 9,940 walls that each have a door."""
    items = [label(f"{a},{b}", [3000 * a + inset, 3000 * b + inset]) for a in range(70) for b in range(70)]
    for a in range(71):
        for b in range(70):
            items += [wall(f"x{a},{b}", [3000 * a, 3000 * b], [3000 * a, 3000 * b + 3000]),
                      wall(f"y{a},{b}", [3000 * b, 3000 * a], [3000 * b + 3000, 3000 * a]),
                      door(f"dx{a},{b}", f"x{a},{b}", door_offset), door(f"dy{a},{b}", f"y{a},{b}", door_offset)]
    return items


def slow_floor():
    """Each edit of it takes seconds, since every label has to look past all of its walls."""
    return ([wall(f"x{i}", [100 * i, 0], [100 * i, 1000]) for i in range(4700)]
            + [wall(f"y{i}", [0, 100 * i], [469_900, 100 * i]) for i in range(11)]
            + [label(str(i), [600_000 + i, 5000]) for i in range(25_000)])
