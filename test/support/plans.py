"""Draws plans on the server."""
from fractions import Fraction

from .drawings import wall
from .server import Client, once_per_server

PERS = [[Fraction(10**12 - 20 * r - u, 10**6) for u in range(20)] for r in range(200)]  # by recipe and use


def draw_plan(plan, items, floors=1, **settings):
    """Draws the same items on floors "0", "1" and so on, which are 2,500 high. Returns the plan's name."""
    client = Client()
    for floor in range(floors):
        client.ask("set_floor", plan=plan, floor=str(floor), height=2500, **settings)
        client.ask("draw", plan=plan, floor=str(floor), put=items)
    return plan


@once_per_server
def many_rates(floors):
    """One material has 4,000 different rates, whose exact sum has tens of thousands of digits."""
    recipes = [{"id": str(r), "uses": [{"material": "0", "amount": 10**6, "per": float(per), "of": "framing_length"}
                                       for per in PERS[r]]} for r in range(200)]
    materials = [{"id": str(m), "unit": "kg", "pack": 0.000001} for m in range(1000)]
    Client().ask("set_recipes", plan="rates", materials=materials, recipes=recipes)
    return draw_plan("rates", [wall(str(r), [-10**7, r], [10**7, r], recipe=str(r)) for r in range(200)], floors)


@once_per_server
def final_totals(plan):
    """Returns the totals of a plan that no check will change again."""
    return Client().ask("totals", plan=plan)
