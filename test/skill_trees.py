#!/usr/bin/env python3
"""Has the built program fix games of 300 items with large skill trees, and audits the verdicts."""
import random
import re
import sys
import time

sys.dont_write_bytecode = True
from audit import audit, replay
from program import output_of
from worlds import World, open_world, overpriced, with_numbers


def shop(goods, percent):
    """Goods of many prices, which sell for this percentage of what they cost."""
    rng, world = random.Random(0), World()
    for n in range(goods):
        item, cost = f"good {n}", rng.randint(20, 3000)
        world.items.append(item)
        world.actions[f"buy {item}"] = ("goods", {"gold": cost}, {item: 1})
        world.actions[f"sell {item}"] = ("goods", {item: 1}, {"gold": cost * percent // 100})
    return world


def workshop():
    """Recipes and vendors, with 110 overpriced sales and no perks."""
    world = overpriced(open_world(0, 300), 110)
    world.perks, world.groups = {}, []
    return world


def with_forks(world, count, small):
    """Adds choices between a sale bonus of 3% and two perks that have the small effect."""
    for n in range(count):
        world.perks |= {f"A{n}": [("sell", None, "yields", 3)], f"B{n}": [small], f"C{n}": [small]}
        world.groups += [[f"A{n}", f"B{n}"], [f"A{n}", f"C{n}"]]
    return world


def with_pairs(world, count, discount, bonus):
    """Adds choices between 1% off purchases and 1% on sales, and then one such choice that's larger."""
    for n, (less, more) in enumerate([(1, 1)] * count + [(discount, bonus)]):
        world.perks |= {f"Buyer{n}": [("buy", None, "costs", -less)], f"Seller{n}": [("sell", None, "yields", more)]}
        world.groups.append([f"Buyer{n}", f"Seller{n}"])
    return world


def with_ranks(world, name, count, *effects):
    world.perks |= {f"{name}{n}": list(effects) for n in range(count)}
    return world


def run(title, world, most_cases):
    began = time.monotonic()
    heading, rows, verdict = output_of(world.text(), ["--fix"], 0).split("\n\n", 2)
    seconds = time.monotonic() - began
    assert heading == "Fix found."
    numbers = {(name, "yields", "gold"): int(now) for name, now in re.findall(r": (.*) yields (\d+) gold, was", rows)}
    mended = with_numbers(world, numbers)
    cases = audit(mended, verdict)
    assert cases <= most_cases, (title, cases)

    # One more gold for the last sale that was lowered leaves a loop.
    place, number = numbers.popitem()
    less = with_numbers(mended, {(name, "yields", "gold"): 0 for name, _, _ in numbers} | {place: number + 1})
    replay(less, output_of(less.text(), [], 1))
    print(f"{title}: {len(numbers) + 1} changes, {cases} cases, {seconds:.2f} s", flush=True)


if __name__ == "__main__":
    run("forks", with_forks(shop(300, 90), 40, ("sell", None, "yields", 1)), 1)
    run("forks whose two are better", with_forks(workshop(), 16, ("sell", None, "yields", 2)), 1)
    run("forks across a trade", with_forks(shop(300, 90), 12, ("buy", None, "costs", -1)), 25)
    run("ranks", with_ranks(workshop(), "L", 28, ("craft", None, "yields", 6), ("craft", None, "costs", 5)), 29)
    dear = with_ranks(shop(300, 120), "L", 28, ("sell", None, "yields", 5), ("buy", None, "costs", 4))
    run("ranks with a catch elsewhere", dear, 29)
    pairs = with_pairs(shop(300, 33), 20, 40, 70)
    assert audit(pairs, output_of(pairs.text(), [], 0)) == 2
    run("pairs", with_pairs(shop(300, 90), 20, 40, 70), 10)
    run("pairs among recipes", with_pairs(workshop(), 11, 25, 35), 24)
