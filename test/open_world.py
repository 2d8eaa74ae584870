#!/usr/bin/env python3
"""Runs the built program on games of a real size, and audits what it prints."""
import random
import resource
import sys
import time

sys.dont_write_bytecode = True
from audit import audit, replay
from program import output_of
from worlds import World, open_world


def with_dilemmas(world, count):
    """Adds pairs of rival perks that would make a loop together. Each pair doubles the cases."""
    for n in range(count):
        item, tag = f"relic {n}", f"relic{n}"
        world.items.append(item)
        world.actions[f"buy {item}"] = (tag, {"gold": 100}, {item: 1})
        world.actions[f"sell {item}"] = (tag, {item: 1}, {"gold": 80})
        world.perks[f"Buyer {n}"] = [("buy", tag, "costs", -15)]
        world.perks[f"Seller {n}"] = [("sell", tag, "yields", 15)]
        world.groups.append([f"Buyer {n}", f"Seller {n}"])
    return world


def with_bonus(world, verb, percent):
    world.perks["Prodigy"] = [(verb, f"school{n}", "yields", percent) for n in range(8)]
    return world


def with_catches(world, count, bonus, penalty):
    """Replaces the perks with ones that each raise what every recipe yields, and what it costs."""
    effects = [("craft", None, "yields", bonus), ("craft", None, "costs", penalty)]
    world.perks, world.groups = {f"Lavish {n}": effects for n in range(count)}, []
    return world


def tangle(seed, item_count, recipe_count, percent):
    """Anything is made from anything, and returns up to this percentage of what it cost."""
    rng, world = random.Random(seed), World()
    world.items += [f"item {n}" for n in range(item_count)]
    worth = {item: rng.randint(5, 60) for item in world.items}
    for n in range(recipe_count):
        *parts, product = rng.sample(world.items, rng.randint(2, 4))
        costs = {part: rng.randint(3, 20) for part in parts}
        count = sum(worth[part] * used for part, used in costs.items()) * percent // 100 // worth[product]
        world.actions[f"craft {n}"] = ("any", costs, {product: count})
    return world


def run(title, world, exit_code, timeout=120):
    began = time.monotonic()
    report = output_of(world.text(), [], exit_code, timeout)
    seconds = time.monotonic() - began
    outcome = replay(world, report) if exit_code else f"{audit(world, report)} cases"
    print(f"{title}: {len(world.items)} items, {len(world.actions)} actions: {outcome}, {seconds:.2f} s", flush=True)


def cpu_seconds(world):
    before = resource.getrusage(resource.RUSAGE_CHILDREN)
    output_of(world.text(), [], 0, timeout=120)
    after = resource.getrusage(resource.RUSAGE_CHILDREN)
    return after.ru_utime + after.ru_stime - before.ru_utime - before.ru_stime


def expect_cheap_cases(seed, item_count):
    """A case that differs from another in a few items costs much less than judging the game again."""
    whole = cpu_seconds(open_world(seed, item_count))
    each = cpu_seconds(with_dilemmas(open_world(seed, item_count), 6)) / 2**6
    assert each < whole / 2, f"a case takes {each:.3f} s, and the whole game {whole:.3f} s"


if __name__ == "__main__":
    for seed in range(3):
        expect_cheap_cases(seed, 400 + 200 * seed)
        run("balanced", open_world(seed, 400), 0)
        run("one perk too many", with_bonus(open_world(seed, 400), "craft", 35), 1)
    run("just short of a loop", with_bonus(open_world(0, 400), "sell", 5), 0)
    run("just a loop", with_bonus(open_world(0, 400), "sell", 6), 1)
    run("dilemmas", with_dilemmas(open_world(0, 400), 4), 0)
    run("eight dilemmas", with_dilemmas(open_world(0, 400), 8), 0, timeout=15)
    run("bad bargains", with_catches(open_world(0, 300), 40, 5, 10), 0)
    run("fair bargains", with_catches(open_world(0, 300), 40, 6, 5), 0)
    run("good bargains", with_catches(open_world(0, 300), 40, 10, 5), 1)
    run("balanced tangle", tangle(0, 80, 240, 100), 0)
    run("leaky tangle", tangle(0, 80, 240, 104), 1)
