#!/usr/bin/env python3
"""Runs the built program on games of a real size, and audits what it prints.

The audit shares no code with the program. It replays an exploit from the printed steps, and tries
the printed values on every legal choice of the perks that touch each action.
"""
import math
import os
import random
import re
import resource
import subprocess
import time
from collections import Counter
from fractions import Fraction


class World:
    def __init__(self):
        self.items = ["gold"]
        self.actions = {}  # name: (tag, costs, yields)
        self.perks = {}  # name: [(verb, tag or None, side, percent)]
        self.groups = []

    def text(self):
        def stacks(counts):
            return ", ".join(f"{count} {item}" for item, count in counts.items())

        lines = ["items " + ", ".join(self.items)]
        lines += ["tags " + tag for tag in sorted({tag for tag, _, _ in self.actions.values()})]
        for name, (tag, costs, yields) in self.actions.items():
            lines.append(f"{name} [{tag}]: {stacks(costs)} -> {stacks(yields)}")
        for name, effects in self.perks.items():
            written = (
                f"{verb} {f'[{tag}]' if tag else ''} {side} {percent:+}%" for verb, tag, side, percent in effects
            )
            lines.append(f"perk {name}: " + "; ".join(written))
        return "\n".join(lines + ["exclusive " + ", ".join(group) for group in self.groups]) + "\n"

    def allows(self, build):
        return all(sum(perk in build for perk in group) <= 1 for group in self.groups)

    def effects(self, name, perk):
        targets = [(name.split()[0], tag) for tag in (self.actions[name][0], None)]
        return [effect[2:] for effect in self.perks[perk] if effect[:2] in targets]

    def trade(self, name, build):
        percent = Counter(costs=100, yields=100)
        for perk in build:
            for side, change in self.effects(name, perk):
                percent[side] += change
        _, costs, yields = self.actions[name]
        return (
            {item: max(0, -(-count * percent["costs"] // 100)) for item, count in costs.items()},
            {item: max(0, count * percent["yields"] // 100) for item, count in yields.items()},
        )


def open_world(seed, item_count):
    """Raw goods, things that are crafted from them, vendors, salvage, and 40 perks. It has no loop."""
    rng, world, worth = random.Random(seed), World(), {}
    schools = [f"school{n}" for n in range(8)]
    for n in range(item_count):
        item, tag = f"item {n}", schools[n % 8]
        if n < item_count // 6:
            worth[item] = Fraction(rng.randint(2, 40))
        else:
            for variant in range(rng.randint(1, 2)):
                parts = {part: rng.randint(1, 7) for part in rng.sample(list(worth)[:n], rng.randint(1, 4))}
                count = rng.choice([1, 1, 1, 2, 3, 5])
                each = sum(worth[part] * used for part, used in parts.items()) / count
                worth[item] = min(worth.get(item, math.inf), each * Fraction(4, 5))
                world.actions[f"craft {item} #{variant}"] = (tag, parts, {item: count})
            scrap = {part: used // 2 // count for part, used in parts.items() if used >= 2 * count}
            if scrap and sum(worth[part] * got for part, got in scrap.items()) * 5 <= worth[item] * 4:
                world.actions[f"salvage {item}"] = (tag, {item: 1}, scrap)
        world.items.append(item)
        if n < item_count // 6 or rng.random() < 0.3:
            world.actions[f"buy {item}"] = (tag, {"gold": math.ceil(worth[item] * 5 / 4)}, {item: 1})
        world.actions[f"sell {item}"] = (tag, {item: 1}, {"gold": int(worth[item] * rng.randint(50, 80) / 100)})
    for tag in schools:
        world.perks[f"Master {tag}"] = [("craft", tag, "yields", 25)]
        world.perks[f"Thrifty {tag}"] = [("craft", tag, "costs", -20)]
        world.perks[f"Haggler {tag}"] = [("sell", tag, "yields", 25), ("buy", tag, "costs", 5)]
        world.perks[f"Fence {tag}"] = [("sell", tag, "yields", 15)]
        world.perks[f"Regular {tag}"] = [("buy", tag, "costs", -20)]
        world.groups += [[f"Master {tag}", f"Thrifty {tag}"], [f"Haggler {tag}", f"Fence {tag}"]]
    return world


def with_dilemmas(world, count):
    """Adds pairs of rival perks that would make a loop together. Each pair doubles the cases."""
    for n in range(count):
        item, tag = f"relic {n}", f"relic{n}"
        world.items.append(item)
        world.actions[f"buy {item}"] = (tag, {"gold": 100}, {item: 1})
        world.actions[f"sell {item}"] = (tag, {item: 1}, {"gold": 80})
        world.perks[f"Buyer {n}"] = [("buy", tag, "costs", -15)]
        world.perks[f"Seller {n}"] = [("sell", tag, "yields", 15)]
        world.groups.append([f"Buyer {n}", f"Seller {n}"])
    return world


def with_bonus(world, verb, percent):
    world.perks["Prodigy"] = [(verb, f"school{n}", "yields", percent) for n in range(8)]
    return world


def with_catches(world, count, bonus, penalty):
    """Replaces the perks with ones that each raise what every recipe yields, and what it costs."""
    effects = [("craft", None, "yields", bonus), ("craft", None, "costs", penalty)]
    world.perks, world.groups = {f"Lavish {n}": effects for n in range(count)}, []
    return world


def tangle(seed, item_count, recipe_count, percent):
    """Anything is made from anything, and returns up to this percentage of what it cost."""
    rng, world = random.Random(seed), World()
    world.items += [f"item {n}" for n in range(item_count)]
    worth = {item: rng.randint(5, 60) for item in world.items}
    for n in range(recipe_count):
        *parts, product = rng.sample(world.items, rng.randint(2, 4))
        costs = {part: rng.randint(3, 20) for part in parts}
        count = sum(worth[part] * used for part, used in costs.items()) * percent // 100 // worth[product]
        world.actions[f"craft {n}"] = ("any", costs, {product: count})
    return world


def counts_in(text):
    pairs = [] if text == "nothing" else [stack.split(" ", 1) for stack in text.split(", ")]
    return Counter({item: int(count) for count, item in pairs})


def replay(world, report):
    perks = re.search(r"^Perks: (.*)", report, re.M)[1]
    build = [] if perks == "none" else perks.split(", ")
    assert world.allows(build), build
    start = counts_in(re.search(r"^Start with: (.*)", report, re.M)[1])
    held = start.copy()
    steps = re.findall(r"^\d+\. (.*), (?:once|(\d+) times)\n.*\n   you have:  (.*)", report, re.M)
    for name, times, printed in steps:
        times = int(times or 1)
        costs, yields = world.trade(name, build)
        for item in {**costs, **yields}:
            change = yields.get(item, 0) - costs.get(item, 0)
            assert min(held[item], held[item] + (times - 1) * change) >= costs.get(item, 0), (name, item)
            held[item] += times * change
        assert +held == counts_in(printed), name
    assert not start - held and held - start
    assert held - start == counts_in(re.search(r"^Each round gains (.*), and uses", report, re.M)[1])
    return f"{len(steps)} steps, {sum(int(times or 1) for _, times, _ in steps):.3g} actions, {len(build)} perks"


def covers_all(cases):
    """Whether each choice of perks meets the conditions of one of the cases."""
    if not cases or {} in cases:
        return bool(cases)
    perk = next(iter(cases[0]))
    return all(
        covers_all([{p: v for p, v in case.items() if p != perk} for case in cases if case.get(perk, has) == has])
        for has in (True, False)
    )


def kinds_of(world, perks):
    """Groups the perks that could stand in for each other: they do the same, and have no rivals."""
    kinds = {}
    for perk in perks:
        has_rivals = any(perk in group for group in world.groups)
        kinds.setdefault(perk if has_rivals else tuple(world.perks[perk]), []).append(perk)
    return kinds.values()


def audit(world, report):
    touching = {name: [perk for perk in world.perks if world.effects(name, perk)] for name in world.actions}
    cases, first, tried = [], {}, set()
    for block in report.split("\n\n")[1:]:
        heading = re.match(r"Case \d+, ([^:]*):", block)
        conditions = [part.split(" ", 1) for part in heading[1].split(", ")] if heading else []
        case = {perk: word == "with" for word, perk in conditions}
        values = first | {item: Fraction(value) for item, value in re.findall(r"^  (.*?)  +([\d/]+)", block, re.M)}
        first = first or values
        cases.append(case)
        assert list(values) == world.items and min(values.values()) > 0
        for name, (_, costs, yields) in world.actions.items():
            builds = [frozenset(perk for perk in case if case[perk])]
            for kind in kinds_of(world, [perk for perk in touching[name] if perk not in case]):
                larger = [build.union(kind[: n + 1]) for build in builds for n in range(len(kind))]
                builds += filter(world.allows, larger)
            prices = tuple(values[item] for item in {**costs, **yields})
            for build in {build.intersection(touching[name]) for build in builds}:
                if (name, build, prices) not in tried:
                    tried.add((name, build, prices))
                    spent, earned = (sum(values[i] * n for i, n in side.items()) for side in world.trade(name, build))
                    assert earned <= spent, (name, build)
    assert covers_all(cases)
    return f"{len(cases)} cases"


def run(title, world, exit_code, timeout=120):
    began = time.monotonic()
    done = subprocess.run([os.environ["PROGRAM"]], input=world.text(), capture_output=True, text=True, timeout=timeout)
    seconds = time.monotonic() - began
    assert (done.returncode, done.stderr) == (exit_code, ""), (title, done.returncode, done.stderr)
    outcome = (replay if exit_code else audit)(world, done.stdout)
    print(f"{title}: {len(world.items)} items, {len(world.actions)} actions: {outcome}, {seconds:.2f} s", flush=True)


def cpu_seconds(world):
    before = resource.getrusage(resource.RUSAGE_CHILDREN)
    subprocess.run([os.environ["PROGRAM"]], input=world.text(), stdout=subprocess.DEVNULL, text=True, check=True)
    after = resource.getrusage(resource.RUSAGE_CHILDREN)
    return after.ru_utime + after.ru_stime - before.ru_utime - before.ru_stime


def expect_cheap_cases(seed, item_count):
    """A case that differs from another in a few items costs much less than judging the game again."""
    whole = cpu_seconds(open_world(seed, item_count))
    each = cpu_seconds(with_dilemmas(open_world(seed, item_count), 6)) / 2**6
    assert each < whole / 2, f"a case takes {each:.3f} s, and the whole game {whole:.3f} s"


if __name__ == "__main__":
    for seed in range(3):
        expect_cheap_cases(seed, 400 + 200 * seed)
        run("balanced", open_world(seed, 400), 0)
        run("one perk too many", with_bonus(open_world(seed, 400), "craft", 35), 1)
    run("just short of a loop", with_bonus(open_world(0, 400), "sell", 5), 0)
    run("just a loop", with_bonus(open_world(0, 400), "sell", 6), 1)
    run("dilemmas", with_dilemmas(open_world(0, 400), 4), 0)
    run("eight dilemmas", with_dilemmas(open_world(0, 400), 8), 0, timeout=15)
    run("bad bargains", with_catches(open_world(0, 300), 40, 5, 10), 0)
    run("fair bargains", with_catches(open_world(0, 300), 40, 6, 5), 0)
    run("good bargains", with_catches(open_world(0, 300), 40, 10, 5), 1)
    run("balanced tangle", tangle(0, 80, 240, 100), 0)
    run("leaky tangle", tangle(0, 80, 240, 104), 1)
