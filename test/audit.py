"""Holds a printed verdict to the model in worlds.py.

It replays an exploit from the printed steps, and tries the printed values on every legal choice of
the perks that touch each action.
"""
import re
from collections import Counter
from fractions import Fraction


def counts_in(text):
    pairs = [] if text == "nothing" else [stack.split(" ", 1) for stack in text.split(", ")]
    return Counter({item: int(count) for count, item in pairs})


def replay(world, report):
    perks = re.search(r"^Perks: (.*)", report, re.M)[1]
    build = [] if perks == "none" else perks.split(", ")
    assert world.allows(build), build
    start = counts_in(re.search(r"^Start with: (.*)", report, re.M)[1])
    held = start.copy()
    steps = re.findall(r"^\d+\. (.*), (?:once|(\d+) times)\n.*\n   you have:  (.*)", report, re.M)
    for name, times, printed in steps:
        times = int(times or 1)
        costs, yields = world.trade(name, build)
        for item in {**costs, **yields}:
            change = yields.get(item, 0) - costs.get(item, 0)
            assert min(held[item], held[item] + (times - 1) * change) >= costs.get(item, 0), (name, item)
            held[item] += times * change
        assert +held == counts_in(printed), name
    assert not start - held and held - start
    assert held - start == counts_in(re.search(r"^Each round gains (.*), and uses", report, re.M)[1])
    return f"{len(steps)} steps, {sum(int(times or 1) for _, times, _ in steps):.3g} actions, {len(build)} perks"


def covers_all(cases):
    """Whether each choice of perks meets the conditions of one of the cases."""
    if not cases or {} in cases:
        return bool(cases)
    perk = next(iter(cases[0]))
    return all(
        covers_all([{p: v for p, v in case.items() if p != perk} for case in cases if case.get(perk, has) == has])
        for has in (True, False)
    )


def kinds_of(world, perks):
    """Groups the perks that could stand in for each other: they do the same, and have no rivals."""
    kinds = {}
    for perk in perks:
        has_rivals = any(perk in group for group in world.groups)
        kinds.setdefault(perk if has_rivals else tuple(world.perks[perk]), []).append(perk)
    return kinds.values()


def audit(world, report):
    touching = {name: [perk for perk in world.perks if world.effects(name, perk)] for name in world.actions}
    cases, first, tried = [], {}, set()
    for block in report.split("\n\n")[1:]:
        heading = re.match(r"Case \d+, ([^:]*):", block)
        conditions = [part.split(" ", 1) for part in heading[1].split(", ")] if heading else []
        case = {perk: word == "with" for word, perk in conditions}
        values = first | {item: Fraction(value) for item, value in re.findall(r"^  (.*?)  +([\d/]+)", block, re.M)}
        first = first or values
        cases.append(case)
        assert list(values) == world.items and min(values.values()) > 0
        for name, (_, costs, yields) in world.actions.items():
            builds = [frozenset(perk for perk in case if case[perk])]
            for kind in kinds_of(world, [perk for perk in touching[name] if perk not in case]):
                larger = [build.union(kind[: n + 1]) for build in builds for n in range(len(kind))]
                builds += filter(world.allows, larger)
            prices = tuple(values[item] for item in {**costs, **yields})
            for build in {build.intersection(touching[name]) for build in builds}:
                if (name, build, prices) not in tried:
                    tried.add((name, build, prices))
                    spent, earned = (sum(values[i] * n for i, n in side.items()) for side in world.trade(name, build))
                    assert earned <= spent, (name, build)
    assert covers_all(cases)
    return f"{len(cases)} cases"
