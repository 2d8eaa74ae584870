"""Holds a printed verdict to the model in worlds.py.

An exploit is replayed from its printed steps. A clean verdict has too many builds to try, so each
action is tried with each pair of percentages that a case's legal builds can give it.
"""
import operator
import re
from collections import Counter, defaultdict
from fractions import Fraction

CONDITION = r", (?:with (\d+) to (\d+) of \((.*?)\)|(with|without) ([^,]+))"


def counts_in(text):
    pairs = [] if text == "nothing" else [stack.split(" ", 1) for stack in text.split(", ")]
    return Counter({item: int(count) for count, item in pairs})


def replay(world, report):
    perks = re.search(r"^Perks: (.*)", report, re.M)[1]
    build = [] if perks == "none" else perks.split(", ")
    assert world.allows(build), build
    start = counts_in(re.search(r"^Start with: (.*)", report, re.M)[1])
    held = start.copy()
    steps = re.findall(r"^\d+\. (.*), (?:once|(\d+) times)\n.*\n   you have:  (.*)", report, re.M)
    for name, times, printed in steps:
        times = int(times or 1)
        costs, yields = world.trade(name, world.percents(name, build))
        for item in {**costs, **yields}:
            change = yields.get(item, 0) - costs.get(item, 0)
            assert min(held[item], held[item] + (times - 1) * change) >= costs.get(item, 0), (name, item)
            held[item] += times * change
        assert +held == counts_in(printed), name
    assert not start - held and held - start
    assert held - start == counts_in(re.search(r"^Each round gains (.*), and uses", report, re.M)[1])
    return f"{len(steps)} steps, {sum(int(times or 1) for _, times, _ in steps):.3g} actions, {len(build)} perks"


def cases_in(report):
    """Returns each case's conditions, as {perks: (least, most)}, and its values."""
    cases = []
    for block in report.split("\n\n")[1:]:
        heading, conditions = re.match(r"(?:Case \d+(, [^:]*):)?", block)[1] or "", {}
        assert re.fullmatch(f"(?:{CONDITION})*", heading), heading
        for least, most, names, word, name in re.findall(CONDITION, heading):
            count = int(word == "with")
            conditions[tuple((names or name).split(", "))] = (int(least or count), int(most or count))
        values = {item: Fraction(value) for item, value in re.findall(r"^  (.*?)  +([\d/]+)", block, re.M)}
        cases.append((conditions, (cases[0][1] if cases else {}) | values))
    return cases


def covers_once(cases):
    """Whether each choice of perks meets the conditions of exactly one of the cases."""
    perks = next((perks for conditions in cases for perks in conditions), None)
    if perks is None:
        return len(cases) == 1
    for count in range(len(perks) + 1):
        met = [each for each in cases if perks not in each or each[perks][0] <= count <= each[perks][1]]
        if not covers_once([{other: each[other] for other in each if other != perks} for each in met]):
            return False
    return True


def clusters_of(world):
    """Groups the perks that `exclusive` lines connect. Yields each group and its legal builds."""
    clusters = [{perk} for perk in world.perks]
    for group in world.groups:
        joined = set().union(*(cluster for cluster in clusters if cluster & set(group)))
        clusters = [cluster for cluster in clusters if not cluster & joined] + [joined]
    for cluster in clusters:
        builds = [set()]
        for perk in cluster:
            builds += [build | {perk} for build in builds if world.allows(build | {perk})]
        yield cluster, builds


def percents_in(world, clusters, conditions, name):
    """Returns each pair of percentages that an action has under a legal build that meets the conditions."""
    reached = {(0,) * len(conditions): {(0, 0)}}  # by how many of each condition's perks a build has
    undecided = set(world.perks)
    for cluster, builds in clusters:
        undecided -= cluster
        ranges = [(least - len(undecided.intersection(perks)), most) for perks, (least, most) in conditions.items()]
        before, reached = reached, defaultdict(set)
        for build in builds:
            held = [len(build.intersection(perks)) for perks in conditions]
            of_costs, of_yields = world.percents(name, build)
            for counts, percents in before.items():
                counts = tuple(map(operator.add, counts, held))
                if all(least <= count <= most for count, (least, most) in zip(counts, ranges)):
                    reached[counts] |= {(costs + of_costs, yields + of_yields) for costs, yields in percents}
    return set().union(*reached.values())


def audit(world, report):
    """Checks a clean verdict, and returns how many cases it has."""
    like_perks, like_actions = defaultdict(tuple), defaultdict(list)
    for perk, effects in world.perks.items():
        like_perks[tuple(effects)] += (perk,)
    for name in world.actions:
        like_actions[tuple(world.percents(name, [perk]) for perk in world.perks)].append(name)

    cases, clusters, tried = cases_in(report), list(clusters_of(world)), set()
    assert covers_once([conditions for conditions, _ in cases])
    for conditions, values in cases:
        assert all(perks in like_perks.values() for perks in conditions), conditions
        assert list(values) == world.items and min(values.values()) > 0
        for names in like_actions.values():
            percents = frozenset(percents_in(world, clusters, conditions, names[0]))
            assert percents, f"no legal build is in the case {conditions}"
            for name in names:
                _, costs, yields = world.actions[name]
                trial = (name, percents, tuple(values[item] for item in costs | yields))
                if trial not in tried:
                    tried.add(trial)
                    expect_no_profit(world, name, percents, values)
    return len(cases)


def expect_no_profit(world, name, percents, values):
    for pair in percents:
        spent, earned = (sum(values[item] * count for item, count in side.items()) for side in world.trade(name, pair))
        assert earned <= spent, (name, pair)
