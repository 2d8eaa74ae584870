#!/usr/bin/env python3
"""Has the built program fix games of 300 items, and audits what it prints."""
import random
import re
import sys
import time
from fractions import Fraction

sys.dont_write_bytecode = True
from audit import audit, replay
from program import output_of
from worlds import amounts, open_world, overpriced, with_numbers


def with_few_perks(world):
    """Replaces the perks with two pairs of rivals, which between them touch most actions."""
    world.perks = {
        "Haggler": [("sell", None, "yields", 15)],
        "Regular": [("buy", None, "costs", -15)],
        "Thrifty": [("craft", None, "costs", -20)],
        "Master": [("craft", None, "yields", 25)],
    }
    world.groups = [["Haggler", "Regular"], ["Thrifty", "Master"]]
    return world


def toward(number, written, unit):
    """The first number on the way back to the written one that a fix may give an amount."""
    while number != written and number % unit:
        number += 1 if number < written else -1
    return number


def limits_of(world, adjustments, unit):
    """The limit of each amount that may change, by rank. No two adjustments may match the same one."""
    return {
        (name, side, item): toward(count + int(Fraction(count * percent, 100)), count, unit)
        for verb, side, percent in adjustments or [("sell", "yields", -100)]
        for name in world.actions
        if name.split()[0] == verb
        for item, count in amounts(world, name, side).items()
    }


def run(title, world, least_changes, adjustments=(), unit=1):
    ending = f"; multiples of {unit}" if unit > 1 else ""
    rules = "".join(f"adjust {verb} {side} {percent:+}%{ending}\n" for verb, side, percent in adjustments)
    began = time.monotonic()
    heading, rows, verdict = output_of(world.text() + rules, ["--fix"], 0).split("\n\n", 2)
    seconds = time.monotonic() - began
    assert heading == "Fix found."

    limits, lines, numbers = limits_of(world, adjustments, unit), world.text().split("\n"), {}
    for row in rows.split("\n"):
        parts = re.fullmatch(r"line (\d+): (.*) (costs|yields) (\d+) (.*), was (\d+)", row)
        line, name, side, now, item, was = parts.groups()
        now, was, limit = int(now), int(was), limits[name, side, item]
        assert lines[int(line) - 1].startswith(name + " [") and amounts(world, name, side)[item] == was, row
        assert was < now <= limit or limit <= now < was, row
        assert now % unit == 0, row
        numbers[name, side, item] = now
    assert len(numbers) >= least_changes, len(numbers)

    mended = with_numbers(world, numbers)
    assert output_of(world.text() + rules, ["--print-fixed"], 0) == mended.text() + rules
    assert output_of(mended.text() + rules, [], 0) == verdict
    cases = audit(mended, verdict)

    # One step less leaves a loop, even with all that are given up earlier at their limits.
    for place in random.Random(0).sample(list(numbers), 8):
        earlier = dict(list(limits.items())[: list(limits).index(place)])
        name, side, item = place
        step_back = toward(numbers[place] + (-1 if side == "costs" else 1), amounts(world, name, side)[item], unit)
        less = with_numbers(mended, earlier | {place: step_back})
        replay(less, output_of(less.text(), [], 1))
    print(f"{title}: {len(limits)} amounts, {len(numbers)} changes, {cases} cases, {seconds:.2f} s", flush=True)


if __name__ == "__main__":
    anything = [("sell", "yields", -50), ("salvage", "yields", -100), ("buy", "costs", 300), ("craft", "yields", -50)]
    run("sales only", overpriced(with_few_perks(open_world(0, 300)), 110), 100)
    run("much to adjust", overpriced(with_few_perks(open_world(0, 300)), 110), 100, anything)
    run("sales in fives", overpriced(with_few_perks(open_world(0, 300)), 110), 100, [("sell", "yields", -100)], unit=5)
    run("much to adjust, in fives", overpriced(with_few_perks(open_world(0, 300)), 110), 100, anything, unit=5)
    run("forty perks", overpriced(open_world(0, 300), 10), 10)
