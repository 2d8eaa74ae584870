"""A model of large games, which shares no code with the program, and the game that the scripts start from."""
import copy
import math
import random
from fractions import Fraction


class World:
    def __init__(self):
        self.items = ["gold"]
        self.actions = {}  # name: (tag, costs, yields)
        self.perks = {}  # name: [(verb, tag or None, side, percent)]
        self.groups = []

    def text(self):
        def stacks(counts):
            return ", ".join(f"{count} {item}" for item, count in counts.items())

        lines = ["items " + ", ".join(self.items)]
        lines += ["tags " + tag for tag in sorted({tag for tag, _, _ in self.actions.values()})]
        for name, (tag, costs, yields) in self.actions.items():
            lines.append(f"{name} [{tag}]: {stacks(costs)} -> {stacks(yields)}")
        for name, effects in self.perks.items():
            written = (
                f"{verb} {f'[{tag}]' if tag else ''} {side} {percent:+}%" for verb, tag, side, percent in effects
            )
            lines.append(f"perk {name}: " + "; ".join(written))
        return "\n".join(lines + ["exclusive " + ", ".join(group) for group in self.groups]) + "\n"

    def allows(self, build):
        return all(sum(perk in build for perk in group) <= 1 for group in self.groups)

    def percents(self, name, build):
        """The percentages that a build adds to an action's costs, and to its yields."""
        targets = [(name.split()[0], tag) for tag in (self.actions[name][0], None)]
        effects = [effect[2:] for perk in build for effect in self.perks[perk] if effect[:2] in targets]
        return tuple(sum(percent for side, percent in effects if side == each) for each in ("costs", "yields"))

    def trade(self, name, percents):
        """What an action costs and yields, once those are added."""
        _, costs, yields = self.actions[name]
        return (
            {item: max(0, -(-count * (100 + percents[0]) // 100)) for item, count in costs.items()},
            {item: max(0, count * (100 + percents[1]) // 100) for item, count in yields.items()},
        )


def open_world(seed, item_count):
    """Raw goods, things that are crafted from them, vendors, salvage, and 40 perks. It has no loop."""
    rng, world, worth = random.Random(seed), World(), {}
    schools = [f"school{n}" for n in range(8)]
    for n in range(item_count):
        item, tag = f"item {n}", schools[n % 8]
        if n < item_count // 6:
            worth[item] = Fraction(rng.randint(2, 40))
        else:
            for variant in range(rng.randint(1, 2)):
                parts = {part: rng.randint(1, 7) for part in rng.sample(list(worth)[:n], rng.randint(1, 4))}
                count = rng.choice([1, 1, 1, 2, 3, 5])
                each = sum(worth[part] * used for part, used in parts.items()) / count
                worth[item] = min(worth.get(item, math.inf), each * Fraction(4, 5))
                world.actions[f"craft {item} #{variant}"] = (tag, parts, {item: count})
            scrap = {part: used // 2 // count for part, used in parts.items() if used >= 2 * count}
            if scrap and sum(worth[part] * got for part, got in scrap.items()) * 5 <= worth[item] * 4:
                world.actions[f"salvage {item}"] = (tag, {item: 1}, scrap)
        world.items.append(item)
        if n < item_count // 6 or rng.random() < 0.3:
            world.actions[f"buy {item}"] = (tag, {"gold": math.ceil(worth[item] * 5 / 4)}, {item: 1})
        world.actions[f"sell {item}"] = (tag, {item: 1}, {"gold": int(worth[item] * rng.randint(50, 80) / 100)})
    for tag in schools:
        world.perks[f"Master {tag}"] = [("craft", tag, "yields", 25)]
        world.perks[f"Thrifty {tag}"] = [("craft", tag, "costs", -20)]
        world.perks[f"Haggler {tag}"] = [("sell", tag, "yields", 25), ("buy", tag, "costs", 5)]
        world.perks[f"Fence {tag}"] = [("sell", tag, "yields", 15)]
        world.perks[f"Regular {tag}"] = [("buy", tag, "costs", -20)]
        world.groups += [[f"Master {tag}", f"Thrifty {tag}"], [f"Haggler {tag}", f"Fence {tag}"]]
    return world


def overpriced(world, count):
    """Has vendors pay about four times as much for some of the items."""
    for name in random.Random(1).sample([name for name in world.actions if name.startswith("sell")], count):
        yields = amounts(world, name, "yields")
        yields["gold"] = 4 * yields["gold"] + 5
    return world


def amounts(world, name, side):
    return world.actions[name][1 if side == "costs" else 2]


def with_numbers(world, numbers):
    world = copy.deepcopy(world)
    for (name, side, item), number in numbers.items():
        amounts(world, name, side)[item] = number
    return world
