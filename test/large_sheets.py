#!/usr/bin/env python3
"""Prints the bench list of large sheets with the built program, and recounts it from the words."""
import collections
import json
import os
import random
import re
import subprocess


def print_sections(sheet):
    with open("sheet.json", "w") as file:
        json.dump(sheet, file)
    command = [os.environ["PROGRAM"], "sheet.json", "--print"]
    printed = subprocess.run(command, capture_output=True, text=True, check=True, timeout=60).stdout
    return {part.splitlines()[0]: part.splitlines()[1:] for part in printed.split("\n\n")}


def check(sheet):
    """Returns the lines of the shopping list."""
    sections = print_sections(sheet)
    counted = collections.Counter()

    def picks(line, alike=1):
        found = [(int(stems), int(flower)) for stems, flower in re.findall(r"(\d+) F(\d+)", line)]
        for stems, flower in found:
            counted[flower] += stems * alike
        return found

    def check_stems(lines, recipe, count, is_dealt):
        while count > 0:
            alike = int(re.fullmatch(r"  (\d+) like this:", next(lines))[1]) if is_dealt else 1
            for need in recipe["needs"]:
                found = picks(next(lines), alike)
                assert sum(stems for stems, _ in found) == need["stems"], recipe
                assert all(flower in need["choices"] for _, flower in found), recipe
            count -= alike
        assert count == 0, recipe

    def without_warnings(heading):
        return (line for line in sections[heading] if "once the list is bought" not in line)

    from_orders = from_shop = 0
    pieces = collections.Counter()

    def count_pieces(title):
        index, count = re.match(r"\d+\. R(\d+)(?:, (\d+) of)?", title).groups("1")
        pieces[int(index)] += int(count)
        return sheet["orders"][int(index)], int(count)

    lines = without_warnings("ORDERS TO MAKE")
    for title in lines:
        order, count = count_pieces(title)
        assert count >= order.get("fewest", order.get("pieces", 1)), order
        check_stems(lines, order, count, "pieces" in order)
        from_orders += order["price"] * count

    for title in sections.get("CAN'T BE FINISHED FROM THE STEMS IN HAND", [])[::2]:
        count_pieces(title)
    assert all(pieces[at] == order.get("pieces", 1) for at, order in enumerate(sheet["orders"]))

    lines = without_warnings("SHOP BOUQUETS")
    for title in lines:
        count, index = re.match(r"(\d+) × R(\d+)", title).groups()
        check_stems(lines, sheet["bouquets"][int(index)], int(count), int(count) > 1)
        from_shop += sheet["bouquets"][int(index)]["price"] * int(count)

    for line in sections.get("LEFT OVER", []):
        picks(line)

    spoiled = [flower for flower in sheet["flowers"] if flower.get("thrown_out")]
    thrown_out = [f"    {flower['thrown_out']} {flower['name']}" for flower in spoiled]
    assert sections.get("THROWN OUT") == (thrown_out or None)

    spent = 0
    for index, flower in enumerate(sheet["flowers"]):
        assert counted[index] == all_stems(flower) - flower.get("thrown_out", 0)
        spent += sum(purchase["bunches"] * purchase["price"] for purchase in flower["purchases"])
    amounts = [from_orders, from_shop, -spent, from_orders + from_shop - spent]
    assert [line.split()[-1] for line in sections["MONEY"]] == [f"{each:,}.00" for each in amounts]
    return sections.get("STILL TO BUY")


def check_top_shortage(sheet):
    """Puts a mix of what the top unfinished order lacks in the cooler, which has to finish it."""
    heading = "CAN'T BE FINISHED FROM THE STEMS IN HAND"
    title, words = print_sections(sheet)[heading][:2]
    for stems, names in re.findall(r"(\d+) (F[^,]+)", words):
        for name in random.choices(names.split(" or "), k=int(stems)):
            sheet["flowers"][int(name[1:])]["cooler"] += 1
    rank = title.split()[0]
    assert not any(line.startswith(rank) for line in print_sections(sheet).get(heading, []))


def all_stems(flower):
    bought = sum(purchase["bunches"] * purchase["bunch_size"] for purchase in flower["purchases"])
    return flower["cooler"] + bought


def make_sheet(flower_count, order_count, bunch_size, bunches, price, stems):
    """Each of the last four is a function that picks a number."""

    def flower(index):
        bunch = {"bunch_size": bunch_size(), "price": price()}
        purchases = [{"bunches": bunches(), **bunch}]
        return {"name": f"F{index}", "cooler": stems(), "purchases": purchases, **bunch}

    def recipe(index, line_stems):
        needs = [
            {"stems": line_stems(), "choices": random.sample(range(flower_count), between(1, 3)())}
            for _ in range(between(1, 6)())
        ]
        return {"name": f"R{index}", "price": price(), "needs": needs}

    return {
        "flowers": [flower(index) for index in range(flower_count)],
        "orders": [recipe(index, stems) for index in range(order_count)],
        "bouquets": [recipe(index, between(1, 2)) for index in range(20)],
        "buying": "cheapest",
    }


def with_pieces(sheet, pieces):
    for order in sheet["orders"]:
        order.update(pieces=pieces, fewest=random.choice([1, pieces // 2, pieces]))
    return sheet


def with_thrown_out(sheet):
    """Throws out all of every tenth flower, and up to half of each of the rest."""
    for index, flower in enumerate(sheet["flowers"]):
        stems = all_stems(flower)
        flower["thrown_out"] = stems if index % 10 == 0 else random.randint(0, stems // 2)
    return sheet


def single_stem(index, price, choices):
    return {"name": f"R{index}", "price": price, "needs": [{"stems": 1, "choices": list(choices)}]}


def between(low, high):
    return lambda: random.randint(low, high)


def exactly(number):
    return lambda: number


random.seed(1)

# Far more orders than a shop has, with the buying half done.
busy = make_sheet(200, 600, between(5, 25), between(1, 8), between(5, 40), between(1, 15))
listed = check(busy)

# Buying every other line of that list leaves just the rest.
busy["purchases_before_list"] = [len(flower["purchases"]) for flower in busy["flowers"]]
for line in listed[::2]:
    bunches, index = map(int, re.match(r"(\d+) \w+ of F(\d+)", line).groups())
    purchases = busy["flowers"][index]["purchases"]
    purchases.append({**purchases[0], "bunches": bunches})
assert check(busy) == listed[1::2]

# Every number at its limit, and then the longest shopping list.
check(make_sheet(30, 100, exactly(999), exactly(9_999), exactly(1_000_000), exactly(99_999)))
check(make_sheet(30, 100, exactly(999), exactly(1), exactly(1_000_000), exactly(99_999)))

# First choices, where half the flowers are scarce and sold out, and the rest leave stems to spare.
scarce = make_sheet(200, 600, between(5, 25), between(1, 3), between(5, 40), between(1, 15))
for flower in scarce["flowers"][::2]:
    flower["is_sold_out"] = True
for flower in scarce["flowers"][1::2]:
    flower["cooler"] += 150
check({**scarce, "buying": "first_choice"})

# Orders of twelve pieces, and then of the most, for which many flowers run out.
weddings = make_sheet(200, 600, between(5, 25), between(9, 60), between(5, 40), between(1, 15))
for flower in weddings["flowers"][::2]:
    flower["is_sold_out"] = True
check(with_pieces(weddings, 12))
galas = make_sheet(30, 100, exactly(25), exactly(5_000), exactly(1_000_000), exactly(100))
galas["bouquets"] = [single_stem(0, 2, range(30))]  # Too few flowers are left for any other.
check(with_pieces(galas, 999))

# One line of a bouquet takes more stems than fit in 32 bits.
wide = make_sheet(450, 1, exactly(999), exactly(9_999), exactly(5), exactly(99_999))
wide["bouquets"] = [single_stem(0, 2, range(450))]
check(wide)

# The shop's takings are more cents than fit in 64 bits.
dear = make_sheet(9_200, 1, exactly(999), exactly(9_999), exactly(1_000_000), exactly(99_999))
dear["bouquets"] = [
    single_stem(index, 1_000_000, range(400 * index, 400 * (index + 1))) for index in range(23)
]
check(dear)

# Stems are thrown out while a list is held, and then with every number at its limit.
check(with_thrown_out(busy))
check(with_thrown_out(dear))

# What's lacking finishes an order among 600, and then one of thousands of lines.
check_top_shortage(weddings)
arch = {"name": "R0", "price": 9, "needs": [need for o in busy["orders"] for need in o["needs"]]}
check_top_shortage({**busy, "orders": [arch], "purchases_before_list": None})
