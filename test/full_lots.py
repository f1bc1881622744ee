#!/usr/bin/env python3
"""Takes the largest lots through the built server, whole or in deliveries, and checks the sheets.

The check works from the readings that were sent, in exact fractions, and shares no code with the
server. Other large lots have to get no more exceptions than a grouping that's known to work, and
the desk is filled to its limit on lots. The test runner sets PROGRAM and PORT.
"""
import math
import os
import random
import socket
import subprocess
import time
from concurrent.futures import ThreadPoolExecutor
from fractions import Fraction

TOKEN = os.urandom(16).hex()
PORT = int(os.environ["PORT"])
SQUARE = 500
TARGETS = [(1040, 10, 15), (420, 5, 4)]  # The size, under and over, for length and then width.
TERMS = "LENGTH {}-{}+{} WIDTH {}-{}+{}".format(*TARGETS[0], *TARGETS[1])


def start_server():
    server = subprocess.Popen(
        [os.environ["PROGRAM"], "--listen", f"127.0.0.1:{PORT}"],
        env={**os.environ, "TOKENS": f"ayse:{TOKEN}"},
        stdout=subprocess.PIPE,
    )
    assert server.stdout.readline().startswith(b"listening"), "the server didn't start"
    return server


class Client:
    def __init__(self):
        self.socket = socket.create_connection(("127.0.0.1", PORT), timeout=60)
        self.lines = self.socket.makefile(encoding="utf-8")
        self.lines.readline()
        self.ask(f"LOGIN {TOKEN}")

    def ask(self, request, outcome="OK"):
        """Returns the reply's lines as lists of words. The last has to begin with `outcome`."""
        self.socket.sendall(f"{request}\n".encode())
        reply = []
        while not reply or reply[-1][0] not in ("OK", "ERR"):
            reply.append(self.lines.readline().split())
        assert reply[-1][0] == outcome, (request, reply[-1])
        return reply


def measure_rolls(client, rng, spread, readings, count, command="ROLLS"):
    """Enters more rolls with the longest names, and adds each one's readings to `readings`."""
    rolls = [f"{len(readings) + number:064}" for number in range(count)]
    readings.update({roll: [] for roll in rolls})
    for first in range(0, count, 50):
        client.ask(" ".join([command, *rolls[first : first + 50]]))

    def enter(command, roll, tenths):
        readings[roll].append([Fraction(side, 10) for side in tenths])
        reply = client.ask(f"{command} {tenths[0] / 10} {tenths[1] / 10}")
        for _, asked, number, _ in reply[:-1]:
            again = [int(side * 10) + rng.randint(-20, 20) for side in readings[asked][0]]
            enter(f"REPEAT {asked} {number}", asked, again)

    for roll in rolls:
        tenths = [round(rng.triangular(mean - spread, mean + spread)) for mean in (4800, 4900)]
        enter(f"MEASURE {roll}", roll, tenths)


def measure_lot(client, lot, spread, groups, count=1000):
    """Makes a lot, and returns each roll's readings."""
    client.ask(f"NEW {lot} RECIPE taş SQUARE {SQUARE} {TERMS} GROUPS {groups}")
    readings = {}
    measure_rolls(client, random.Random(lot), spread, readings, count)
    return readings


def suits(enlargements, readings):
    return all(
        size - under <= size * (1 + enlargement) * washed / SQUARE <= size + over
        for reading in readings
        for (size, under, over), enlargement, washed in zip(TARGETS, enlargements, reading)
    )


def middle_of(readings):
    """Returns the enlargements midway between the least and the most that suit every reading."""
    middle = []
    for (size, under, over), sides in zip(TARGETS, zip(*readings)):
        least = math.ceil(1000 * (size - under) * SQUARE / (size * min(sides)))
        most = math.floor(1000 * (size + over) * SQUARE / (size * max(sides)))
        middle.append(Fraction((least + most) // 2, 1000) - 1)
    return middle


def check_sheet(sheet, readings, max_groups):
    """Returns the number of exceptions."""
    patterns, grouped, exceptions = [], [], []
    for at, words in enumerate(sheet[:-1]):
        if words[0] == "GROUP":
            patterns.append([Fraction(percent[:-1]) / 100 for percent in (words[3], words[5])])
            rolls = [line[1] for line in sheet[at + 1 : at + 1 + int(words[7])]]
            relied_on = [reading for roll in rolls for reading in readings[roll]]
            assert patterns[-1] == middle_of(relied_on), f"off its middle: {words}"
        elif words[0] == "ROLL":
            assert suits(patterns[-1], readings[words[1]]), f"out of tolerance: {words}"
            grouped.append(words[1])
        else:
            assert not any(suits(pattern, readings[words[1]]) for pattern in patterns), words
            exceptions.append(words[1])
    assert sorted(grouped + exceptions) == sorted(readings), "a roll is missing or listed twice"
    assert 1 <= len(patterns) <= max_groups
    return len(exceptions)


def approve_lot(lot, spread, groups):
    client = Client()
    readings = measure_lot(client, lot, spread, groups)
    began = time.monotonic()
    plan = client.ask("PLAN")
    seconds = time.monotonic() - began
    sheet = client.ask("APPROVE")
    assert sheet[:-1] == plan[:-1], "the approved sheet isn't the plan that was shown"
    exceptions = check_sheet(sheet, readings, groups)
    print(f"{lot}: {exceptions} exceptions, planned in {seconds:.2f} s")
    return sheet, exceptions


def lines_by_group(sheet):
    """Returns the lines under each group's number and enlargements, and the exceptions under ()."""
    lines = {(): []}
    for words in sheet[:-1]:
        if words[0] == "GROUP":
            heading = (words[1], words[3], words[5])
            lines[heading] = []
        else:
            lines[heading if words[0] == "ROLL" else ()].append(words)
    return lines


def check_delivery(before, after, delivery, readings):
    """The sheet `after` may only add to `before`, with a marked line for each late roll."""
    before, after = lines_by_group(before), lines_by_group(after)
    assert list(after)[: len(before)] == list(before), "an approved group changed"
    patterns = {key: [Fraction(percent[:-1]) / 100 for percent in key[1:]] for key in after if key}
    for key, lines in after.items():
        approved = before.get(key, [])
        assert lines[: len(approved)] == approved, "an approved line changed"
        added = lines[len(approved) :]
        for words in added:
            assert words[-2:] == ["DELIVERY", str(delivery)], words
            suiting = [group for group in patterns if suits(patterns[group], readings[words[1]])]
            approved_groups = [group for group in suiting if group in before]
            assert key in (approved_groups or suiting or [()]), words
        if key not in before:
            relied_on = [reading for words in added for reading in readings[words[1]]]
            assert patterns[key] == middle_of(relied_on), f"off its middle: {key}"
    listed = [words[1] for lines in after.values() for words in lines]
    assert sorted(listed) == sorted(readings), "a roll is missing or listed twice"


def approve_deliveries(lot, spread, groups):
    """Fills a lot in twelve deliveries, and returns its sheet and its number of exceptions."""
    client = Client()
    readings = measure_lot(client, lot, spread, groups, count=3)
    client.ask("PLAN")
    sheet = client.ask("APPROVE")
    for delivery, count in enumerate([987] + [1] * 10, 2):
        measure_rolls(client, random.Random(delivery), spread, readings, count, "LATE")
        late = [["EXCEPTION", roll, "late"] for roll in list(readings)[-count:]]
        assert client.ask("SHEET")[:-1] == sheet[:-1] + late, "the standing sheet changed"
        plan = client.ask("PLAN")
        check_delivery(sheet, plan, delivery, readings)
        sheet = client.ask("APPROVE")
        assert sheet[:-1] == plan[:-1], "the approved sheet isn't the plan that was shown"
    assert int(sheet[-1][-3]) <= groups
    return sheet, int(sheet[-1][-1])


def approve_with_new_terms(lot, spread):
    """Fills a lot in two deliveries, with a higher limit for the second, and then resizes it."""
    client = Client()
    readings = measure_lot(client, lot, spread, 2, count=500)
    client.ask("PLAN")
    first = client.ask("APPROVE")
    measure_rolls(client, random.Random(2), spread, readings, 500, "LATE")
    left_over = int(client.ask("PLAN")[-1][-1])
    client.ask(f"TERMS {TERMS} GROUPS 12")
    check_delivery(first, client.ask("PLAN"), 2, readings)
    sheet = client.ask("APPROVE")
    assert int(sheet[-1][-1]) < left_over, "the new groups took no rolls"
    refusal = client.ask("TERMS LENGTH 1040-0+0 WIDTH 420-0+0 GROUPS 1", "ERR")
    assert refusal[0] == ["NEEDS", "GROUPS", sheet[-1][-3]]
    listed = [["MISFIT", words[1]] for words in sheet if words[0] in ("ROLL", "EXCEPTION")]
    assert [words[:2] for words in refusal[1:-1]] == listed, "no roll is exactly to size"
    sizes = "LENGTH 1060-20+20 WIDTH 430-10+10"
    client.ask(f"TERMS {sizes} GROUPS 12")
    top = [f"CUT TO {sizes}", f"DELIVERY 1 WAS FOR {TERMS}", f"DELIVERY 2 WAS FOR {TERMS}"]
    sheet = [line.split() for line in top] + sheet
    assert client.ask("SHEET") == sheet, "new sizes aren't named above the approved lines"
    return sheet, int(sheet[-1][-1])


def plan_of(lot, tolerances, groups, squares):
    """Enters squares in tenths of a millimeter, with equal repeats. Returns the plan and doubts."""
    client = Client()
    terms = "LENGTH 1040-{0}+{0} WIDTH 420-{1}+{1}".format(*tolerances)
    client.ask(f"NEW {lot} RECIPE taş SQUARE {SQUARE} {terms} GROUPS {groups}")
    rolls = [f"R{number + 1}" for number in range(len(squares))]
    for first in range(0, len(rolls), 500):
        client.ask("ROLLS " + " ".join(rolls[first : first + 500]))
    sides = {roll: f"{length / 10} {width / 10}" for roll, (length, width) in zip(rolls, squares)}
    doubts = {}
    for roll in rolls:
        for _, asked, _, doubt in client.ask(f"MEASURE {roll} {sides[roll]}")[:-1]:
            doubts[asked] = doubt
            client.ask(f"REPEAT {asked} 2 {sides[asked]}")
    plan = client.ask("PLAN")
    assert client.ask("PLAN") == plan, f"{lot} got another plan when asked again"
    return plan, doubts


def check_exceptions(lot, tolerances, groups, squares, enough, known_doubts=None):
    """Returns a complaint if the plan has more exceptions than are known to be enough."""
    plan, doubts = plan_of(lot, tolerances, groups, squares)
    assert known_doubts in (None, doubts), f"{lot} was asked to repeat {doubts}"
    exceptions = sum(words[0] == "EXCEPTION" for words in plan)
    return [f"{lot} has {exceptions} exceptions where {enough} will do"] * (exceptions > enough)


def known_lots():
    """Two lots of 500 rolls, with the exceptions that a known grouping leaves, and the doubts."""
    numbers = range(1, 501)
    g = [(462 + i % 11 + i % 19, 476 + i % 9 + i % 13) for i in numbers]
    h = [(462 + i % 7 + i % 9 + i % 11, 476 + i % 8 + i % 13) for i in numbers]
    turned = (18, 54, 130, 131, 208, 261, 262, 263, 378, 379, 416, 417)
    sideways = {f"R{i}": "sideways" for i in turned}
    yield "G", (10, 5), 4, [(length * 10, width * 10) for length, width in g], 57, sideways
    yield "H", (5, 2.5), 10, [(length * 10, width * 10) for length, width in h], 29, {}


def planted_lot(seed):
    """Draws a lot around neighboring enlargements that suit all of its rolls but a few strays."""
    rng = random.Random(seed)
    count, groups = rng.choice([300, 600, 1000]), rng.randint(4, 12)
    tolerances = rng.choice([(10, 5), (7, 4), (5, 2.5)])

    # The enlargements are in thousandths of the size, in a ragged grid that's three across.
    sizes = (1040, 420)
    spans = [2000 * tolerance / size for tolerance, size in zip(tolerances, sizes)]
    planted = [
        [round(1030 + span * (at + rng.uniform(-0.3, 0.3))) for span, at in zip(spans, places)]
        for places in (divmod(number, 3) for number in range(groups))
    ]

    def is_suited(square):
        return any(
            all(
                abs(size * scale * side - size * SQUARE * 10_000) <= tolerance * SQUARE * 10_000
                for size, tolerance, scale, side in zip(sizes, tolerances, scales, square)
            )
            for scales in planted
        )

    strays = rng.choice([0, 10, 30])
    squares = []
    while len(squares) < count:
        square = (rng.randint(4450, 4950), rng.randint(4450, 4950))
        if is_suited(square) == (len(squares) >= strays):
            squares.append(square)
    rng.shuffle(squares)
    return f"planted-{seed}", tolerances, groups, squares, strays


def fill_desk():
    """Makes as many lots as an empty desk holds, and then deletes them."""
    client = Client()
    lots = [f"L{number}" for number in range(10_000)]

    def make(lot, outcome="OK"):
        terms = "LENGTH 1040-10+10 WIDTH 420-5+5 GROUPS 2"
        return client.ask(f"NEW {lot} RECIPE taş SQUARE {SQUARE} {terms}", outcome)

    for lot in lots:
        make(lot)
    assert make("X", "ERR")[0][:2] == ["ERR", "too_many_lots"]
    assert make("L1", "ERR")[0][:2] == ["ERR", "lot_exists"]
    client.ask("DELETE L1")
    make("X")
    for lot in ["X", lots[0], *lots[2:]]:
        client.ask(f"DELETE {lot}")


def main():
    # Each lot has its squares' spread in tenths of a millimeter, and its limit on groups.
    lots = {"even": (80, 6), "mixed": (200, 4), "wild": (2000, 12)}
    server = start_server()
    try:
        fill_desk()
        with ThreadPoolExecutor() as pool:
            results = dict(zip(lots, pool.map(lambda lot: approve_lot(lot, *lots[lot]), lots)))
        assert results["even"][1] == 0, "an even lot needs no exceptions"
        results["late"] = approve_deliveries("late", 200, 8)
        results["revised"] = approve_with_new_terms("revised", 200)

        large_lots = [*known_lots(), *map(planted_lot, range(12))]
        with ThreadPoolExecutor(4) as pool:
            complaints = sum(pool.map(lambda lot: check_exceptions(*lot), large_lots), [])
        assert not complaints, complaints

        server.kill()
        server.wait()
        server = start_server()
        client = Client()
        for lot, (sheet, _) in results.items():
            client.ask(f"USE {lot}")
            assert client.ask("SHEET") == sheet, "a sheet changed in a restart"
            assert len(client.ask("STATUS")) == 1001
            assert client.ask("CHANGE RECIPE enzim") == [["OK", "WITHDRAWN", sheet[-1][2]]]

        server.terminate()
        assert server.wait(10) == 0, "the server didn't stop cleanly"
    finally:
        server.kill()


main()
