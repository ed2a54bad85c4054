#!/usr/bin/env python3
"""Plays many whole contests at once against the built server, over real sockets.

The bots know only what the `rules` command tells a player. They check the server's maps, true odds,
points, answers to `why` and verdicts on learning against their own, and that listening to
colleagues pays.
"""
import asyncio
import os
import re

from harness import HOST, PORT, running_server

STUDIOS = int(os.environ.get("STUDIOS", 120))
TOWNS = ["Ashby", "Corfe", "Dover", "Elgin"]
WINDS = {"east": (3, 0), "west": (-3, 0), "south": (0, 3), "north": (0, -3)}


class Bot:
    async def join(self, name, studio):
        self.name, self.total, self.total_learning = name, 0, {0}
        self.reader, self.writer = await asyncio.open_connection(HOST, PORT)
        self.send(f"join {name} {studio}")
        await self.read_through("walks in")
        return self

    def send(self, line):
        self.writer.write(f"{line}\r\n".encode())

    async def read_through(self, marker):
        text = ""
        while True:
            line = (await self.reader.readline()).decode()
            assert line and not line.startswith("Sorry"), text + line
            text += line
            if marker in line:
                return text

    async def read_map(self):
        """Returns what's on the next map, by its square, and the text that came with it."""
        text = await self.read_through("Your jacket is")
        self.letter = re.search(r"Your jacket is (.)", text)[1].upper()
        rows = re.findall(r"^\|(.*)\|", text, re.M)
        assert len(rows) == 11 and self.letter not in "".join(rows), text
        cells = {(x, y): row[3 * x:3 * x + 3] for y, row in enumerate(rows) for x in range(17)}
        return {square: cell for square, cell in cells.items() if cell != " . "}, text


def odds(features, wind):
    """Each town's chance of rain, by trying every place where every storm could land."""
    towns = sorted((cell, square) for square, cell in features.items() if cell[0] == "[")
    chances = []
    for _, (town_x, town_y) in towns:
        dry = 1
        for (x, y), cell in features.items():
            if cell[0] != "[":
                hits = sum(
                    abs(x + wind[0] + dx - town_x) <= 1 and abs(y + wind[1] + dy - town_y) <= 1
                    for dx in (-1, 0, 1) for dy in (-1, 0, 1))
                dry *= 1 - int(cell[1]) / 10 * hits / 9
        chances.append(100 * (1 - dry))
    return chances


def working(features, wind, town):
    """A pattern for the answer to `why`, from the odds that each storm would give by itself."""
    marker = f"[{town[0]}]"
    (here,) = [square for square, cell in features.items() if cell == marker]
    lines = []
    for (x, y), cell in features.items():
        if cell[0] != "[" and (chance := round(odds({here: marker, (x, y): cell}, wind)[0])):
            legs = [(here[1] - y, "north"), (y - here[1], "south"),
                    (x - here[0], "east"), (here[0] - x, "west")]
            place = " and ".join(f"{squares} {way}" for squares, way in legs if squares > 0)
            lines.append((-chance, y, x, f"{cell.strip()}, {place}: {chance}%\n"))
    if not lines:
        return rf"The map shows no storm that can wet {town}\.\n"
    listed = "".join(line for *_, line in sorted(lines))
    total = odds(features, wind)[TOWNS.index(town)]
    nearest = f"{round(total - 1e-9)}|{round(total + 1e-9)}"
    return rf"Storms that can wet {town}:\n{listed}Together they give ({nearest})%\.\n"


async def check_working(bot, wind):
    bot.send("why")
    text = await bot.read_through("can wet Elgin")
    if text.endswith(":\n"):
        text += await bot.read_through("Together")
    assert re.fullmatch("\n".join(working(bot.map, wind, town) for town in TOWNS), text), text


def points(chances, rain):
    return sum(10_000 - (chance - 100 * wet) ** 2 for chance, wet in zip(chances, rain))


def learning(final, own_odds, true_odds):
    """The amounts that may have been learned. There's one, unless some own odds end in a half."""
    amounts = {0}
    for chance, own, true in zip(final, own_odds, true_odds, strict=True):
        nearest = {round(own - 1e-9), round(own + 1e-9)}
        amounts = sums(amounts, {max(abs(n - true) - abs(chance - true), 0) for n in nearest})
    return amounts


def sums(first, second):
    return {a + b for a in first for b in second}


def check_learners(text, amounts_by_name):
    line = text.splitlines()[-1]
    verdict = re.fullmatch(
        r"Learned the most: (?:nobody|(.*), who beat their own map by (\S+) percentage points?)\.",
        line)
    named = verdict[1].split(" and ") if verdict[1] else []
    most = int(verdict[2].replace(",", "")) if named else 0
    assert bool(named) == (most > 0) and set(named) <= set(amounts_by_name), line
    for name, amounts in amounts_by_name.items():
        is_right = most in amounts if name in named else min(amounts) < max(most, 1)
        assert is_right, (line, amounts_by_name)


def row(text, label):
    return re.search(rf"^{label}(?: \(\w+\))? +(.*)$", text, re.M)[1].split()


async def play_round(order):
    """Returns how many more points the revisions earned than the announcements would have."""
    whole_map = {}
    for bot in order:
        bot.map, text = await bot.read_map()
        wind = WINDS[re.search(r"3 squares (\w+)", text)[1]]
        bot.own_odds = odds(bot.map, wind)
        bot.said = [round(chance) for chance in bot.own_odds]
        whole_map |= bot.map
    assert len(whole_map) == 12
    for bot in order:
        assert bot.map == {at: cell for at, cell in whole_map.items() if cell[0] != bot.letter}
        await bot.read_through("YOUR TURN")
        await check_working(bot, wind)
        bot.send("forecast " + " ".join(map(str, bot.said)))

    # A hidden storm can only add rain, so the highest chance that anyone gave is the best one.
    final = [max(chances) for chances in zip(*(bot.said for bot in order))]
    for bot in order:
        await bot.read_through("IN PRIVATE")
        bot.send("revise " + " ".join(map(str, final)))

    gain = 0
    for bot in order:
        await bot.read_map()
        text = await bot.read_through("Learned the most")
        rain = [word == "RAIN" for word in row(text, "The weather")]
        true_odds = [int(shown[:-1]) for shown in row(text, "The true odds")]
        for shown, chance in zip(true_odds, odds(whole_map, wind), strict=True):
            assert abs(shown - chance) <= 0.5 + 1e-9, text
        learned = {other.name: learning(final, other.own_odds, true_odds) for other in order}
        check_learners(text, learned)
        bot.total_learning = sums(bot.total_learning, learned[bot.name])
        earned = points(bot.said, rain) + 3 * points(final, rain)
        bot.total += earned
        assert row(text, bot.name)[4:] == [f"{earned:,}", f"{bot.total:,}"], text
        gain += points(final, rain) - points(bot.said, rain)
    return gain


async def play_contest(studio):
    size = 3 + studio % 4
    bots = [await Bot().join(f"presenter{i:03}", f"s{studio}") for i in range(size)]
    bots[0].send("start")
    gain = 0
    for number in range(size):
        gain += await play_round(bots[number:] + bots[:number])
        if number < size - 1:
            for bot in bots:
                bot.send("next")

    best = max(bot.total for bot in bots)
    for bot in bots:
        line = (await bot.read_through("Forecaster of the year")).splitlines()[-1]
        assert all((other.name in line) == (other.total == best) for other in bots), line
        text = await bot.read_through("Learned the most")
        check_learners(text, {other.name: other.total_learning for other in bots})
        bot.writer.close()
    return gain


async def play_alone(studio):
    """One bot plays five computers, and checks their final forecasts and their points."""
    bot = await Bot().join("solo", f"alone{studio}")
    styles = [["sunny", "stubborn", "careful"][studio // 3 ** i % 3] for i in range(5)]
    totals = {f"{style}-{i + 1}": 0 for i, style in enumerate(styles)} | {"solo": 0}
    for line in [f"invite {style}" for style in styles] + ["start"]:
        bot.send(line)
    for number in range(6):
        if number > 0:
            bot.send("next")
        await bot.read_map()
        await bot.read_through("YOUR TURN")
        bot.send("forecast 0 25 50 99\nkeep")
        assert (await bot.read_through("THE STORMS MOVE")).count("has locked in.") == 5
        text = await bot.read_through("Learned the most")
        rain = [word == "RAIN" for word in row(text, "The weather")]
        said, final = {}, {}
        for name in totals:
            changes = [map(int, cell.split(">")) for cell in row(text, name)[:4]]
            said[name], final[name] = zip(*changes)
        highest = [max(chances) for chances in zip(*said.values())]
        for name in totals:
            halfway = tuple((own + most) // 2 for own, most in zip(said[name], highest))
            assert final[name] == (halfway if name.startswith("careful") else said[name]), text
            totals[name] += points(said[name], rain) + 3 * points(final[name], rain)
            assert row(text, name)[5] == f"{totals[name]:,}", text

    await bot.read_through("Anyone can type 'start'")
    bot.writer.close()


async def misbehave():
    """One player floods the server and never reads, and another sends a 10 MB line."""
    deaf = await Bot().join("deaf", "rowdy")
    deaf.writer.write(b"rules\n" * 50_000)
    loud = await Bot().join("loud", "rowdy")
    await loud.read_through("Waiting for 1 more")
    loud.send("x" * 10_000_000)
    assert await loud.reader.readline() == b"Sorry: That line is too long.\n"
    loud.send("look")
    await loud.read_through("In the studio: deaf, loud.")
    return deaf, loud


async def play_all():
    rowdy = await asyncio.wait_for(misbehave(), 60)
    gains = await asyncio.wait_for(asyncio.gather(*map(play_contest, range(STUDIOS))), 120)
    await asyncio.wait_for(asyncio.gather(*map(play_alone, range(STUDIOS))), 120)
    for bot in rowdy:
        bot.writer.transport.abort()
    assert sum(gains) > 0, "listening to colleagues didn't pay"
    print(f"{STUDIOS} contests played, and revising paid in {sum(gain > 0 for gain in gains)}")


with running_server() as server:
    asyncio.run(play_all())
    server.terminate()
    assert server.wait(10) == 0
