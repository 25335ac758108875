#!/usr/bin/env python3
"""Reads the built program's SVG pages as a pupil would, and checks them by other means.

It knows only the printed words. Each story becomes linear equations in the starting herds, which
must have exactly one solution. That is then played forward, and compared with the key.
"""
import os
import re
import subprocess
import sys
from fractions import Fraction
from xml.etree import ElementTree

NUMBERS = {"just": 1, "one": 1, "twice": 2, "two": 2, "three": 3, "four": 4, "five": 5}
PARTS = {"half": 2, "third": 3, "quarter": 4, "fifth": 5, "sixth": 6, "eighth": 8, "ninth": 9}
NAME = r"[A-Z][a-z]+"


def texts(path):
    """Returns each line of text on a page, with its font size."""
    lines = ElementTree.parse(path).iter("{http://www.w3.org/2000/svg}text")
    return [(line.text or "", int(line.get("font-size"))) for line in lines]


def sentences(lines):
    return re.findall(r"\S.*?\.(?= |$)", " ".join(lines))


def play(events, start, one):
    """Returns the herds and the loan at each stage. A count is a multiple of `one`."""
    herds, owed = dict(start), {}
    stages = [(dict(herds), 0)]
    for event in events:
        if m := re.fullmatch(r"To make the next division work, (\w+) borrows (\d+) \w+ from a trader\.", event):
            assert not owed
            owed[m[1]] = int(m[2])
            herds[m[1]] += one * int(m[2])
        elif m := re.fullmatch(r"(\w+) returns the (\d+ )?borrowed \w+ to the trader\.", event):
            assert owed.pop(m[1]) == int(m[2] or 1)
            herds[m[1]] -= one * int(m[2] or 1)
        else:
            giver, receiver, moved = transfer(event, start, herds, owed, one)
            herds[giver] -= moved
            herds[receiver] += moved
        stages.append((dict(herds), sum(owed.values())))
    assert not owed, "a loan was never returned"
    return stages


def transfer(event, start, herds, owed, one):
    if m := re.fullmatch(r"(\w+) gives (\w+) (\d+) \w+\.", event):
        return m[1], m[2], one * int(m[3])
    if m := re.fullmatch(r"(\w+) gives (\w+) as many \w+ as \2 already has, doubling \2's herd\.", event):
        return m[1], m[2], herds[m[2]]
    m = re.fullmatch(
        r"(?P<to>\w+) takes (?P<top>\w+) (?P<part>\w+?)s? of "
        r"((?P<original>\w+)'s original herd|what remains in (?P<remaining>\w+)'s herd)"
        r"(?P<loan>, counting the (?P<count>\d+ )?borrowed \w+)?"
        r"(, and then (?P<extra>\d+) more from (?P<source>\w+))?\.", event)
    assert m, f"can't read: {event}"
    giver = m["original"] or m["remaining"]
    counted = int(m["count"] or 1) if m["loan"] else 0
    assert counted == owed.get(giver, 0) and m["source"] in (None, giver)
    whole = start[giver] + one * counted if m["original"] else herds[giver]
    share = whole * Fraction(NUMBERS[m["top"]], PARTS[m["part"]])
    return giver, m["to"], share + one * int(m["extra"] or 0)


def gap(fact, herds, one):
    """Returns a number that's 0 if the fact is true."""
    if m := re.fullmatch(r"(\w+) has no \w+ left\.", fact):
        return herds[m[1]]
    if m := re.fullmatch(r"(\w+) has (\d+) \w+\.", fact):
        return herds[m[1]] - one * int(m[2])
    if m := re.fullmatch(r"(\w+) has (\d+) \w+ more than (\w+)\.", fact):
        return herds[m[1]] - herds[m[3]] - one * int(m[2])
    if m := re.fullmatch(r"(\w+) has (\w+)( times)? as many \w+ as (\w+)\.", fact):
        return herds[m[1]] - NUMBERS[m[2]] * herds[m[4]]
    m = re.fullmatch(r"Together, (.*) have (\d+) \w+\.", fact)
    assert m, f"can't read: {fact}"
    return sum(herds[name] for name in re.findall(NAME, m[1])) - one * int(m[2])


def only_solution(herders, everyone, events, facts):
    def gaps(start, one):
        end = play(events, {name: start.get(name, 0) for name in everyone}, one)[-1][0]
        return [Fraction(gap(fact, end, one)) for fact in facts]

    # The story is linear, so each herder's column comes from playing it with one animal.
    columns = [gaps({herder: 1}, 0) for herder in herders] + [[-g for g in gaps({}, 1)]]
    rows = [list(row) for row in zip(*columns)]
    assert len(rows) == len(herders), "a fact is missing, or one is spare"
    for at in range(len(rows)):
        pivot = next((i for i in range(at, len(rows)) if rows[i][at]), None)
        assert pivot is not None, "the facts allow more than one start"
        rows[at], rows[pivot] = rows[pivot], rows[at]
        rows[at] = [x / rows[at][at] for x in rows[at]]
        for i, row in enumerate(rows):
            if i != at:
                rows[i] = [x - row[at] * y for x, y in zip(row, rows[at])]
    return {name: 0 for name in everyone} | {name: row[-1] for name, row in zip(herders, rows)}


def value(expression, box):
    expression = re.sub(r"(\d+) box(es)?", rf"(\1 * {box})", expression)
    expression = expression.translate(str.maketrans("−×÷", "-*/"))
    assert re.fullmatch(r"[\d ()+*/-]+", expression), expression
    return eval(re.sub(r"\d+", r"Fraction(\g<0>)", expression))


def check_key(key, herders, stages):
    start = stages[0][0]
    answer = next(text for text, size in key if size == 15)
    assert re.findall(r"(\w+) had (\d+)", answer) == [(h, str(start[h])) for h in herders]

    # Each heading is followed by the sentences of its step.
    steps = []
    for text, size in key:
        if size == 14:
            steps.append((text, []))
        elif size == 13:
            steps[-1][1].append(text)

    prose = " ".join(line for _, lines in steps for line in lines)
    box = 0
    if m := re.search(r"Draw (\w+)'s original herd(, counting the (\d+ )?borrowed \w+,)? as (\d+)", prose):
        box = (start[m[1]] + (int(m[3] or 1) if m[2] else 0)) / int(m[4])
        assert box.denominator == 1

    undone = []
    for heading, lines in steps:
        event = re.fullmatch(r"Undo event (\d+)", heading)
        told = {}
        for sentence in sentences(lines):
            if m := re.search(r"([(\d](?:[\d ()+−×÷]|box(?:es)?)*) = (.*)\.", sentence):
                assert value(m[1], box) == value(m[2], box), sentence
            else:
                assert "=" not in sentence, sentence
            if m := re.fullmatch(r"(\w+) had (.* = )?(.*)\.", sentence):
                told[m[1]] = value(m[3], box)
            if m := re.fullmatch(r"(\w+) began with .* = (\d+)\.", sentence):
                assert start[m[1]] == int(m[2]), sentence
            if sentence.startswith("At the end"):
                end = stages[-1][0]
                assert re.findall(r"(\w+) has (\d+)", sentence) == [(h, str(end[h])) for h in herders]
        if event:
            undone.append(int(event[1]))
            before, after = stages[undone[-1] - 1][0], stages[undone[-1]][0]
            assert told == {h: before[h] for h in herders if before[h] != after[h]}, heading
    assert undone == list(range(len(stages) - 1, 0, -1))

    table = " ".join(text for text, size in key if size == 12) + " "
    has_loan = any(loan for _, loan in stages)
    for at, (herds, loan) in enumerate(stages):
        row = [*herds.values(), *([loan] if has_loan else []), sum(start.values())]
        assert " ".join([f"event {at}" if at else "the start", *map(str, row), ""]) in table


def check(level, seed):
    options = ["--level", level, "--seed", str(seed), "--out", "story.svg", "--key", "key.svg"]
    subprocess.run([os.environ["PROGRAM"], *options], check=True, timeout=60)

    story, ending = " ".join(text for text, size in texts("story.svg") if size == 16).split("At the end")
    events, facts = sentences([story]), sentences([ending])
    herders = re.findall(NAME, events.pop(0))
    visitors = re.findall(NAME, events.pop(0)) if "to visit, bringing no" in events[0] else []

    start = only_solution(herders, herders + visitors, events, facts)
    stages = play(events, start, 1)
    for herds, loan in stages:
        assert all(herd >= 0 and herd == int(herd) for herd in herds.values()), herds
        assert sum(herds.values()) - loan == sum(start.values())
    check_key(texts("key.svg"), herders, stages)


seeds = int(sys.argv[1]) if len(sys.argv) > 1 else 150
for level in ["easy", "medium", "hard"]:
    for seed in [*range(seeds), 2**32 - 1]:
        try:
            check(level, seed)
        except Exception:
            print(f"level {level}, seed {seed}:", file=sys.stderr)
            raise
