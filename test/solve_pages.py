#!/usr/bin/env python3
"""Reads the built program's pages as a pupil would, and checks them by other means.

It knows only the printed words. Each story becomes linear equations in the starting herds, which
must have exactly one solution. That is then played forward, and compared with the key.
The same riddle is also made with --text, and on Letter, and has to say the same.
"""
import os
import re
import subprocess
import sys
from collections import namedtuple
from fractions import Fraction
from itertools import groupby
from pathlib import Path
from xml.etree import ElementTree

COUNTING = ["one", "two", "three", "four", "five", "six", "seven", "eight", "nine", "ten", "eleven"]
NUMBERS = {"just": 1, "twice": 2} | {word: number for number, word in enumerate(COUNTING, 1)}
PARTS = {"half": 2, "third": 3, "quarter": 4, "fifth": 5, "sixth": 6, "seventh": 7, "eighth": 8, "ninth": 9,
         "tenth": 10, "eleventh": 11, "twelfth": 12}
HINT = "Start at the end, and work backward."
NAME = r"[A-ZÀ-Þ]\w+"
AMOUNT = r"\(?(?:\d+ (?:box|boxes|units?)(?: \+ \d+)?|\d+)\)?"
LOAN = r"(?P<loan>, counting (?P<borrowed>the (?P<count>\d+ )?borrowed \w+))?"
DOUBLING = rf"(?P<giver>\w+) gives (?P<to>\w+) as many \w+ as (?P=to) already has{LOAN}, doubling (?P=to)'s herd\."
SHARE = (r"(?P<to>\w+) takes (?P<top>\w+) (?P<part>\w+?)s? of "
         r"((?P<original>\w+)'s original herd|what remains in (?P<remaining>\w+)'s herd)"
         rf"{LOAN}(, and then (?P<extra>\d+) more from (?P<source>\w+))?\.")

# A story as it was printed, and the stages that its only solution goes through.
Story = namedtuple("Story", "animals herders events facts stages")
Line = namedtuple("Line", "text size style x y")
Step = namedtuple("Step", "heading recap sentences")
Key = namedtuple("Key", "answer steps table")


def texts(path):
    """Returns each line of text on an SVG page."""
    return [
        Line(line.text or "", int(line.get("font-size")), line.get("font-style"), int(line.get("x")), int(line.get("y")))
        for line in ElementTree.parse(path).iter("{http://www.w3.org/2000/svg}text")
    ]


def joined(lines, size):
    return " ".join(line.text for line in lines if line.size == size)


def sentences(lines):
    return re.findall(r"\S.*?\.(?= |$)", " ".join(lines))


def play(events, start, one):
    """Returns the herds and the loan at each stage. A count is a multiple of `one`."""
    herds, owed = dict(start), {}
    stages = [(dict(herds), 0)]
    for event in events:
        if m := re.fullmatch(r"To make the next division work, (\w+) borrows (\d+) \w+ from a trader\.", event):
            assert not owed
            owed[m[1]] = int(m[2])
            herds[m[1]] += one * int(m[2])
        elif m := re.fullmatch(r"(\w+) returns the (\d+ )?borrowed \w+ to the trader\.", event):
            assert owed.pop(m[1]) == int(m[2] or 1)
            herds[m[1]] -= one * int(m[2] or 1)
        else:
            giver, receiver, moved = transfer(event, start, herds, owed, one)
            herds[giver] -= moved
            herds[receiver] += moved
        stages.append((dict(herds), sum(owed.values())))
    assert not owed, "a loan was never returned"
    return stages


def loan_told(sentence):
    """How many borrowed animals a share or a doubling says that it counts."""
    return int(sentence["count"] or 1) if sentence["loan"] else 0


def transfer(event, start, herds, owed, one):
    if m := re.fullmatch(r"(\w+) gives (\w+) (\d+) \w+\.", event):
        return m[1], m[2], one * int(m[3])
    if m := re.fullmatch(DOUBLING, event):
        assert loan_told(m) == owed.get(m["to"], 0), f"the loan is unclear: {event}"
        return m["giver"], m["to"], herds[m["to"]]
    m = re.fullmatch(SHARE, event)
    assert m, f"can't read: {event}"
    giver = m["original"] or m["remaining"]
    counted = loan_told(m)
    assert counted == owed.get(giver, 0) and m["source"] in (None, giver)
    whole = start[giver] + one * counted if m["original"] else herds[giver]
    share = whole * Fraction(NUMBERS[m["top"]], PARTS[m["part"]])
    return giver, m["to"], share + one * int(m["extra"] or 0)


def gap(fact, herds, one):
    """Returns a number that's 0 if the fact is true."""
    if m := re.fullmatch(r"(\w+) has no \w+ left\.", fact):
        return herds[m[1]]
    if m := re.fullmatch(r"(\w+) has (\d+) \w+\.", fact):
        return herds[m[1]] - one * int(m[2])
    if m := re.fullmatch(r"(\w+) has (\d+) \w+ more than (\w+)\.", fact):
        return herds[m[1]] - herds[m[3]] - one * int(m[2])
    if m := re.fullmatch(r"(\w+) has (\w+)( times)? as many \w+ as (\w+)\.", fact):
        return herds[m[1]] - NUMBERS[m[2]] * herds[m[4]]
    m = re.fullmatch(r"Together, (.*) have (\d+) \w+\.", fact)
    assert m, f"can't read: {fact}"
    return sum(herds[name] for name in re.findall(NAME, m[1])) - one * int(m[2])


def only_solution(herders, everyone, events, facts, spare):
    def gaps(start, one):
        end = play(events, {name: start.get(name, 0) for name in everyone}, one)[-1][0]
        return [Fraction(gap(fact, end, one)) for fact in facts]

    # The story is linear, so each herder's column comes from playing it with one animal.
    columns = [gaps({herder: 1}, 0) for herder in herders] + [[-g for g in gaps({}, 1)]]
    rows = [list(row) for row in zip(*columns)]
    assert len(rows) == len(herders) + spare, "a fact is missing, or one is spare"
    for at in range(len(herders)):
        pivot = next((i for i in range(at, len(rows)) if rows[i][at]), None)
        assert pivot is not None, "the facts allow more than one start"
        rows[at], rows[pivot] = rows[pivot], rows[at]
        rows[at] = [x / rows[at][at] for x in rows[at]]
        for i, row in enumerate(rows):
            if i != at:
                rows[i] = [x - row[at] * y for x, y in zip(row, rows[at])]
    assert not any(row[-1] for row in rows[len(herders):]), "the facts disagree"
    return {name: 0 for name in everyone} | {name: row[-1] for name, row in zip(herders, rows)}


def value(expression, box):
    expression = re.sub(r"(\d+) (box(es)?|units?)", rf"(\1 * {box})", expression)
    expression = expression.translate(str.maketrans("−×÷", "-*/"))
    assert re.fullmatch(r"[\d ()+*/-]+", expression), expression
    return eval(re.sub(r"\d+", r"Fraction(\g<0>)", expression))


def boxes_and_animals(amount):
    return value(amount, 1) - value(amount, 0), value(amount, 0)


def listed(items):
    return " and ".join(filter(None, [", ".join(items[:-1]), items[-1]]))


def says(sentence, box, pattern, *numbers):
    """Whether a sentence fits a pattern, with an amount that's worth the next number at each #."""
    m = re.fullmatch(f"({AMOUNT})".join(map(re.escape, pattern.split("#"))), sentence)
    return m is not None and [value(amount, box) for amount in m.groups()] == list(numbers)


def check_sentences(step, box, truths):
    """Each sum has to work out as it's written, and each sentence has to be one of the truths."""
    for sentence in step.sentences:
        if m := re.search(r"([(\d](?:[\d ()+−×÷]|box(?:es)?)*) = (.*)\.", sentence):
            assert value(m[1], box) == value(m[2], box), sentence
        else:
            assert "=" not in sentence, sentence
        assert any(says(sentence, box, *truth) for truth in truths), f"{step.heading}: {sentence}"


def check_ending(step, story):
    assert step.heading == "Start from the end" and step.recap == " ".join(story.facts)
    counts = [re.fullmatch(r"(\w+) has (\d+ \w+|no \w+ left)\.", fact) for fact in story.facts]
    if {count[1] for count in counts if count} == set(story.herders):
        assert not step.sentences
        return

    end = story.stages[-1][0]
    yardstick = re.fullmatch(r"Call (\w+)'s herd 1 unit\.", step.sentences[0])[1]
    others = [herder for herder in story.herders if herder != yardstick]
    truths = [
        (f"Call {yardstick}'s herd 1 unit.",),
        (listed([f"{herder} has #" for herder in others]) + ".", *(end[herder] for herder in others)),
        (f"At the end, {listed([f'{herder} has {end[herder]}' for herder in story.herders])}.",),
    ]
    assert step.sentences[-1].startswith("At the end")

    # A unit may only be measured by a count that the story revealed.
    counted, amount, count = re.fullmatch(rf"(.*?) ({AMOUNT}), which is (\d+)\.", step.sentences[2]).groups()
    revealed = "Together, .* have" if counted == "Together they have" else counted
    assert any(re.fullmatch(rf"{revealed} {count} \w+\.", fact) for fact in story.facts)
    units, animals = boxes_and_animals(amount)
    truths.append((f"{counted} #, which is {count}.", int(count)))
    assert amount == "1 unit" or step.sentences[3].startswith("So 1 unit is")
    for way in [f"({count} − {animals}) ÷ {units}", f"{count} − {animals}", f"{count} ÷ {units}"]:
        truths.append((f"So 1 unit is {way} = {end[yardstick]}.",))
    check_sentences(step, end[yardstick], truths)


def share_truths(share, story, before, after, box):
    giver, extra = share["original"] or share["remaining"], int(share["extra"] or 0)
    top, parts = NUMBERS[share["top"]], PARTS[share["part"]]
    taken = before[giver] - after[giver] - extra
    left, part = after[giver] + extra, taken / top
    more = f", and {extra} more" if extra else ""
    truths = [
        (f"{share['to']} took # − # = #.", before[giver], after[giver], taken + extra),
        (f"Put back the extra {extra}: # + {extra} = #.", after[giver], left),
        (f"Put back the extra {extra}: #.", left),
    ]

    if share["original"] and box:
        loan = f", counting {share['borrowed']}," if share["loan"] else ""
        truths += [
            (f"Draw {giver}'s original herd{loan} as {part * parts / box} equal boxes.",),
            (f"{share['to']} took {share['top']} {share['part']}{'s' * (top > 1)}, which is #{more}.", taken),
        ]

    # Counting the parts that are left only works on a fraction of the herd as it stands.
    if part * parts == before[giver]:
        subject, kept = "That" if extra else f"What {giver} kept", parts - top
        kept_parts = f"{COUNTING[kept - 1]} {share['part']}{'s' * (kept > 1)}"
        truths += [
            (f"{subject} is {kept_parts} of the herd.",),
            (f"{subject} is {kept_parts}, so one {share['part']} is # ÷ {kept} = #.", left, part),
            (f"{giver} had {parts} × # = #.", part, before[giver]),
        ]
    return truths


def check_undoing(step, number, story, box):
    """Returns what the step says that each herder had."""
    event, before, after = story.events[number - 1], story.stages[number - 1][0], story.stages[number][0]
    assert step.heading == f"Undo event {number}" and step.recap == event

    truths = []
    for herder in story.herders:
        change = before[herder] - after[herder]
        truths += [
            (f"{herder} had #.", before[herder]),
            (f"{herder} had # {'+' if change > 0 else '−'} # = #.", after[herder], abs(change), before[herder]),
        ]
    if m := re.search(r"doubling (\w+)'s herd", event):
        truths.append((f"The gift is half of {m[1]}'s herd: # ÷ 2 = #.", after[m[1]], before[m[1]]))
    if m := re.fullmatch(SHARE, event):
        truths += share_truths(m, story, before, after, box)
    check_sentences(step, box, truths)

    told = {m[1]: m[3] for s in step.sentences if (m := re.fullmatch(r"(\w+) had (.* = )?(.*)\.", s))}
    assert set(told) == {herder for herder in story.herders if before[herder] != after[herder]}, step.heading
    return told


def check_measuring(step, story, drawing, box, told):
    """`told` has the start of each herd that ever changes, as the steps before this one found it."""
    assert step.heading == "Measure a box" and not step.recap
    start, owner, drawn = story.stages[0][0], drawing["owner"], int(drawing["boxes"])
    spare = drawn - boxes_and_animals(told[owner])[0]
    truths = [
        (f"{owner}'s original herd is {told[owner]}.",),
        (f"With {drawing['borrowed']}, it's #.", drawn * box),
        (f"We drew that as {drawn} boxes, so the other {spare} box{'es' * (spare > 1)} must hold {spare * box}.",),
        (f"One box holds {spare * box} ÷ {spare} = {box}.",),
    ]
    assert spare == 1 or any(sentence.startswith("One box holds") for sentence in step.sentences)
    for herder in told:
        boxes, animals = boxes_and_animals(told[herder])
        if boxes:
            began = f"{herder} began with {boxes} × {box}{f' + {animals}' if animals else ''} = {start[herder]}."
            assert began in step.sentences
            truths.append((began,))
    check_sentences(step, box, truths)


def check_steps(steps, story):
    prose = " ".join(sentence for step in steps for sentence in step.sentences)
    drawing = re.search(
        r"Draw (?P<owner>\w+)'s original herd"
        r"(, counting (?P<borrowed>the (?P<count>\d+ )?borrowed \w+),)? as (?P<boxes>\d+)", prose)
    box = 0
    if drawing:
        borrowed = int(drawing["count"] or 1) if drawing["borrowed"] else 0
        box = (story.stages[0][0][drawing["owner"]] + borrowed) / int(drawing["boxes"])
        assert box.denominator == 1 and int(drawing["boxes"]) <= 24
    assert len(steps) == 1 + len(story.events) + bool(drawing)

    check_ending(steps[0], story)
    told = {}
    for step, number in zip(steps[1:], range(len(story.events), 0, -1)):
        told |= check_undoing(step, number, story, box)
    if drawing:
        check_measuring(steps[-1], story, drawing, box, told)


def check_key(key, story):
    start = story.stages[0][0]
    assert key.answer == f"At the start, {listed([f'{h} had {start[h]} {story.animals}' for h in story.herders])}."
    check_steps(key.steps, story)

    has_loan = any(loan for _, loan in story.stages)
    table = [["After", *start, *(["On loan", "All but loans"] if has_loan else ["In all"])]]
    for at, (herds, loan) in enumerate(story.stages):
        row = [*herds.values(), *([loan] if has_loan else []), sum(start.values())]
        table.append([f"event {at}" if at else "the start", *map(str, row)])
    assert key.table == table


def check_sums_are_whole(lines):
    """Each sum or amount that's found when the lines are read as one has to lie within a line."""
    text = "\n".join(line.text for line in lines if line.size == 13)
    term = r"\(?\d+(?: (?:equal )?(?:box(?:es)?|units?))?\)*"
    for found in re.finditer(rf"{term}(?: [+−×÷=] {term})*", text.replace("\n", " ")):
        assert "\n" not in text[found.start():found.end()], f"a line breaks in {found[0]}"


def key_from_svg(lines, is_own):
    # Each heading is followed by the lines of its step. The last is the table's.
    sections = []
    for line in lines:
        if line.size == 14:
            sections.append([])
        if sections:
            sections[-1].append(line)

    steps = []
    for section in sections[:-1]:
        recap = " ".join(line.text for line in section if line.style == "italic")
        steps.append(Step(section[0].text, recap, sentences([joined(section, 13)])))

    cells = sorted((line for line in sections[-1] if line.size == 12), key=lambda line: (line.y, line.x))
    rows = [list(row) for _, row in groupby(cells, lambda line: line.y)]
    if is_own and rows[1][0].text != "the start":  # Long names take turns on two lines.
        rows[:2] = [sorted(rows[0] + rows[1], key=lambda line: line.x)]
    assert len({tuple(cell.x for cell in row) for row in rows}) == 1, "the columns don't line up"
    return Key(joined(lines, 15), steps, [[cell.text for cell in row] for row in rows])


def key_from_text(text):
    answer, *paragraphs, table, _ = text.split("\n\n")
    steps = []
    for paragraph in paragraphs:
        first, *lines = paragraph.split("\n  ")
        heading, _, recap = first.partition(": ")
        steps.append(Step(heading, recap, sentences(lines)))
    return Key(answer, steps, [re.split(r"  +", row) for row in table.split("\n  ")[1:]])


def check_text_story(text, page, opening, story):
    numbered = [f"{number}. {event}" for number, event in enumerate(story.events, 1)]
    facts = ["At the end:", *(f"- {fact}" for fact in story.facts)]
    *paragraphs, glossary, footer = text.split("\n\n")
    assert paragraphs == [joined(page, 30), opening, "\n".join(numbered), "\n".join(facts), joined(page, 17)]
    assert glossary in joined(page, 12) and footer == joined(page, 10) + "\n"


def check_letter(command):
    """On Letter, each page has the same lines in the same places, apart from its footer and the hint
    in its working space. They're centered, and the view has the paper's shape."""
    subprocess.run([*command, "--paper", "letter", "--out", "letter-story.svg", "--key", "letter-key.svg"],
                   check=True, timeout=60)
    for name in ["story.svg", "key.svg"]:
        (*on_a4, a4_footer), (*on_letter, footer) = texts(name), texts(f"letter-{name}")
        assert footer.text == a4_footer.text
        assert on_letter in (on_a4, [line for line in on_a4 if line.text != HINT])

        page = ElementTree.parse(f"letter-{name}").getroot()
        left, top, width, height = map(int, page.get("viewBox").split())
        assert (page.get("width"), page.get("height")) == ("816", "1056")
        assert abs(width - height * 816 / 1056) < 1 and abs((52 - left) - (left + width - 742)) <= 1
        assert top == 0 and max(line.y for line in on_letter) < footer.y < height
        is_full = footer.y - on_letter[-1].y <= 30
        assert name == "key.svg" or height == 1056 or "--story" in command and is_full, "the story keeps its type sizes"


def check(level, seed, story_file=None, spare=0):
    """Returns the story that the pages tell. `spare` is how many more facts the file lists than it needs."""
    own = ["--story", story_file] if story_file else []
    command = [os.environ["PROGRAM"], *own, "--level", level, "--seed", str(seed)]
    subprocess.run([*command, "--out", "story.svg", "--key", "key.svg"], check=True, timeout=60)
    subprocess.run([*command, "--text", "--out", "story.txt", "--key", "key.txt"], check=True, timeout=60)

    page = texts("story.svg")
    telling, ending = joined(page, 16).split("At the end")
    events, facts = sentences([telling]), sentences([ending])
    opening = [events.pop(0)]
    if "to visit, bringing no" in events[0]:
        opening.append(events.pop(0))
    herders, everyone = re.findall(NAME, opening[0]), re.findall(NAME, " ".join(opening))
    assert re.findall(NAME, joined(page, 17)) == ["How", *herders], "the question asks for each herder"

    start = only_solution(herders, everyone, events, facts, spare)
    stages = play(events, start, 1)
    for herds, loan in stages:
        assert all(herd >= 0 and herd == int(herd) for herd in herds.values()), herds
        assert sum(herds.values()) - loan == sum(start.values())

    story = Story(re.search(r"a herd of (\w+)", opening[0])[1], herders, events, facts, stages)
    key_page, key_text = texts("key.svg"), Path("key.txt").read_text("utf-8")
    key = key_from_svg(key_page, bool(own))
    check_key(key, story)
    check_sums_are_whole(key_page)
    assert key_from_text(key_text) == key
    check_text_story(Path("story.txt").read_text("utf-8"), page, " ".join(opening), story)

    footer = f"Sharing Out the Herd: {'own story, ' if own else ''}level {level}, seed {seed}"
    assert joined(page, 10) == joined(key_page, 10) == key_text.splitlines()[-1] == footer
    assert joined(key_page, 24) == f"Key: {joined(page, 30)}"
    check_letter(command)
    return story


if __name__ == "__main__":
    seeds = int(sys.argv[1]) if len(sys.argv) > 1 else 150
    for level in ["easy", "medium", "hard"]:
        for seed in [*range(seeds), 2**32 - 1]:
            try:
                check(level, seed)
            except Exception:
                print(f"level {level}, seed {seed}:", file=sys.stderr)
                raise
