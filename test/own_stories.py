#!/usr/bin/env python3
"""Makes up teachers' stories, and compares the built program with a slow model of the rules.

The model tries every start. If none fits, the program has to give the right refusal. Otherwise
consecutive seeds have to give the model's starts, and the pages have to pass solve_pages.py.
Each story that fits is then given tell lines, which may change only its final facts.
"""
import os
import random
import re
import subprocess
import sys
from collections import Counter, namedtuple
from fractions import Fraction
from itertools import product
from pathlib import Path

sys.dont_write_bytecode = True
import solve_pages

LIMITS = {"easy": 40, "medium": 60, "hard": 72}
NAMES = ["Al", "Zoë", "Élodie", "Maximilian", "Omar", "Ines", "WWWWWWWWWW", "ÆÆÆÆÆÆÆÆÆÆ", "Þór", "Bartolomeo"]
FRACTIONS = sorted({Fraction(top, parts) for parts in range(2, 13) for top in range(1, parts)})

# `kind` is gives, doubles, borrows, repays, original or remainder. A share's `count` is its extra.
Event = namedtuple("Event", "kind giver taker count fraction", defaults=[None, 0, None])


def written(event):
    kind, giver, taker, count, fraction = event
    if fraction:
        return f"{taker} takes {fraction} of {giver}'s {kind}" + (f" and {count} more" if count else "")
    return " ".join(str(word) for word in [giver, kind, taker, count if kind != "repays" else 0] if word)


def play(events, start, limit):
    """Returns the stages, as far as they keep the first three rules."""
    herds, owed = Counter(start), Counter()
    stages = [dict(herds)]
    for at, (kind, giver, taker, count, fraction) in enumerate(events):
        if kind in ("borrows", "repays"):
            if kind == "borrows" and at + 1 < len(events):
                share = events[at + 1]
                without = start[giver] if share.kind == "original" else herds[giver]
                if (without * share.fraction).denominator == 1:
                    break
            owed[giver] = count if kind == "borrows" else 0
            herds[giver] += count if kind == "borrows" else -count
        else:
            if fraction:
                moved = fraction * (start[giver] + owed[giver] if kind == "original" else herds[giver])
            else:
                moved = count if kind == "gives" else herds[taker]
            if moved < 1 or moved != int(moved):
                break
            moved = int(moved) + (count if fraction else 0)
            herds[giver] -= moved
            herds[taker] += moved
        if not all(0 <= herds[herder] <= limit for herder in start):
            break
        stages.append(dict(herds))
    return stages


def loan_at(events, at):
    """How many borrowed animals the giver of an event has."""
    loans = [event for event in events[:at] if event.kind in ("borrows", "repays") and event.giver == events[at].giver]
    return loans[-1].count if loans and loans[-1].kind == "borrows" else 0


def is_untouched(events, at):
    return not any(event.taker and events[at].giver in (event.giver, event.taker) for event in events[:at])


def is_of_original(events, at):
    return events[at].fraction and (events[at].kind == "original" or is_untouched(events, at))


def undoes(events, herders, end, boxes, boxed):
    """Whether bars of whole boxes and whole animals lead back to the start. A bar is [boxes, animals]."""
    bars = {herder: [0, end[herder]] for herder in herders}
    for at, (kind, giver, taker, count, fraction) in reversed(list(enumerate(events))):
        if at in boxed:
            moved = [boxes * fraction, count]
        elif kind == "original" and not is_untouched(events, at):
            return False
        elif fraction:
            odds = fraction / (1 - fraction)
            moved = [bars[giver][0] * odds, (bars[giver][1] + count) * odds + count]
        elif kind == "doubles":
            moved = [Fraction(number, 2) for number in bars[taker]]
        else:
            moved = [0, -count if kind == "borrows" else count]

        for herder, sign in [(giver, 1), (taker, -1)]:
            if herder in bars:
                bars[herder] = [had + sign * change for had, change in zip(bars[herder], moved)]
        if any(number < 0 or number != int(number) for bar in bars.values() for number in bar):
            return False
    return bars[herders[0]][0] < boxes


def boxes_needed(events, start, end):
    """How many boxes the key has to draw the first herd as, or None if the start can't be worked backward.

    A share of an untouched herd may be undone either way. It's in boxes only beside later shares, and if they allow it.
    """
    herders = list(start)
    if undoes(events, herders, end, 1, []):
        return 1

    shares = [at for at, event in enumerate(events)
              if is_of_original(events, at) and event.giver == herders[0] and event.taker not in herders]
    later = [at for at in shares if not is_untouched(events, at)]
    for boxed, boxes in product([shares, later], range(2, 25)):
        loans = {loan_at(events, at) for at in boxed}
        if len(loans) == 1 and (start[herders[0]] + loans.pop()) % boxes == 0 and undoes(events, herders, end, boxes, boxed):
            return boxes
    return None


def expected(given, events, limit):
    """Returns the starts that fit, with their boxes, or else what the refusal has to say. Every other line is blank."""
    playable = []
    for herds in product(*([herd] if herd is not None else range(6, limit + 1) for herd in given.values())):
        start = dict(zip(given, herds))
        wrong = [at for at, herd in enumerate(herds) if not 6 <= herd <= limit]
        stages = play(events, start, limit)
        if not wrong and len(stages) > len(events):
            playable.append((start, stages[-1]))
        elif None not in given.values():
            return f"herd: line {2 * (wrong[0] if wrong else len(given) + len(stages) - 1) + 1}: "

    fits = {tuple(start.values()): boxes for start, end in playable if (boxes := boxes_needed(events, start, end))}
    return fits or ("can't be worked backward: " if playable else "no starting herds fit")


def any_event(rng, herders, people, events, room):
    """Returns one event, or a loan with its share. `room` is how many more events the story has."""
    loans = [event for event in events if event.kind in ("borrows", "repays")]
    debt = loans[-1] if loans and loans[-1].kind == "borrows" else None
    if debt and (room == 1 or rng.random() < 0.5):
        return [debt._replace(kind="repays")]

    giver = rng.choice([herders[0], *herders])
    taker = rng.choice([person for person in people if person != giver])
    fraction = rng.choice(FRACTIONS) if rng.random() < 0.6 else Fraction(1, rng.randint(2, 6))
    share = Event(rng.choice(["original", "remainder"]), giver, taker, rng.choice([0, 0, 0, 1, 2, 11]), fraction)
    choices = [[share]] * 16 + [[Event("gives", giver, taker, rng.randint(1, 30))]]
    if taker in herders:
        choices += [[Event("doubles", giver, taker)]] * 4
    if not debt and room >= 3:
        choices += [[Event("borrows", giver, count=rng.randint(1, 2)), share]] * 8
    return rng.choice(choices)


def any_story(rng, limit):
    """Most events are chosen to suit a hidden start, or else hardly any story would fit."""
    people = rng.sample(NAMES, 6)
    herders = people[:rng.randint(1, 3)]
    start = {herder: rng.choice([rng.randint(6, limit), 12, 24, 23, 36]) for herder in herders}
    events, size = [], rng.randint(1, 7)
    while len(events) < size:
        for _ in range(1 if rng.random() < 0.05 else 200):
            longer = events + any_event(rng, herders, people, events, size - len(events))
            if len(play(longer, start, limit)) > len(longer):
                break
        events = longer

    # The model would be slow with three starts to find.
    unknown = rng.sample(herders, min(len(herders), rng.choice([0, 1, 1, 1, 2])))
    if rng.random() < 0.05:
        start[rng.choice(herders)] = rng.choice([0, 5, limit + 1])
    return {herder: None if herder in unknown else herd for herder, herd in start.items()}, events


def any_bequest(rng, limit):
    """Visitors take shares of the first herd, both before and after it changes, which few other stories have."""
    while True:
        people = rng.sample(NAMES, 6)
        herders = people[:rng.randint(1, 2)]
        loan = [Event("borrows", people[0], count=rng.randint(1, 2))] if rng.random() < 0.4 else []
        whole = rng.choice([herd for herd in [24, 28, 30, 33, 36, 40, 42, 44, 56, 60, 70, 72] if herd <= limit])
        start = {herder: rng.randint(6, limit) for herder in herders}
        start[people[0]] = whole - sum(event.count for event in loan)
        parts = [fraction for fraction in FRACTIONS if whole % fraction.denominator == 0]
        events = loan + [Event("original", people[0], heir, rng.choice([0, 0, 0, 1, 2]), rng.choice(parts))
                         for heir in people[2:rng.randint(4, 5)]]
        if rng.random() < 0.5:
            other = rng.choice([Event("gives", people[0], people[1], rng.randint(1, 6)),
                                Event("remainder", people[0], people[1], 0, Fraction(1, rng.randint(2, 4))),
                                *(Event("doubles", herder, people[0]) for herder in herders[1:])])
            events.insert(rng.randint(len(loan) + 1, len(events)), other)
        if loan:
            events.insert(rng.choice([2, len(events), len(events)]), loan[0]._replace(kind="repays"))
        if len(play(events, start, limit)) > len(events):
            return start | {people[0]: rng.choice([None, start[people[0]]])}, events


def heard(sentence):
    """The event that a printed sentence tells. A loan's size is checked by solve_pages.py when it's repaid."""
    if m := re.fullmatch(solve_pages.SHARE, sentence):
        fraction = Fraction(solve_pages.NUMBERS[m["top"]], solve_pages.PARTS[m["part"]])
        kind = "original" if m["original"] else "remainder"
        return Event(kind, m["original"] or m["remaining"], m["to"], int(m["extra"] or 0), fraction)
    if m := re.search(r"(\w+) borrows (\d)", sentence):
        return Event("borrows", m[1], count=int(m[2]))
    if m := re.match(r"(\w+) returns the (2)?", sentence):
        return Event("repays", m[1], count=int(m[2] or 1))
    m = re.match(r"(\w+) gives (\w+) (\d+)?", sentence)
    return Event("gives", m[1], m[2], int(m[3])) if m[3] else Event("doubles", m[1], m[2])


def run(level, seed):
    options = ["--story", "own.txt", "--level", level, "--seed", str(seed), "--text", "--key", "/dev/stdout"]
    return subprocess.run([os.environ["PROGRAM"], *options], capture_output=True, encoding="utf-8", timeout=60)


def answer(level, seed, fits):
    """Returns the key's start, which has to fit, and to be worked out with the model's boxes."""
    done = run(level, seed)
    assert done.returncode == 0, done.stderr
    start = tuple(map(int, re.findall(r"\d+", re.search("At the start, .*", done.stdout)[0])))
    drawn = re.search(r"(\d+) equal boxes", done.stdout)
    assert (int(drawn[1]) if drawn else 1) == fits.get(start), (level, start, drawn, fits)
    return start


def sentence_for(subject, story):
    """What a tell line has to say, going by the herds that the story ended with before it had any."""
    end, animals = story.stages[-1][0], story.animals
    count = sum(end[herder] for herder in story.herders) if subject == "total" else end[subject]
    counted = f"{count} {animals.removesuffix('s') if count == 1 else animals}"
    if subject == "total":
        return f"Together, {solve_pages.listed(story.herders)} have {counted}."
    return f"{subject} has {counted}." if count else f"{subject} has no {animals} left."


def check_tells(rng, level, seed, story):
    """Adds tell lines to the file that gave `story`, and returns what became of them."""
    subjects = story.herders + ["total"] * (len(story.herders) > 1)
    tells = rng.sample(subjects, rng.randint(max(1, len(story.herders) - 1), len(subjects)))
    text = Path("own.txt").read_text("utf-8") + "".join(f"\ntell {subject}" for subject in tells)
    Path("own.txt").write_text(text, "utf-8")

    spare = len(tells) - len(story.herders)
    if spare < 0:
        done = run(level, seed)
        refusal = f"herd: line {len(text.splitlines())}: the story can't be worked backward from so few final facts"
        assert (done.returncode, done.stdout) == (1, "") and done.stderr.startswith(refusal), (level, done.stderr)
        return "told, but not with too few facts"

    facts = [sentence_for(subject, story) for subject in tells]
    assert solve_pages.check(level, seed, "own.txt", spare) == story._replace(facts=facts)
    return "told with a spare fact" if spare else "told"


def check(rng, make_up):
    """Returns what became of one story."""
    level, seed = rng.choice(list(LIMITS)), rng.randrange(2**31)
    given, events = make_up(rng, LIMITS[level])
    lines = [f"herder {herder} {'' if herd is None else herd}" for herder, herd in given.items()]
    Path("own.txt").write_text("\n\n".join(lines + [written(event) for event in events]), "utf-8")

    fits = expected(given, events, LIMITS[level])
    if isinstance(fits, str):
        done = run(level, seed)
        assert (done.returncode, done.stdout) == (1, "") and fits in done.stderr, (level, fits, done.stderr)
        return re.sub(r"\d+", "N", fits)

    answers = [answer(level, seed + turn, fits) for turn in range(min(len(fits), 12))]
    assert len(set(answers)) == len(answers), (level, answers, fits)
    assert answer(level, seed + len(fits), fits) == answers[0], (level, len(fits))

    story = solve_pages.check(level, seed, "own.txt")
    start = story.stages[0][0]
    assert story.herders == list(given) and tuple(start[herder] for herder in given) == answers[0]
    assert list(start) == list(dict.fromkeys([*given, *(event.taker for event in events if event.taker)]))
    assert [heard(sentence) for sentence in story.events] == [
        event._replace(kind="original") if is_of_original(events, at) else event for at, event in enumerate(events)]
    has_counts = all(re.fullmatch(r"\w+ has (\d+ \w+|no \w+ left)\.", fact) for fact in story.facts)
    assert has_counts == (level == "easy" or len(given) == 1)
    return check_tells(rng, level, seed, story)


if __name__ == "__main__":
    outcomes = Counter()
    for make_up, number in product([any_story, any_bequest], range(int(sys.argv[1]) if len(sys.argv) > 1 else 300)):
        try:
            outcomes[check(random.Random(number), make_up)] += 1
        except Exception:
            print(f"{make_up.__name__} {number}:\n{Path('own.txt').read_text('utf-8')}", file=sys.stderr)
            raise
    assert len(outcomes) == 6, outcomes
    print(dict(outcomes))
