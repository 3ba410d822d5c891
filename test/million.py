#!/usr/bin/env python3
"""Compares what the built program prints with a plain check of all million species.

It knows only what the program prints: the code book, and each species' traits.
"""
import hashlib
import itertools
import os
import re
import subprocess


def moths(*arguments):
    command = [os.environ["PROGRAM"], *arguments]
    return subprocess.run(command, check=True, capture_output=True, text=True)


def read_pile(text):
    """Returns (number, name, traits, explanation) for each card under a heading."""
    cards = re.findall(r"^#(\d+) (.*)\n  (.*)\n((?:  .*\n)*)", text, re.M)
    assert text.split("\n")[0] == f"{len(cards):,}", "the heading's count is wrong"
    return [(int(number), name, traits, why) for number, name, traits, why in cards]


def find_all(wanted):
    summary, text = moths("find", *wanted, "--all").stdout.split("TRUE MATCHES: ")
    piles = [read_pile(pile) for pile in text.split("FALSE DROPS: ")]
    check_summary(wanted, summary, len(piles[0]) + len(piles[1]))
    return piles


def read_edges(text, mark):
    """Returns the label of each edge that's drawn, and the holes that are marked on it."""
    rows = re.findall(r"^(.{12})([.|Vo]{64})$", text, re.M)
    return [(label.strip(), [hole for hole, c in enumerate(edge, 1) if c == mark]) for label, edge in rows]


def holes_of(traits):
    return sorted({hole for trait in traits for hole in code[trait]})


def observations(wanted):
    return [word.split("/") for word in wanted]


def named_traits(wanted):
    return list(dict.fromkeys("/".join(wanted).split("/")))


def check_summary(wanted, summary, fallen_count):
    needles = holes_of(named_traits(wanted))
    rows = [(label, code[label.lstrip("/")]) for label in re.findall(r"/?\w+", " ".join(wanted))]
    assert read_edges(summary, "|") == rows + [("needles", needles)]
    assert f"\n{len(needles)} needles went through 1,000,000 cards, and {fallen_count:,} fell out.\n" in summary

    common = {feature: set(code) for feature in features.values()}
    for offered in observations(wanted):
        common[features[offered[0]]] &= set(offered)
    clashes = [feature for feature, traits in common.items() if not traits]
    assert re.findall(r"No moth has more than one (.*), so none", summary) == clashes


def read_code_book():
    rows = re.findall(r"^  (\w+) +([\d ]+)$", moths("traits").stdout, re.M)
    return {trait: [int(hole) for hole in holes.split()] for trait, holes in rows}


def read_features():
    sections = [section.splitlines() for section in moths("traits").stdout.split("\n\n")[1:]]
    return {row.split()[0]: title for title, *rows in sections for row in rows}


def read_species():
    """Every moth has one season, so these four searches have to list each of them once."""
    seasons = ["spring", "summer", "autumn", "winter"]
    cards = sorted(card for season in seasons for card in find_all([season])[0])
    assert [card[0] for card in cards] == list(range(1, 1_000_001))
    assert len({card[1] for card in cards}) == 1_000_000, "two species share a name"
    return [card[1] for card in cards], [card[2] for card in cards]


code = read_code_book()
features = read_features()
names, species = read_species()

# An exhibit's labels quote the holes, the names and the traits, so no later build may change any.
digest = hashlib.sha256(repr((code, names, species)).encode()).hexdigest()
assert digest == "268a21406496db43e406f8d7fdc3223c1554deabd2b4041fd9c2dcca1361a800", digest

trait_bits = {trait: 1 << position for position, trait in enumerate(code)}
hole_bits = {trait: sum(1 << hole for hole in holes) for trait, holes in code.items()}


def union(bits, traits):
    total = 0
    for trait in traits:
        total |= bits[trait]
    return total


all_traits = [union(trait_bits, traits.split()) for traits in species]
all_notches = [union(hole_bits, traits.split()) for traits in species]


def verdict(trait, own):
    """A needle is put down to just the traits that the moth has, and that notch that hole."""
    if trait in own:
        return f"  {trait}: yes, which cut holes {' '.join(map(str, code[trait]))}\n"

    cutters = {hole: [cutter for cutter in own if hole in code[cutter]] for hole in code[trait]}
    uncut = [str(hole) for hole in sorted(cutters) if not cutters[hole]]
    if uncut:
        return f"  {trait}: NO, and the card hung on at hole{'s' * (len(uncut) > 1)} {' '.join(uncut)}\n"

    [actual] = [other for other in own if features[other] == features[trait]]
    lines = [f"    hole {hole:2} was cut by {' and '.join(blamed)}\n" for hole, blamed in cutters.items()]
    return f"  {trait}: NO, it has {actual} instead, but\n" + "".join(lines)


def last_page(pile):
    return max(1, (len(pile) + 4) // 5)


def heading(pile, page):
    shown = range(1, len(pile) + 1)[5 * page - 5 : 5 * page]
    if len(shown) == len(pile):
        return f"{len(pile):,}"
    if not shown:
        return f"{len(pile):,} (the last is on page {last_page(pile)})"
    return f"{len(pile):,} (showing {shown[0]:,} to {shown[-1]:,})"


def check_pages(words, piles):
    """A page is found from each block's counts, so it has to agree with the whole list."""
    last_pages = [last_page(pile) for pile in piles]
    for page in {1, 2} | {number for last in last_pages for number in [last // 2 + 1, last, last + 1]}:
        text = moths("find", *words, "--page", str(page)).stdout
        shown = re.findall(r"^#(\d+)", text, re.M)
        assert shown == [str(card[0]) for pile in piles for card in pile[5 * page - 5 : 5 * page]]

        headings = re.findall(r"^(?:TRUE MATCHES|FALSE DROPS): (.*)", text, re.M)
        assert headings == [heading(pile, page) for pile in piles]
        more = f"Page {page} of {max(last_pages)}. For more, use --page {page + 1} or --all."
        assert re.findall(r"^Page .*", text, re.M) == ([more] if page < max(last_pages) else [])


def plain_search(wanted):
    """Returns the numbers of the true matches and of all that fell, and what --steps has to add."""
    right = fallen = range(1, 1_000_001)
    steps = "\nSTEPS\n"
    for step, offered in enumerate(observations(wanted), 1):
        asked, gathered = union(trait_bits, offered), set()
        right = [number for number in right if all_traits[number - 1] & asked]
        for needles in [hole_bits[trait] for trait in offered]:
            gathered.update(number for number in fallen if all_notches[number - 1] & needles == needles)
        steps += f"  {step}. {'/'.join(offered)}: {len(fallen):,} went in, {len(gathered):,} fell "
        steps += f"({len(right):,} true, {len(gathered) - len(right):,} false)\n"
        fallen = gathered
    return right, fallen, steps


def check_search(wanted):
    right, fallen, steps = plain_search(wanted)
    matches, false_drops = find_all(wanted)
    assert [card[0] for card in matches] == right, wanted
    assert [card[0] for card in false_drops] == sorted(fallen - set(right)), wanted
    for number, _, traits, _ in matches + false_drops:
        assert traits == species[number - 1]
    named = named_traits(wanted)
    for _, _, traits, why in false_drops:
        assert why == "".join(verdict(trait, traits.split()) for trait in named)
    check_pages(wanted, [matches, false_drops])

    for options in [[], ["--page", "2"], ["--all", "--time"]]:
        expected = moths("find", *wanted, *options).stdout.replace("\nTRUE", steps + "\nTRUE")
        assert moths("find", *wanted, *options, "--steps").stdout == expected, wanted


def check_not(wanted, word):
    """It prints what it would without --not, less the moths that have those traits, and one more line."""
    ruled_out, words = named_traits([word.lower()]), [*wanted, "--not", word]
    asked, fallen = union(trait_bits, ruled_out), find_all(wanted)
    left = [[card for card in pile if not all_traits[card[0] - 1] & asked] for pile in fallen]
    put_aside = [card for pile in fallen for card in pile if all_traits[card[0] - 1] & asked]
    line = f"\nNot {'/'.join(ruled_out)}: {len(put_aside):,} put aside, {sum(map(len, left)):,} left.\n"

    for options in [["--all"], ["--all", "--steps", "--time"]]:
        summary, text = moths("find", *words, *options).stdout.split("\nTRUE MATCHES: ")
        assert summary == moths("find", *wanted, *options).stdout.split("\nTRUE MATCHES: ")[0] + line, words
        assert [read_pile(pile) for pile in text.split("FALSE DROPS: ")] == left, words
    check_pages(words, left)


def check_card(number):
    """A card that's drawn is the one that searches list."""
    text, own = moths("card", str(number)).stdout, species[number - 1].split()
    assert text.startswith(f"#{number} {names[number - 1]}\n")
    assert read_edges(text, "V") == [(trait, code[trait]) for trait in own] + [("the card", holes_of(own))]


for number in [*range(1, 1_000_000, 9973), 1_000_000]:
    check_card(number)

check_search(["oak"])
check_search(["banded", "summer", "oak"])
check_search(["summer", "winter"])
check_search(list(code))
for number in [1, 64, 65, 1_000_000]:
    check_search(species[number - 1].split())
    check_search(species[number - 1].split()[3:7])

check_search("spotted gray/brown dusk/night oak".split())
check_search("gray/brown brown/black eyed".split())
check_search("gray/brown brown/black black/gray dusk/night dawn/day".split())

# Each of these words offers every trait of its feature.
any_trait = ["/".join(traits) for _, traits in itertools.groupby(code, features.get)]
check_search(["eyed", "green", "oak", *any_trait])

# The largest search that's allowed has 100 observations, each with nearly every food plant.
foods = any_trait[-1].split("/")
largest = ["/".join(offered) for size in [24, 23, 22] for offered in itertools.combinations(foods, size)][:100]
check_search(["eyed", "green", *largest[:1:-1]])

# Needling for oak would lose 680 of the first search's true matches.
check_search(["eyed", "green"])
check_not(["eyed", "green"], "oak")
check_not(["oak"], "oak")
check_not("spotted gray/brown dusk/night oak".split(), "Brown/BLACK/brown")
check_not(["summer", "winter"], "summer")
check_not(["banded", "summer", "oak"], any_trait[-1])

# The word after --not isn't one of the 100.
check_not(["eyed", "green", *largest[:1:-1]], "tiny/giant")

# However it's asked, the same question gets the same answer.
answer = moths("find", "eyed", "green").stdout
for words in ["eyed green", "EYED Green eyed", "eyed green --time", "--page 1 eyed green"]:
    assert moths("find", *words.split()).stdout == answer, words
assert [[card[:3] for card in pile] for pile in find_all(["green", "eyed"])] == [
    [card[:3] for card in pile] for pile in find_all(["eyed", "green"])
]


def search_ms(*words):
    """The best of five allows for a busy machine."""
    logs = [moths("find", *words, "--time").stderr for _ in range(5)]
    times = [re.fullmatch(r"the search took ([\d.]+)(ms|s)\n", log).groups() for log in logs]
    return min(float(number) * {"ms": 1, "s": 1000}[unit] for number, unit in times)


assert search_ms("dawn") < 25
assert search_ms("dawn", "--not", "oak/birch") < 25

# The build that scripts get is over ten times slower than the one from `stet build`.
assert search_ms(*any_trait) < 150
assert search_ms("dawn", "--not", any_trait[-1]) < 150

# The steps cost about one more search. A search for each of them would cost fifty.
assert search_ms(*largest, "--steps") < 10 * search_ms(*largest)
