#!/usr/bin/env python3
"""Compares what the built program prints with a plain check of all million species.

It knows only what the program prints: the code book, and each species' traits.
"""
import os
import re
import subprocess


def moths(*arguments):
    command = [os.environ["PROGRAM"], *arguments]
    return subprocess.run(command, check=True, capture_output=True, text=True)


def read_pile(text):
    """Returns (number, name, traits, explanation) for each card under a heading."""
    cards = re.findall(r"^#(\d+) (.*)\n  (.*)\n((?:  .*\n)*)", text, re.M)
    assert text.split("\n")[0] == f"{len(cards):,}", "the heading's count is wrong"
    return [(int(number), name, traits, why) for number, name, traits, why in cards]


def find_all(wanted):
    _, piles = moths("find", *wanted, "--all").stdout.split("TRUE MATCHES: ")
    return [read_pile(pile) for pile in piles.split("FALSE DROPS: ")]


def read_code_book():
    rows = re.findall(r"^  (\w+) +([\d ]+)$", moths("traits").stdout, re.M)
    return {trait: [int(hole) for hole in holes.split()] for trait, holes in rows}


def read_species():
    """Every moth has one season, so these four searches have to list each of them once."""
    seasons = ["spring", "summer", "autumn", "winter"]
    cards = sorted(card for season in seasons for card in find_all([season])[0])
    assert [card[0] for card in cards] == list(range(1, 1_000_001))
    assert len({card[1] for card in cards}) == 1_000_000, "two species share a name"
    return [card[2] for card in cards]


code = read_code_book()
species = read_species()
trait_bits = {trait: 1 << position for position, trait in enumerate(code)}
hole_bits = {trait: sum(1 << hole for hole in holes) for trait, holes in code.items()}


def union(bits, traits):
    total = 0
    for trait in traits:
        total |= bits[trait]
    return total


all_traits = [union(trait_bits, traits.split()) for traits in species]
all_notches = [union(hole_bits, traits.split()) for traits in species]


def check_explanation(wanted, own, why):
    """Each needle has to be put down to traits that the moth has, and that notch that hole."""
    explained = set()
    for trait, holes in re.findall(r"(\w+): yes, which cut holes (.*)", why):
        assert trait in own and [int(hole) for hole in holes.split()] == code[trait]
        explained.update(code[trait])

    for hole, traits in re.findall(r"hole +(\d+) was cut by (.*)", why):
        assert traits.split(" and ") == [trait for trait in own if int(hole) in code[trait]]
        explained.add(int(hole))

    assert explained == {hole for trait in wanted for hole in code[trait]}
    assert re.findall(r"(\w+): NO", why) == [trait for trait in wanted if trait not in own]


def check_pages(wanted, piles):
    """A page is found from each block's counts, so it has to agree with the whole list."""
    last_pages = [max(1, (len(pile) + 4) // 5) for pile in piles]
    for page in {1, 2} | {number for last in last_pages for number in [last // 2 + 1, last, last + 1]}:
        shown = re.findall(r"^#(\d+)", moths("find", *wanted, "--page", str(page)).stdout, re.M)
        assert shown == [str(card[0]) for pile in piles for card in pile[5 * page - 5 : 5 * page]]


def check_search(wanted):
    asked, needles = union(trait_bits, wanted), union(hole_bits, wanted)
    right = [number for number, own in enumerate(all_traits, 1) if own & asked == asked]
    notched = {number for number, cut in enumerate(all_notches, 1) if cut & needles == needles}

    matches, false_drops = find_all(wanted)
    assert [card[0] for card in matches] == right, wanted
    assert [card[0] for card in false_drops] == sorted(notched - set(right)), wanted
    for number, _, traits, _ in matches + false_drops:
        assert traits == species[number - 1]
    for _, _, traits, why in false_drops:
        check_explanation(wanted, traits.split(), why)
    check_pages(wanted, [matches, false_drops])


check_search(["oak"])
check_search(["banded", "summer", "oak"])
check_search(["summer", "winter"])
check_search(list(code))
for number in [1, 64, 65, 1_000_000]:
    check_search(species[number - 1].split())
    check_search(species[number - 1].split()[3:7])


def search_ms(trait):
    return float(re.fullmatch(r"the search took ([\d.]+)ms\n", moths("find", trait, "--time").stderr)[1])


# One common trait is the slowest kind of search. The best of five allows for a busy machine.
assert min(search_ms("dawn") for _ in range(5)) < 25
