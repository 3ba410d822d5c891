#!/usr/bin/env python3
"""Compares what the built program prints with a plain check of all million species.

It knows only what the program prints: the code book, and each species' traits.
"""
import collections
import hashlib
import itertools
import os
import re
import subprocess

MAX_OBSERVATIONS = 100


# Running the program, and reading what it prints


def moths(*arguments):
    command = [os.environ["PROGRAM"], *arguments]
    return subprocess.run(command, check=True, capture_output=True, text=True)


def search_ms(*words):
    """The best of five allows for a busy machine."""
    logs = [moths("find", *words, "--time").stderr for _ in range(5)]
    times = [re.fullmatch(r"the search took ([\d.]+)(ms|s)\n", log).groups() for log in logs]
    return min(float(number) * {"ms": 1, "s": 1000}[unit] for number, unit in times)


# A card as a search lists it. Its traits and its explanation are the text that's printed.
Card = collections.namedtuple("Card", "number name traits why")


def read_pile(text):
    cards = re.findall(r"^#(\d+) (.*)\n  (.*)\n((?:  .*\n)*)", text, re.M)
    assert text.split("\n")[0] == f"{len(cards):,}", "the heading's count is wrong"
    return [Card(int(number), name, traits, why) for number, name, traits, why in cards]


def cut_report(text):
    """Returns what's above the piles, and the text of each pile from its count on."""
    summary, rest = text.split("\nTRUE MATCHES: ")
    return summary, rest.split("FALSE DROPS: ")


def find_all(book, wanted):
    """Returns the true matches and the false drops, and checks what's printed above them."""
    summary, texts = cut_report(moths("find", *wanted, "--all").stdout)
    matches, false_drops = map(read_pile, texts)
    check_summary(book, wanted, summary, len(matches) + len(false_drops))
    return [matches, false_drops]


def read_edges(text, mark):
    """Returns the label of each edge that's drawn, and the holes that are marked on it."""
    rows = re.findall(r"^(.{12})([.|Vo]{64})$", text, re.M)
    return [(label.strip(), [hole for hole, c in enumerate(edge, 1) if c == mark]) for label, edge in rows]


# The plain model


def union(bits, traits):
    total = 0
    for trait in traits:
        total |= bits[trait]
    return total


class CodeBook:
    """Each trait's holes and feature, as `moths traits` gives them."""

    def __init__(self):
        text = moths("traits").stdout
        rows = re.findall(r"^  (\w+) +([\d ]+)$", text, re.M)
        self.code = {trait: [int(hole) for hole in holes.split()] for trait, holes in rows}
        sections = [section.splitlines() for section in text.split("\n\n")[1:]]
        self.features = {row.split()[0]: title for title, *rows in sections for row in rows}
        self.trait_bits = {trait: 1 << position for position, trait in enumerate(self.code)}
        self.hole_bits = {trait: sum(1 << hole for hole in holes) for trait, holes in self.code.items()}

    def holes_of(self, traits):
        return sorted({hole for trait in traits for hole in self.code[trait]})

    def traits_of(self, feature):
        return [trait for trait in self.code if self.features[trait] == feature]


class Deck:
    """Every species' name and traits, in card order, with its traits and its notches as bits."""

    def __init__(self, book):
        # Every moth has one season, so these four searches have to list each of them once.
        seasons = ["spring", "summer", "autumn", "winter"]
        cards = sorted(card for season in seasons for card in find_all(book, [season])[0])
        assert [card.number for card in cards] == list(range(1, 1_000_001))
        self.names = [card.name for card in cards]
        self.species = [card.traits for card in cards]
        self.trait_bits = [union(book.trait_bits, traits.split()) for traits in self.species]
        self.notch_bits = [union(book.hole_bits, traits.split()) for traits in self.species]


def observations(wanted):
    return [word.split("/") for word in wanted]


def named_traits(wanted):
    return list(dict.fromkeys("/".join(wanted).split("/")))


def plain_search(book, deck, wanted):
    """Returns the numbers of the true matches and of all that fell, and what --steps has to add."""
    right = fallen = range(1, 1_000_001)
    steps = "\nSTEPS\n"
    for step, offered in enumerate(observations(wanted), 1):
        asked, gathered = union(book.trait_bits, offered), set()
        right = [number for number in right if deck.trait_bits[number - 1] & asked]
        for needles in [book.hole_bits[trait] for trait in offered]:
            gathered.update(number for number in fallen if deck.notch_bits[number - 1] & needles == needles)
        steps += f"  {step}. {'/'.join(offered)}: {len(fallen):,} went in, {len(gathered):,} fell "
        steps += f"({len(right):,} true, {len(gathered) - len(right):,} false)\n"
        fallen = gathered
    return right, fallen, steps


def verdict(book, trait, own):
    """A needle is put down to just the traits that the moth has, and that notch that hole."""
    if trait in own:
        return f"  {trait}: yes, which cut holes {' '.join(map(str, book.code[trait]))}\n"

    cutters = {hole: [cutter for cutter in own if hole in book.code[cutter]] for hole in book.code[trait]}
    uncut = [str(hole) for hole in sorted(cutters) if not cutters[hole]]
    if uncut:
        return f"  {trait}: NO, and the card hung on at hole{'s' * (len(uncut) > 1)} {' '.join(uncut)}\n"

    [actual] = [other for other in own if book.features[other] == book.features[trait]]
    lines = [f"    hole {hole:2} was cut by {' and '.join(blamed)}\n" for hole, blamed in cutters.items()]
    return f"  {trait}: NO, it has {actual} instead, but\n" + "".join(lines)


def last_page(pile):
    return max(1, (len(pile) + 4) // 5)


def heading(pile, page):
    shown = range(1, len(pile) + 1)[5 * page - 5 : 5 * page]
    if len(shown) == len(pile):
        return f"{len(pile):,}"
    if not shown:
        return f"{len(pile):,} (the last is on page {last_page(pile)})"
    return f"{len(pile):,} (showing {shown[0]:,} to {shown[-1]:,})"


# Comparing the program with the model


def check_summary(book, wanted, summary, fallen_count):
    needles = book.holes_of(named_traits(wanted))
    rows = [(label, book.code[label.lstrip("/")]) for label in re.findall(r"/?\w+", " ".join(wanted))]
    assert read_edges(summary, "|") == rows + [("needles", needles)]
    assert f"\n{len(needles)} needles went through 1,000,000 cards, and {fallen_count:,} fell out.\n" in summary

    common = {feature: set(book.code) for feature in book.features.values()}
    for offered in observations(wanted):
        common[book.features[offered[0]]] &= set(offered)
    clashes = [feature for feature, traits in common.items() if not traits]
    assert re.findall(r"No moth has more than one (.*), so none", summary) == clashes


def check_pages(words, piles):
    """A page is found from each block's counts, so it has to agree with the whole list."""
    last_pages = [last_page(pile) for pile in piles]
    for page in {1, 2} | {number for last in last_pages for number in [last // 2 + 1, last, last + 1]}:
        text = moths("find", *words, "--page", str(page)).stdout
        shown = re.findall(r"^#(\d+)", text, re.M)
        assert shown == [str(card.number) for pile in piles for card in pile[5 * page - 5 : 5 * page]]

        headings = re.findall(r"^(?:TRUE MATCHES|FALSE DROPS): (.*)", text, re.M)
        assert headings == [heading(pile, page) for pile in piles]
        more = f"Page {page} of {max(last_pages)}. For more, use --page {page + 1} or --all."
        assert re.findall(r"^Page .*", text, re.M) == ([more] if page < max(last_pages) else [])


def check_search(book, deck, wanted):
    right, fallen, steps = plain_search(book, deck, wanted)
    matches, false_drops = find_all(book, wanted)
    assert [card.number for card in matches] == right, wanted
    assert [card.number for card in false_drops] == sorted(fallen - set(right)), wanted
    for card in matches + false_drops:
        assert card.traits == deck.species[card.number - 1]
    named = named_traits(wanted)
    for card in false_drops:
        assert card.why == "".join(verdict(book, trait, card.traits.split()) for trait in named)
    check_pages(wanted, [matches, false_drops])

    for options in [[], ["--page", "2"], ["--all", "--time"]]:
        expected = moths("find", *wanted, *options).stdout.replace("\nTRUE", steps + "\nTRUE")
        assert moths("find", *wanted, *options, "--steps").stdout == expected, wanted


def check_not(book, deck, wanted, word):
    """It prints what it would without --not, less the moths that have those traits, and one more line."""
    ruled_out, words = named_traits([word.lower()]), [*wanted, "--not", word]
    asked, fallen = union(book.trait_bits, ruled_out), find_all(book, wanted)
    left = [[card for card in pile if not deck.trait_bits[card.number - 1] & asked] for pile in fallen]
    put_aside = [card for pile in fallen for card in pile if deck.trait_bits[card.number - 1] & asked]
    line = f"\nNot {'/'.join(ruled_out)}: {len(put_aside):,} put aside, {sum(map(len, left)):,} left.\n"

    for options in [["--all"], ["--all", "--steps", "--time"]]:
        summary, texts = cut_report(moths("find", *words, *options).stdout)
        summary_without_not, _ = cut_report(moths("find", *wanted, *options).stdout)
        assert summary == summary_without_not + line, words
        assert [read_pile(text) for text in texts] == left, words
    check_pages(words, left)


def check_card(book, deck, number):
    """A card that's drawn is the one that searches list."""
    text, own = moths("card", str(number)).stdout, deck.species[number - 1].split()
    assert text.startswith(f"#{number} {deck.names[number - 1]}\n")
    assert read_edges(text, "V") == [(trait, book.code[trait]) for trait in own] + [("the card", book.holes_of(own))]


# The tests


def whole_features(book):
    """Returns a word for each feature, which offers every one of its traits."""
    return ["/".join(book.traits_of(feature)) for feature in dict.fromkeys(book.features.values())]


def any_food(book):
    return "/".join(book.traits_of("food plant"))


def widest_observations(book):
    """Returns as many observations as a search may have, each with all or nearly all of the food plants."""
    foods = book.traits_of("food plant")
    choices = [offered for size in [24, 23, 22] for offered in itertools.combinations(foods, size)]
    return ["/".join(offered) for offered in choices[:MAX_OBSERVATIONS]]


def longest_search(book):
    """It has exactly as many observations as are allowed. The first two keep its piles short enough to list."""
    wanted = ["eyed", "green", *reversed(widest_observations(book))][:MAX_OBSERVATIONS]
    assert len(set(wanted)) == MAX_OBSERVATIONS
    return wanted


def test_each_species_has_its_own_name(deck):
    assert len(set(deck.names)) == 1_000_000


def test_the_deck_never_changes(book, deck):
    """An exhibit's labels quote the holes, the names and the traits, so no later build may change any."""
    digest = hashlib.sha256(repr((book.code, deck.names, deck.species)).encode()).hexdigest()
    assert digest == "268a21406496db43e406f8d7fdc3223c1554deabd2b4041fd9c2dcca1361a800", digest


def test_drawn_cards(book, deck):
    for number in [*range(1, 1_000_000, 9973), 1_000_000]:
        check_card(book, deck, number)


def test_searches_for_single_traits(book, deck):
    for words in ["oak", "eyed green", "banded summer oak", "summer winter"]:
        check_search(book, deck, words.split())
    check_search(book, deck, list(book.code))
    for number in [1, 64, 65, 1_000_000]:
        own = deck.species[number - 1].split()
        check_search(book, deck, own)
        check_search(book, deck, own[3:7])


def test_searches_with_choices(book, deck):
    check_search(book, deck, "spotted gray/brown dusk/night oak".split())
    check_search(book, deck, "gray/brown brown/black eyed".split())
    check_search(book, deck, "gray/brown brown/black black/gray dusk/night dawn/day".split())
    check_search(book, deck, ["eyed", "green", "oak", *whole_features(book)])


def test_ruling_out(book, deck):
    # Needling for oak would lose 680 of this search's true matches.
    check_not(book, deck, ["eyed", "green"], "oak")

    check_not(book, deck, ["oak"], "oak")
    check_not(book, deck, "spotted gray/brown dusk/night oak".split(), "Brown/BLACK/brown")
    check_not(book, deck, ["summer", "winter"], "summer")
    check_not(book, deck, ["banded", "summer", "oak"], any_food(book))


def test_the_longest_search(book, deck):
    check_search(book, deck, longest_search(book))

    # The word after --not isn't one of the observations.
    check_not(book, deck, longest_search(book), "tiny/giant")


def test_the_same_question_gets_the_same_answer():
    answer = moths("find", "eyed", "green").stdout
    for words in ["eyed green", "EYED Green eyed", "eyed green --time", "--page 1 eyed green"]:
        assert moths("find", *words.split()).stdout == answer, words


def test_either_order_finds_the_same_moths(book):
    def moths_found(wanted):
        return [[(card.number, card.name, card.traits) for card in pile] for pile in find_all(book, wanted)]

    assert moths_found(["green", "eyed"]) == moths_found(["eyed", "green"])


def test_a_search_takes_milliseconds(book):
    assert search_ms("dawn") < 25
    assert search_ms("dawn", "--not", "oak/birch") < 25

    # The build that scripts get is over ten times slower than the one from `stet build`.
    assert search_ms(*whole_features(book)) < 150
    assert search_ms("dawn", "--not", any_food(book)) < 150


def test_the_steps_cost_about_one_more_search(book):
    """A search for each of them would cost fifty."""
    widest = widest_observations(book)
    assert search_ms(*widest, "--steps") < 10 * search_ms(*widest)


def main():
    book = CodeBook()
    deck = Deck(book)
    test_each_species_has_its_own_name(deck)
    test_the_deck_never_changes(book, deck)
    test_drawn_cards(book, deck)
    test_searches_for_single_traits(book, deck)
    test_searches_with_choices(book, deck)
    test_ruling_out(book, deck)
    test_the_longest_search(book, deck)
    test_the_same_question_gets_the_same_answer()
    test_either_order_finds_the_same_moths(book)
    test_a_search_takes_milliseconds(book)
    test_the_steps_cost_about_one_more_search(book)


main()
