# Reviews

## 2027-01-06, at 12874cb

**No bug found.**

### What I tried
- 1,500 random searches against a separate model of all million species, comparing every byte of the
  output. They mixed choices, repeats, upper case, clashing observations, `--steps`, `--not` (of an
  observed trait too), options in any place, `--all`, and first, last and past-the-end pages. All
  matched, as did the 16 given cases.
- About 90 odd command lines: a second `--not` in several spellings and around `--`, missing and empty
  values, empty parts, text that isn't ASCII or UTF-8, control characters, card and page numbers at
  and past their limits, and 100,000 repeated words.
- The limits: 100 and 101 different observations, 100 with repeats and `--not`, and `--all` for the
  whole deck. A search of 100 with `--not` and `--steps` took 43 ms, and no listing took a second.
- Output to a full disk, a closed or read-only stream, and a file that's limited to one byte too few
  (each exits with 3), to `head` (141), and to a non-blocking pipe whose reader waits 12 s (complete).

### For the owner to decide
These aren't bugs, but a user could notice them.
1. **`--not oak birch` searches for moths on birch.** `find eyed green --not oak birch` has 279 true
   matches, all on birch, with no warning. A visitor who meant "neither" wanted the 6,588 of
   `--not oak/birch`. The ticket says that `--not` takes one word, and the drawing does show birch's
   needles. Should an observation that directly follows that word, and is of the same feature, bring a
   hint on standard error?
2. **`--not` isn't the extra shake that the ticket describes,** which is the open question in NOTES.md.
   `find eyed green --not oak` puts aside 283 cards, where needling a real deck would drop 999. The
   figures in NOTES.md are right: the other 716 are 680 true matches and 36 false drops, none on oak.
   The program keeps SPEC.md's promise that no true match is lost, but an exhibit's label shouldn't
   call it a shake.
3. **A `--time` line that can't be written is lost silently.** `find oak --time 2>/dev/full` exits
   with 0. Only lost standard output gives 3.

## 2027-01-06, at 037746a

**No bug found.** This review looked where the one above didn't.

### What I tried
- Every small search, against a separate model of all million species. For each of the 77 traits I
  compared both piles of `--all` byte for byte, with 1,268,467 explanations in all. For all 5,929 pairs
  I compared the counts and warnings of `find A B`, and the counts of `find A --not B`.
- `card` for 5,662 numbers, at both ends of the deck and on each side of every block and thousand.
- The quick reader of usual command lines against the general one, on all those pairs and on 22
  spellings of a card or page number. They agree. Also each help page, and about 30 mistyped,
  shortened, repeated or misplaced commands and options.
- A 12 MB listing to a terminal, a socket and a small pipe, each blocking and not, while the program
  was stopped and resumed over and over. No byte was lost or repeated. Ctrl-C's signal and three others
  end a blocked listing, and a terminal that goes away gives exit code 3.
- 32 runs at once, appending to a file, starting the program through a link and replacing it in
  mid-run, an empty environment, one core and a 256 KB stack. Each gave the same listing. A search and
  a card under valgrind printed the same, with no memory errors.
- Running out of memory, which the proofs leave out. With 28 MB of address space the listing is
  complete. With 24 MB or less the program fails at the start, and lists nothing.
- README.md's sample false drop and steps, and NOTES.md's "one in fourteen". They're right.

### For the owner to decide
These aren't bugs, but a user could notice them.
1. **`find brown` and `find night` have no false drops.** Only brown cuts hole 38, and only night cuts
   hole 9, so no card is ever notched for either by accident. The other 75 traits all have some. A
   visitor who tries just these likely words won't see what the exhibit is about, so a label should
   suggest others.
2. **The page footer's advice can't always be added to the last command.** `find oak --page 2` ends
   with "For more, use --page 3 or --all." Adding `--page 3` works, since the last `--page` wins, which
   neither README.md nor NOTES.md says. Adding `--all` is refused, with a clear message.
3. **`moths --help` doesn't mention `--page`, `--all` or `--time`,** or that `moths find --help` has
   them. A refusal such as "--page must be at least 1 (see --help)" doesn't say which help it means.
