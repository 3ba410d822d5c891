# Reviews

## 2027-01-06, at 12874cb

**No bug found.**

### What I tried
- 1,500 random searches against a separate model of all million species, comparing every byte of the
  output. They mixed choices, repeats, upper case, clashing observations, `--steps`, `--not` (of an
  observed trait too), options in any place, `--all`, and first, last and past-the-end pages. All
  matched, as did the 16 given cases.
- About 90 odd command lines: a second `--not` in several spellings and around `--`, missing and empty
  values, empty parts, text that isn't ASCII or UTF-8, control characters, card and page numbers at
  and past their limits, and 100,000 repeated words.
- The limits: 100 and 101 different observations, 100 with repeats and `--not`, and `--all` for the
  whole deck. A search of 100 with `--not` and `--steps` took 43 ms, and no listing took a second.
- Output to a full disk, a closed or read-only stream, and a file that's limited to one byte too few
  (each exits with 3), to `head` (141), and to a non-blocking pipe whose reader waits 12 s (complete).

### For the owner to decide
These aren't bugs, but a user could notice them.
1. **`--not oak birch` searches for moths on birch.** `find eyed green --not oak birch` has 279 true
   matches, all on birch, with no warning. A visitor who meant "neither" wanted the 6,588 of
   `--not oak/birch`. The ticket says that `--not` takes one word, and the drawing does show birch's
   needles. Should an observation that directly follows that word, and is of the same feature, bring a
   hint on standard error?
2. **`--not` isn't the extra shake that the ticket describes,** which is the open question in NOTES.md.
   `find eyed green --not oak` puts aside 283 cards, where needling a real deck would drop 999. The
   figures in NOTES.md are right: the other 716 are 680 true matches and 36 false drops, none on oak.
   The program keeps SPEC.md's promise that no true match is lost, but an exhibit's label shouldn't
   call it a shake.
3. **A `--time` line that can't be written is lost silently.** `find oak --time 2>/dev/full` exits
   with 0. Only lost standard output gives 3.
