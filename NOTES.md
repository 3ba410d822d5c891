# Notes

## Open questions
None.

## Rules that must always hold
1. A species that has a trait of every observation always falls out, once.
2. Once the false drops are set aside, I'm left with just what a plain check of every species finds:
   the moths that have a trait of every observation, and no trait that I ruled out.
3. A card falls exactly when, for every observation, it's notched at all four holes of at least one
   of its traits. So no false drop is hidden or made up.
4. A false drop's explanation has a verdict for every trait that I observed, and each is true of its
   card. A blamed trait is the moth's own and cuts that hole, and a hole that it hung on is uncut.
5. However long a pile is, its count is exact, and I can get to every card in it, once.
6. The same question always gets the same answer, so an exhibit's labels stay true.
7. Each step's counts are exactly those of a search for just the observations so far.
8. No moth that has a ruled-out trait is listed in either pile, and no other moth is put aside.
   `--not` goes by a moth's real traits, and never by its notches.
9. The cards put aside and the cards left add up to those that fell out.
10. A word that I type after `--not` is never searched for as something that I saw.

## Other rules that a user would notice
- The deck is part of the program. No file is read or written.
- Only needled holes decide what falls. Sorting the fallen may read the named traits' records.
- A moth has one trait of each feature. Observations of one feature that have no trait common to
  them all are allowed, with a warning, and then every card that falls is a false drop.
- Traits may be typed in any case. One that's repeated within a word counts once, and so do words
  with the same set of traits. The first keeps its place and order. Words that only overlap stay
  separate.
- An unknown trait, an empty part, a word that mixes features and a 101st different observation are
  refused. Only the first word that's at fault is reported. Within it, an unknown trait or an empty
  part, whichever is first, comes before mixed features. An empty word counts as an unknown trait.
- The word after `--not` is read like an observation, after all of them, and doesn't count toward the
  100. A second `--not` is refused even if it has the same word. Like any wrong option, that's
  reported before any word is read.
- An observation after `--not`'s word is refused even if it's also given before, or `--` is in
  between. The message names the first. Help and other wrong options come before that refusal, and
  it comes before any word is checked for being a trait.
- `--not` may rule out an observed trait, or every trait of a feature, and that brings no warning.
- `grey` isn't a trait, and `57,859` and `#57859` aren't card numbers.
- Holes are numbered 1 to 64, and cards 1 to 1,000,000. Both piles are listed in card order.
- The two piles are paged together. A page past the end of a pile isn't an error: the heading says
  which page has its last card.
- `--steps` gives every observation a line, even once the pile is empty. Their numbers aren't padded.
- Species are invented independently, so about one in fourteen shares all eight traits with another.
  Both are then true matches.
- `--time` writes to standard error, so that standard output is the same on every run. With
  `--steps`, it includes counting the steps, and with `--not`, putting cards aside. If its line can't
  be written, the exit code stays the same, since the results are whole.
