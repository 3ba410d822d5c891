# Notes

## Rules that must always hold
1. A species that has a trait of every observation always falls out, once.
2. Once the false drops are set aside, I'm left with just what a plain check of every species finds:
   the moths that have a trait of every observation, and no trait that I ruled out. `--not` puts aside
   every fallen moth that has a ruled-out trait, from both piles, and no other. It goes by a moth's
   real traits, and never by its notches.
3. Only the needled holes decide what falls. A card falls exactly when, for every observation, it's
   notched at all four holes of at least one of its traits. So no false drop is hidden or made up.
4. A false drop's explanation has a verdict for every trait that I observed, and each is true of its
   card. A blamed trait is the moth's own and cuts that hole, and a hole that it hung on is uncut.
5. However long a pile is, its count is exact, and I can get to every card in it, once. The cards put
   aside and the cards left add up to those that fell out.
6. The same question always gets the same answer, so an exhibit's labels stay true.
7. Each step's counts are exactly those of a search for just the observations so far.
8. A word that I type after `--not` is never searched for as something that I saw.

## Other rules that a user would notice
- No file is read or written.
- Traits may be typed in any case. Words with the same set of traits are one observation, in whatever
  order they name them. Words that only overlap stay separate.
- Observations of one feature that have no trait common to them all are allowed, with a warning, and
  then every card that falls is a false drop.
- `--not` may rule out an observed trait, or every trait of a feature, and that brings no warning. Its
  word doesn't count toward the 100 observations.
- `find` reports only its first mistake, and looks for them in this order:
  1. Help and wrong options. The last of these is a second `--not`, even with the same word.
  2. An observation after `--not`'s word, even if it's also given before, or `--` is in between. The
     message names the first.
  3. Each observation in turn, and then `--not`'s word. Within a word, an unknown trait or an empty
     part, whichever is first, comes before mixed features, and those before being a 101st different
     observation. An empty word counts as an unknown trait.
- `grey` isn't a trait, and `57,859` and `#57859` aren't card numbers.
- Holes are numbered 1 to 64, and cards 1 to 1,000,000.
- The two piles are paged together. A page past the end of a pile isn't an error: the heading says
  which page has its last card.
- `--steps` goes on once the pile is empty. The steps' numbers aren't padded.
- Species are invented independently, so about one in fourteen shares all eight traits with another.
  Both are then true matches.
- `--time` writes to standard error, so that standard output is the same on every run. With
  `--steps`, it includes counting the steps, and with `--not`, putting cards aside. If its line can't
  be written, the exit code stays the same, since the results are whole.
