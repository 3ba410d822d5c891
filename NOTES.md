# Notes

## Open questions
None of these blocks anything. Each says what the program does today.
- **Should the deck be kept in a file?** The spec says how it's stored, and not where. It's invented
  and punched when the program is built, and is part of the program. No other file is read or written.
- **May a search read anything but the needled holes?** Only they decide which cards fall. To tell
  true matches from false drops, it then reads a bit array for each trait that was asked for, in the
  blocks where something fell.
- **Can a moth have two seasons, or two food plants?** Here it has exactly one trait of each feature.
  Asking for two of one feature is allowed, and then every card that falls is a false drop.

## Rules that must always hold
1. A species that has all the traits I asked for always falls out.
2. Once the false drops are set aside, I'm left with just what a plain check of every species finds.
3. A card falls exactly when it's notched at every needle, so no false drop is hidden or made up.
4. A false drop's explanation accounts for every needle, and only with traits that the moth really
   has and that really notch that hole.
5. However long a pile is, its count is exact, and I can get to every card in it, once.
6. The same question always gets the same answer, so an exhibit's labels stay true.

## Other rules that a user would notice
- Traits may be typed in any case and order, and one that's named twice counts once.
- Holes are numbered 1 to 64, and cards 1 to 1,000,000. Both piles are listed in card order.
- The two piles are paged together. A page past the end of a pile isn't an error: the heading says
  which page has its last card. `--page` and `--all` can't be used together.
- Species are invented independently, so about one in fourteen shares all eight traits with another.
  Both are then true matches.
- `--time` writes to standard error, so that standard output is the same on every run.
