# Needles Through Moth Cards

`moths` identifies moths by pushing simulated needles through a million edge-notched cards, and
explains why each wrong species fell out with the right ones.

Each invented species has eight traits, each trait notches 4 of a card's 64 holes, and a card carries
all its notches together. Push needles through the holes of the traits that you saw, and every card
that's notched at all of them falls out. A notch doesn't say which trait cut it, so some cards fall
by accident. Those are the *false drops*.

## Running it

    stet build -o tmp/moths
    tmp/moths traits                             # the traits, and the holes that each one notches
    tmp/moths find eyed green night birch        # the first five true matches and false drops
    tmp/moths find eyed green night birch --page 2
    tmp/moths find oak --all --time > tmp/oak    # every card, and how long the search took
    tmp/moths card 57859                         # draws a card, and the notches of each trait

That first search drops 77 true matches and 7 false drops, such as this one:

    #57859 Platyptera gracilipuncta
      checkered green large feathery spring night riverbank birch
      eyed: NO, it has checkered instead, but
        hole 39 was cut by night
        hole 44 was cut by checkered and large
        hole 48 was cut by spring
        hole 55 was cut by riverbank
      green: yes, which cut holes 1 5 11 33
      night: yes, which cut holes 9 32 39 54
      birch: yes, which cut holes 18 22 45 57

It exits with 0 even if nothing falls, 2 for a wrong command line, and 3 if it can't write its output.

## Speed

The million cards are punched when the program is built, and stored in it as one bit array per hole.
A search reads only the needled arrays, 64 cards to a word and 2,048 to a block. Where cards fall, it
sorts them into the two piles by a bit array for each trait that you asked for. It keeps only each
block's counts, and shakes a block again to list its cards, whose text is copied together from
ready-made phrases.

Shaking the deck and counting the piles, which is what `--time` reports, takes about 0.1 ms. A whole
run that shows a page takes under 1 ms, most of it in starting the process, and `--all` writes over a
megabyte a millisecond. The program is 19 MB. A run allocates under 1 MB, and maps 2 to 11 MB or so
of the program, which all runs share.

`bench/busy_day.py tmp/old tmp/moths` times builds on the 500 runs of a busy day at the exhibit, and
checks that they print the same.

## What's proved

These hold for any moths and any choice of traits, whenever a search returns. They take each trait's
holes as given.

- In each block of the deck, the cards sorted as true matches are exactly the species that have every
  trait you asked for.
- In each block, the cards sorted as false drops are exactly the other species whose traits notch
  every needled hole.
- A stretch of a pile, such as a page, lists only cards that belong in that pile, once each and in
  order.
- Each position in a pile is on exactly one page.
- The plain version of an explanation, `explain`, covers each needle of a false drop. It names at
  least one trait for each, and just those that the moth really has and that notch that hole. The
  program prints a faster version, which is only tested against it.

## What's only tested

- That a pile's count is exact, and that its pages, or `--all`, reach each of its cards once.
- That the traits and explanations that are printed, which come from tables, are the same as the
  plain versions'.
- Reading the command line, and the rest of the text. test/million.py compares what the built program
  prints with a plain check of all million species, pages and explanations included.
- That each trait notches four holes, and no two traits the same four.
- That each species has its own name and one trait of each feature, the same on every run.
- That a search reads only the needled holes of the deck, and takes milliseconds.

The program isn't proved never to crash. A few indexes and ranges are checked at run time.
