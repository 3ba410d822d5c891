# Needles Through Moth Cards

`moths` identifies moths by pushing simulated needles through a million edge-notched cards, and
explains why each wrong species fell out with the right ones.

Each invented species has eight traits, each trait notches 4 of a card's 64 holes, and a card carries
all its notches together. Push needles through the holes of the traits that you saw, and every card
that's notched at all of them falls out. A notch doesn't say which trait cut it, so some cards fall
by accident. Those are the *false drops*.

## Running it

    stet build -o tmp/moths
    tmp/moths traits                             # the traits, and the holes that each one notches
    tmp/moths find eyed green night birch        # the first five true matches and false drops
    tmp/moths find eyed green night birch --page 2
    tmp/moths find oak --all --time > tmp/oak    # every card, and how long the search took
    tmp/moths card 57859                         # draws a card, and the notches of each trait

That first search drops 77 true matches and 7 false drops, such as this one:

    #57859 Platyptera gracilipuncta
      checkered green large feathery spring night riverbank birch
      eyed: NO, it has checkered instead, but
        hole 39 was cut by night
        hole 44 was cut by checkered and large
        hole 48 was cut by spring
        hole 55 was cut by riverbank
      green: yes, which cut holes 1 5 11 33
      night: yes, which cut holes 9 32 39 54
      birch: yes, which cut holes 18 22 45 57

It exits with 0 even if nothing falls, 2 for a wrong command line, and 3 if it can't write its output.

The deck is one bit array per hole, and a search reads only the needled ones, 64 cards to a word.
Shaking the deck and sorting the piles takes about 0.1 ms for the search above, and 2 to 3 ms for
one common trait. A whole run, which invents and punches the million cards, takes about 12 ms and
23 MB.

## What's proved

These hold for any moths and any choice of traits, whenever a search returns. They take each trait's
holes as given.

- The true matches are exactly the species that have every trait you asked for, so none is missed.
- The false drops are exactly the other species whose traits notch every needled hole. Neither pile
  has a card twice.
- A false drop's explanation of a trait that you asked for covers each of its needles. It names at
  least one trait for each, and just those that the moth really has and that notch that hole.
- Each card of a pile is on exactly one page.

## What's only tested

- Reading the command line, and turning piles, pages and explanations into text. test/million.py
  compares what the built program prints with a plain check of all million species, explanations
  included.
- That each trait notches four holes, and no two traits the same four.
- That each species has its own name and one trait of each feature, the same on every run.
- That a search reads only the needled holes, and takes milliseconds.

The program isn't proved never to crash. A few indexes and ranges are checked at run time.
