# Needles Through Moth Cards

`moths` identifies moths by pushing simulated needles through a million edge-notched cards, and
explains why each wrong species fell out with the right ones. It's for a museum exhibit on how such
cards once worked, and why they sometimes got it wrong.

Each invented species has eight traits, each trait notches 4 of a card's 64 holes, and a card carries
all its notches together. Push needles through the holes of the traits that you saw, and every card
that's notched at all of them falls out. A notch doesn't say which trait cut it, so some cards fall
by accident. Those are the *false drops*.

## A first search

Build the program, and give `find` the traits that you saw:

    stet build -o tmp/moths
    tmp/moths find eyed green large feathery spring night birch

It draws the needles, and lists the cards that fell out:

    hole        1       9       17      25      33      41      49      57
    eyed        ......................................|....|...|......|.........
    green       |...|.....|.....................|...............................
    large       .............|.............................|.|..........|.......
    feathery    ..|...........................|..........|.....................|
    spring      .......................|.......................|............||..
    night       ........|......................|......|..............|..........
    birch       .................|...|......................|...........|.......
    needles     |.|.|...|.|..|...|...|.|......|||.....|..|.|||.|.....||.|...||.|

    24 needles went through 1,000,000 cards, and 3 fell out.

    TRUE MATCHES: 2

    #690535 Heterophila planicornis
      eyed green large feathery spring night farmland birch

    #845588 Dasyneura laxicomis
      eyed green large feathery spring night moor birch

    FALSE DROPS: 1

    #57859 Platyptera gracilipuncta
      checkered green large feathery spring night riverbank birch
      eyed: NO, it has checkered instead, but
        hole 39 was cut by night
        hole 44 was cut by checkered and large
        hole 48 was cut by spring
        hole 55 was cut by riverbank
      green: yes, which cut holes 1 5 11 33
      large: yes, which cut holes 14 44 46 57
      feathery: yes, which cut holes 3 31 42 64
      spring: yes, which cut holes 24 48 61 62
      night: yes, which cut holes 9 32 39 54
      birch: yes, which cut holes 18 22 45 57

Two moths have all seven traits. The third is checkered and not eyed, but its other traits happened to
cut all four of eyed's holes.

`find brown` and `find night` have no false drops, because each has a hole that no other trait cuts:
38 for brown, and 9 for night. So they're poor searches for an exhibit's label.

## What else it does

`moths traits` lists the traits that you can ask for, and the holes that each one notches.
`moths card 57859` draws that card, and the notches of each of its traits.

A search shows the first five cards of each pile. Add `--page 2` for the next five, or `--all` for every
card. If `--page` is repeated, the last one counts. It can't be used with `--all`. Add `--time` to see
how long the search took.

`moths` exits with 0 even if nothing falls, 2 for a wrong command line, and 3 if it can't write its
output. If its reader stops early, as `head` does, it ends quietly with 141.

### Gray or brown

Each word of `find` is an *observation*: one trait, or several of one feature joined by `/`. A search
can have up to 100 different ones. Each sorts the pile left by the one before. Its traits are needled
one at a time, and whatever falls is gathered, so two of gray's holes and two of brown's aren't enough.
A true match has a trait of every observation.

A false drop gives a verdict on every trait of your observations, even one that it didn't fall for:

      dusk: NO, and the card hung on at holes 2 46

### Step by step

`--steps` works on any search. `moths find spotted gray/brown dusk/night oak --steps` adds this above
the piles, where true and false go by the observations so far:

    STEPS
      1. spotted: 1,000,000 went in, 91,066 fell (83,282 true, 7,784 false)
      2. gray/brown: 91,066 went in, 15,179 fell (13,836 true, 1,343 false)
      3. dusk/night: 15,179 went in, 8,330 fell (6,963 true, 1,367 false)
      4. oak: 8,330 went in, 630 fell (302 true, 328 false)

### What it wasn't

`--not` takes one word, written like an observation, and puts aside the fallen cards whose moths have
any of its traits. It can be given once, so write `--not oak/birch` to rule out both. The drawing, the
count of what fell, the warnings and the steps stay as they are. After them,
`moths find eyed green night birch --not giant` adds this, and the piles hold just what's left:

    Not giant: 19 put aside, 65 left.

Every observation has to come before `--not`. So `find eyed --not oak birch` is refused, as birch could
be meant either way, and so is `find --not oak eyed`. The other options may stand anywhere.

`--not` reads what's written on the fallen cards, and doesn't needle them. Needles can show that a
moth lacks a trait, but never that it has one. In `moths find eyed green --not oak`, one more shake for
oak would also throw away 680 of the 6,867 true matches, whose other traits happen to cut oak's holes.

## Speed

The million cards are punched when the program is built, and stored in it as one bit array per hole.
A search reads only the needled arrays, 64 cards to a word and 2,048 to a block. Where cards fall, it
sorts them into the two piles by a bit array for each trait that you asked for. It keeps only each
block's counts, and shakes a block again to list its cards, whose text is copied together from
ready-made phrases.

Shaking the deck and counting the piles, which is what `--time` reports, takes about 0.1 ms. A whole
run that shows a page takes under 1 ms, most of it in starting the process, and `--all` writes over a
megabyte a millisecond. The program is 19 MB. A run allocates under 1 MB, and maps 2 to 11 MB or so
of the program, which all runs share.

Offering every trait of all eight features takes about 1.3 ms, and maps nearly all of the program. The
largest search, of 100 observations with over 20 food plants each, takes about 20 ms. `--steps` makes
one more pass, which about doubles a search's time. `--not` reads one more bit array for each of its
traits, where cards fell.

`bench/busy_day.py tmp/old tmp/moths` times builds on the 500 runs of a busy day at the exhibit, and
checks that they print the same.

## What's proved

These hold for any observations, with or without `--not`, and for any page or `--all`.
src/plain.stet says what a search has to find, going by a plain check of every species, and
src/plain_report.stet says what it has to print. `report.write` is proved to produce just those bytes,
unless writing them fails.

- **The piles.** Without `--not`, the true matches are exactly the species that have a trait of every
  observation, so none is missed. The false drops are exactly the other species whose cards fall. A
  card falls when every observation has a trait whose four holes are all notched on it.
- **Ruling out.** `--not` takes from both piles the moths that have a ruled-out trait, and no others.
  The cards put aside and the cards left add up to those that fell out. With `--not`, and only then,
  a line gives its traits and both counts. What comes above that line is the same as without it.
- **Steps.** With `--steps`, and only then, every observation has its line. What fell, true and false,
  is what a search for just the observations so far finds, without `--not`. What went in is what fell
  the step before, or at first the whole deck. The rest of the output is the same.
- **Counts and pages.** The count in each pile's heading is exact. The pages list a pile in card
  order, and each card is on exactly one page. `--all` lists each card once.
- **The moths.** A card is listed with its own number and name, and with the traits that it was
  punched from. Each of the million species has one trait of each feature.
- **Explanations.** A false drop has one verdict for each different trait that you observed, in the
  order first named.
  - If the moth has the trait, it says "yes" and gives the trait's holes.
  - If some of the trait's holes are uncut, it lists just those, in rising order.
  - Otherwise it names the trait that the moth has instead. For each of the four needles, it names
    just those of the moth's own traits that notch that hole, and there's always at least one.
- **The question.** `find` searches all million species for just your observations, rules out just the
  traits of the word after `--not`, and shows the page that you asked for. If you repeat a trait within
  a word, or an observation, it keeps the first. `card` picks the moth that has the number you gave.
- **Refusals.** `find` refuses its words just when part of one isn't a trait, one mixes features (as
  `gray/oak` does), or there are more than 100 different observations. It then exits with 2.
- **Lost output.** If a write to standard output is reported as failed, even for the help, the program
  exits with 3, and it gives 3 for nothing else. A reader that stops early ends it with 141 instead.
  Standard error isn't covered, so a lost `--time` line goes unnoticed.
- **The code.** Each trait notches four holes, and no two traits the same four.
- **No crashes.** No command line makes the program panic, as an index out of range or an overflow
  would. Shaking the deck and finding a page's cards always come to an end.

No rule rests on a check at run time. The program still tests some indexes and ranges as it runs, but
those tests are proved to pass. The proof that nothing panics leaves out running out of memory, and
assumes that the runtime's own input and output don't panic. It doesn't cover making the tables, where
a panic stops the build.

## What's only tested

test/million.py compares what the built program prints with a plain check of all million species,
pages, steps, `--not` and explanations included. It and the other tests cover what the proofs leave out.

- **Reading the command line.** Apart from "No crashes", the proofs start once it has been read. Tests
  check that its words, options and numbers are read as you typed them, and that a second `--not` or
  an observation after `--not` is refused.
- **Help and messages.** Tests check the help, what each refusal says, which mistake is reported first,
  and the other exit codes.
- **The rest of a search's text.** Tests check the drawing, the line that says how many needles went in
  and how many cards fell out, the warnings, and the notes on pages, such as "(showing 1 to 5)". The
  proofs show only that their code is given the right traits and counts, and that the check behind "No
  moth has more than one" never finds a clash when a moth could match.
- **The other commands.** Tests check what `card` and `traits` print, and that it agrees with what a
  search lists.
- **Printing.** The proofs end at the bytes that are handed over to be printed, as `send` in
  src/spool.stet records them. Tests check that those reach standard output, and that nothing else does.
- **The deck.** The proofs take as given which holes each trait notches, which traits a species is
  dealt, and its name. Tests check that each species has its own name, and that the same question gets
  the same answer. test/million.py has a digest of the whole deck, so that no later build changes it.
- **Speed.** Tests check that a search takes milliseconds, and that the loop which pushes the needles
  reads only their holes. No other part of a search reads the deck's holes, but no test or proof would
  notice if one began to.

To check all of this, run `stet prove --thorough` and then `stet test --thorough --scripts`.
