# Needles Through Moth Cards

`moths` identifies moths by pushing simulated needles through a million edge-notched cards, and
explains why each wrong species fell out with the right ones.

Each invented species has eight traits, each trait notches 4 of a card's 64 holes, and a card carries
all its notches together. Push needles through the holes of the traits that you saw, and every card
that's notched at all of them falls out. A notch doesn't say which trait cut it, so some cards fall
by accident. Those are the *false drops*.

## Running it

    stet build -o tmp/moths
    tmp/moths traits                             # the traits, and the holes that each one notches
    tmp/moths find eyed green night birch        # the first five true matches and false drops
    tmp/moths find eyed green night birch --page 2
    tmp/moths find spotted gray/brown oak        # gray or brown
    tmp/moths find eyed green --not oak          # but it wasn't on oak
    tmp/moths find spotted oak --steps           # what each observation did to the pile
    tmp/moths find oak --all --time > tmp/oak    # every card, and how long the search took
    tmp/moths card 57859                         # draws a card, and the notches of each trait

That first search drops 77 true matches and 7 false drops, such as this one:

    #57859 Platyptera gracilipuncta
      checkered green large feathery spring night riverbank birch
      eyed: NO, it has checkered instead, but
        hole 39 was cut by night
        hole 44 was cut by checkered and large
        hole 48 was cut by spring
        hole 55 was cut by riverbank
      green: yes, which cut holes 1 5 11 33
      night: yes, which cut holes 9 32 39 54
      birch: yes, which cut holes 18 22 45 57

`find brown` and `find night` have no false drops, because each has a hole that no other trait cuts:
38 for brown, and 9 for night. So they're poor searches for an exhibit's label.

If `--page` is repeated, the last one counts. It can't be used with `--all`.

`moths` exits with 0 even if nothing falls, 2 for a wrong command line, and 3 if it can't write its
output. If its reader stops early, as `head` does, it ends quietly with 141.

### Gray or brown

Each word of `find` is an *observation*: one trait, or several of one feature joined by `/`. A search
can have up to 100 different ones. Each sorts the pile left by the one before. Its traits are needled
one at a time, and whatever falls is gathered, so two of gray's holes and two of brown's aren't enough.
A true match has a trait of every observation.

A false drop gives a verdict on every trait of your observations, even one that it didn't fall for:

      dusk: NO, and the card hung on at holes 2 46

### Step by step

`--steps` works on any search. `moths find spotted gray/brown dusk/night oak --steps` adds this above
the piles, where true and false go by the observations so far:

    STEPS
      1. spotted: 1,000,000 went in, 91,066 fell (83,282 true, 7,784 false)
      2. gray/brown: 91,066 went in, 15,179 fell (13,836 true, 1,343 false)
      3. dusk/night: 15,179 went in, 8,330 fell (6,963 true, 1,367 false)
      4. oak: 8,330 went in, 630 fell (302 true, 328 false)

### What it wasn't

`--not` takes one word, written like an observation, and puts aside the fallen cards whose moths have
any of its traits. It can be given once, so write `--not oak/birch` to rule out both. The drawing, the
count of what fell, the warnings and the steps stay as they are. After them,
`moths find eyed green night birch --not giant` adds this, and the piles hold just what's left:

    Not giant: 19 put aside, 65 left.

Every observation has to come before `--not`. So `find eyed --not oak birch` is refused, as birch could
be meant either way, and so is `find --not oak eyed`. The other options may stand anywhere.

`--not` reads what's written on the fallen cards, and doesn't needle them. Needles can show that a
moth lacks a trait, but never that it has one. In `moths find eyed green --not oak`, one more shake for
oak would also throw away 680 of the 6,867 true matches, whose other traits happen to cut oak's holes.

## Speed

The million cards are punched when the program is built, and stored in it as one bit array per hole.
A search reads only the needled arrays, 64 cards to a word and 2,048 to a block. Where cards fall, it
sorts them into the two piles by a bit array for each trait that you asked for. It keeps only each
block's counts, and shakes a block again to list its cards, whose text is copied together from
ready-made phrases.

Shaking the deck and counting the piles, which is what `--time` reports, takes about 0.1 ms. A whole
run that shows a page takes under 1 ms, most of it in starting the process, and `--all` writes over a
megabyte a millisecond. The program is 19 MB. A run allocates under 1 MB, and maps 2 to 11 MB or so
of the program, which all runs share.

Offering every trait of all eight features takes about 1.3 ms, and maps nearly all of the program. The
largest search, of 100 observations with over 20 food plants each, takes about 20 ms. `--steps` makes
one more pass, which about doubles a search's time. `--not` reads one more bit array for each of its
traits, where cards fell.

`bench/busy_day.py tmp/old tmp/moths` times builds on the 500 runs of a busy day at the exhibit, and
checks that they print the same.

## What's proved

These hold for any observations, with or without `--not`, and for any page or `--all`.
`report.plain_search` says what a search has to print, going by a plain check of every species, and
`report.search` is proved to produce just those bytes, unless writing them fails.

- **The piles.** Without `--not`, the true matches are exactly the species that have a trait of every
  observation, so none is missed. The false drops are exactly the other species whose cards fall. A
  card falls when every observation has a trait whose four holes are all notched on it.
- **Ruling out.** `--not` takes from both piles the moths that have a ruled-out trait, and no others.
  The cards put aside and the cards left add up to those that fell out. With `--not`, and only then,
  a line gives its traits and both counts. What comes above that line is the same as without it.
- **Steps.** With `--steps`, and only then, every observation has its line. What fell, true and false,
  is what a search for just the observations so far finds, without `--not`. What went in is what fell
  the step before, or at first the whole deck. The rest of the output is the same.
- **Counts and pages.** The count in each pile's heading is exact. The pages list a pile in card
  order, and each card is on exactly one page. `--all` lists each card once.
- **The moths.** A card is listed with its own number and name, and with the traits that it was
  punched from. Each of the million species has one trait of each feature.
- **Explanations.** A false drop has one verdict for each different trait that you observed, in the
  order first named.
  - If the moth has the trait, it says "yes" and gives the trait's holes.
  - If some of the trait's holes are uncut, it lists just those, in rising order.
  - Otherwise it names the trait that the moth has instead. For each of the four needles, it names
    just those of the moth's own traits that notch that hole, and there's always at least one.
- **The question.** `find` searches all million species for just your observations, rules out just the
  traits of the word after `--not`, and shows the page that you asked for. If you repeat a trait within
  a word, or an observation, it keeps the first. `card` picks the moth that has the number you gave.
- **Refusals.** `find` refuses its words just when part of one isn't a trait, one mixes features (as
  `gray/oak` does), or there are more than 100 different observations. It then exits with 2.
- **Lost output.** If a write to standard output is reported as failed, even for the help, the program
  exits with 3, and it gives 3 for nothing else. A reader that stops early ends it with 141 instead.
  Standard error isn't covered, so a lost `--time` line goes unnoticed.
- **The code.** Each trait notches four holes, and no two traits the same four.
- **No crashes.** No command line makes the program panic, as an index out of range or an overflow
  would. Shaking the deck and finding a page's cards always come to an end.

### Where the proofs stop

- Apart from "No crashes", they start once the command line has been read. That its words, options and
  numbers are read as you typed them is only tested.
- They end at the bytes that are handed over to be printed, as `send` in src/spool.stet records them.
  That those bytes reach standard output, and that nothing else does, is only tested.
- They take as given which holes each trait notches, which traits a species is dealt, and its name.
- Some of a search's text is only tested: the drawing, the line that says how many needles went in and
  how many cards fell out, the warnings, and the notes on pages, such as "(showing 1 to 5)". The code
  that writes them is proved to be given the right traits and counts. The check behind the warning
  "No moth has more than one" is proved never to find a clash when a moth could match.
- The proof that nothing panics leaves out running out of memory, and assumes that the runtime's own
  input and output don't panic. It doesn't cover making the tables, where a panic stops the build.

No rule rests on a check at run time. The program still tests some indexes and ranges as it runs, but
those tests are proved to pass.

## What's only tested

test/million.py compares what the built program prints with a plain check of all million species,
pages, steps, `--not` and explanations included. It and the other tests also cover:

- Reading the command line, the help, what each refusal says, and the other exit codes.
- That a second `--not` is refused, and that the observations' mistakes come before its word's.
- That an observation after `--not` is refused, and so never searched for.
- What `card` and `traits` print, and that it agrees with what a search lists.
- The rest of a search's text, as described above.
- That each species has its own name.
- That the same question gets the same answer, in later builds too. test/million.py has a digest of
  every trait's holes and every species' name and traits.
- That a search takes milliseconds.
- That the loop which pushes the needles reads only their holes. No other part of a search reads the
  deck's holes, but no test or proof would notice if one began to.
