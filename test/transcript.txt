$ moths find spotted gray/brown dusk/night oak --steps
hole        1       9       17      25      33      41      49      57
spotted     ......|..........................|...................|..|.......
gray        ...........||.............|...........|.........................
/brown      .|.....|.............................|......|...................
dusk        .|......................|....................|.|................
/night      ........|......................|......|..............|..........
oak         |..........|..................|...|.............................
needles     ||....|||..||...........|.|...||.||..||.....||.|.....|..|.......

20 needles went through 1,000,000 cards, and 630 fell out.

STEPS
  1. spotted: 1,000,000 went in, 91,066 fell (83,282 true, 7,784 false)
  2. gray/brown: 91,066 went in, 15,179 fell (13,836 true, 1,343 false)
  3. dusk/night: 15,179 went in, 8,330 fell (6,963 true, 1,367 false)
  4. oak: 8,330 went in, 630 fell (302 true, 328 false)

TRUE MATCHES: 302 (showing 1 to 5)

#5335 Ceratogaster angusticornis
  spotted gray giant threadlike winter dusk meadow oak

#10355 Phyllogaster quadrimacula
  spotted brown medium combed spring dusk orchard oak

#12559 Sphinocampa longipuncta
  spotted brown large threadlike autumn dusk hedgerow oak

#13858 Pachycampa fragililinea
  spotted brown giant combed spring dusk dunes oak

#16212 Lophobia unipicta
  spotted brown giant threadlike spring dusk garden oak

FALSE DROPS: 328 (showing 1 to 5)

#4910 Lithophila alticornis
  spotted gray small combed winter night orchard willow
  spotted: yes, which cut holes 7 34 54 57
  gray: yes, which cut holes 12 13 27 39
  brown: NO, and the card hung on at holes 2 8 38 45
  dusk: NO, and the card hung on at holes 2 46
  night: yes, which cut holes 9 32 39 54
  oak: NO, it has willow instead, but
    hole  1 was cut by small
    hole 12 was cut by gray and orchard
    hole 31 was cut by combed
    hole 35 was cut by orchard

#5383 Selenoptera paucilinea
  spotted brown small feathery summer night moor pine
  spotted: yes, which cut holes 7 34 54 57
  gray: NO, and the card hung on at holes 13 27
  brown: yes, which cut holes 2 8 38 45
  dusk: NO, and the card hung on at holes 46 48
  night: yes, which cut holes 9 32 39 54
  oak: NO, it has pine instead, but
    hole  1 was cut by small
    hole 12 was cut by pine
    hole 31 was cut by feathery
    hole 35 was cut by summer

#10603 Acrochroa stellivena
  spotted gray large combed winter dusk orchard dock
  spotted: yes, which cut holes 7 34 54 57
  gray: yes, which cut holes 12 13 27 39
  brown: NO, and the card hung on at holes 8 38 45
  dusk: yes, which cut holes 2 25 46 48
  night: NO, and the card hung on at holes 9 32
  oak: NO, it has dock instead, but
    hole  1 was cut by dock
    hole 12 was cut by gray and orchard
    hole 31 was cut by combed
    hole 35 was cut by orchard

#15027 Calligaster stellimargo
  spotted gray small combed summer dusk moor grass
  spotted: yes, which cut holes 7 34 54 57
  gray: yes, which cut holes 12 13 27 39
  brown: NO, and the card hung on at holes 8 38 45
  dusk: yes, which cut holes 2 25 46 48
  night: NO, and the card hung on at hole 9
  oak: NO, it has grass instead, but
    hole  1 was cut by small
    hole 12 was cut by gray
    hole 31 was cut by combed
    hole 35 was cut by summer

#15629 Cryptomorpha rotundidorsa
  spotted orange giant combed winter night heath oak
  spotted: yes, which cut holes 7 34 54 57
  gray: NO, it has orange instead, but
    hole 12 was cut by giant and oak
    hole 13 was cut by winter
    hole 27 was cut by giant
    hole 39 was cut by night
  brown: NO, and the card hung on at holes 2 8 38 45
  dusk: NO, and the card hung on at holes 2 46 48
  night: yes, which cut holes 9 32 39 54
  oak: yes, which cut holes 1 12 31 35

Page 1 of 66. For more, use --page 2 or --all.
$ moths find eyed green night birch --steps --page 3
hole        1       9       17      25      33      41      49      57
eyed        ......................................|....|...|......|.........
green       |...|.....|.....................|...............................
night       ........|......................|......|..............|..........
birch       .................|...|......................|...........|.......
needles     |...|...|.|......|...|.........||.....|....||..|.....||.|.......

15 needles went through 1,000,000 cards, and 84 fell out.

STEPS
  1. eyed: 1,000,000 went in, 101,172 fell (83,522 true, 17,650 false)
  2. green: 101,172 went in, 8,002 fell (7,130 true, 872 false)
  3. night: 8,002 went in, 2,067 fell (1,770 true, 297 false)
  4. birch: 2,067 went in, 84 fell (77 true, 7 false)

TRUE MATCHES: 77 (showing 11 to 15)

#86271 Dendrothrix tripalpis
  eyed green medium clubbed spring night garden birch

#86682 Eurymima mollicosta
  eyed green giant feathery summer night hedgerow birch

#105341 Ceratonota falcicollis
  eyed green tiny feathery summer night riverbank birch

#108884 Stenodora crassipuncta
  eyed green giant threadlike autumn night heath birch

#121117 Dendrocera spinifrons
  eyed green tiny feathery winter night dunes birch

FALSE DROPS: 7 (the last is on page 2)

Page 3 of 16. For more, use --page 4 or --all.
$ moths find Eyed/eyed GREEN/blue/green night blue/green birch/willow/oak tiny feathery spring --all
hole        1       9       17      25      33      41      49      57
eyed        ......................................|....|...|......|.........
green       |...|.....|.....................|...............................
/blue       ......|..|...................|............|.....................
night       ........|......................|......|..............|..........
birch       .................|...|......................|...........|.......
/willow     .........|..............|......................|........|.......
/oak        |..........|..................|...|.............................
tiny        .....|..........|.........................|..........|..........
feathery    ..|...........................|..........|.....................|
spring      .......................|.......................|............||..
needles     |.|.|||.||||....||...|.||....||||.|...|..||||..|.....||.|...||.|

31 needles went through 1,000,000 cards, and 9 fell out.

TRUE MATCHES: 6

#55916 Tricholepis denticollis
  eyed green tiny feathery spring night farmland willow

#210715 Protostigma obtusipes
  eyed blue tiny feathery spring night heath willow

#415757 Lithopoda unicosta
  eyed blue tiny feathery spring night woodland birch

#662951 Mesopoda latifascia
  eyed green tiny feathery spring night farmland birch

#694452 Cyclocera tenuimargo
  eyed blue tiny feathery spring night marsh birch

#865749 Hylocampa quadrinotata
  eyed blue tiny feathery spring night garden birch

FALSE DROPS: 3

#164585 Xylomima fragilicornis
  eyed green tiny feathery spring night orchard dock
  eyed: yes, which cut holes 39 44 48 55
  green: yes, which cut holes 1 5 11 33
  blue: NO, and the card hung on at holes 7 10 30
  night: yes, which cut holes 9 32 39 54
  birch: NO, and the card hung on at holes 18 22 45
  willow: NO, and the card hung on at holes 10 25
  oak: NO, it has dock instead, but
    hole  1 was cut by green and dock
    hole 12 was cut by orchard
    hole 31 was cut by feathery
    hole 35 was cut by orchard
  tiny: yes, which cut holes 6 17 43 54
  feathery: yes, which cut holes 3 31 42 64
  spring: yes, which cut holes 24 48 61 62

#603657 Trichoptera pulchricosta
  eyed green tiny feathery spring night orchard moss
  eyed: yes, which cut holes 39 44 48 55
  green: yes, which cut holes 1 5 11 33
  blue: NO, and the card hung on at holes 7 30
  night: yes, which cut holes 9 32 39 54
  birch: NO, and the card hung on at holes 18 22 57
  willow: NO, and the card hung on at holes 25 57
  oak: NO, it has moss instead, but
    hole  1 was cut by green
    hole 12 was cut by orchard
    hole 31 was cut by feathery
    hole 35 was cut by orchard
  tiny: yes, which cut holes 6 17 43 54
  feathery: yes, which cut holes 3 31 42 64
  spring: yes, which cut holes 24 48 61 62

#939828 Pachyphora fragilivena
  eyed red small feathery spring night orchard thistle
  eyed: yes, which cut holes 39 44 48 55
  green: NO, and the card hung on at holes 5 11 33
  blue: NO, it has red instead, but
    hole  7 was cut by thistle
    hole 10 was cut by red
    hole 30 was cut by small
    hole 43 was cut by red
  night: yes, which cut holes 9 32 39 54
  birch: NO, and the card hung on at holes 18 22 45 57
  willow: NO, and the card hung on at holes 25 57
  oak: NO, it has thistle instead, but
    hole  1 was cut by small
    hole 12 was cut by orchard
    hole 31 was cut by feathery
    hole 35 was cut by orchard
  tiny: NO, it has small instead, but
    hole  6 was cut by small
    hole 17 was cut by thistle
    hole 43 was cut by red
    hole 54 was cut by night
  feathery: yes, which cut holes 3 31 42 64
  spring: yes, which cut holes 24 48 61 62
$ moths find gray/brown brown/black eyed oak --page 2 --steps
hole        1       9       17      25      33      41      49      57
gray        ...........||.............|...........|.........................
/brown      .|.....|.............................|......|...................
brown       .|.....|.............................|......|...................
/black      .................................|........|..............|....|.
eyed        ......................................|....|...|......|.........
oak         |..........|..................|...|.............................
needles     ||.....|...||.............|...|..||..||...|||..|......|..|....|.

18 needles went through 1,000,000 cards, and 427 fell out.

STEPS
  1. gray/brown: 1,000,000 went in, 187,195 fell (167,300 true, 19,895 false)
  2. brown/black: 187,195 went in, 85,994 fell (83,867 true, 2,127 false)
  3. eyed: 85,994 went in, 7,937 fell (6,977 true, 960 false)
  4. oak: 7,937 went in, 427 fell (279 true, 148 false)

TRUE MATCHES: 279 (showing 6 to 10)

#16567 Xylocera quadrifrons
  eyed brown small threadlike autumn day dunes oak

#17341 Dendromene falcicollis
  eyed brown giant threadlike summer dusk orchard oak

#21449 Callinota serinotata
  eyed brown large combed spring dusk orchard oak

#23073 Sphinobia laxifera
  eyed brown large threadlike autumn day garden oak

#25666 Hololoba unicollis
  eyed brown large combed summer night dunes oak

FALSE DROPS: 148 (showing 6 to 10)

#32646 Dendrodora fragilipalpis
  eyed black giant combed winter dawn riverbank oak
  gray: NO, it has black instead, but
    hole 12 was cut by giant and oak
    hole 13 was cut by winter
    hole 27 was cut by giant
    hole 39 was cut by eyed
  brown: NO, and the card hung on at holes 2 38 45
  black: yes, which cut holes 34 43 58 63
  eyed: yes, which cut holes 39 44 48 55
  oak: yes, which cut holes 1 12 31 35

#33078 Dasypoda nudivena
  eyed brown small combed summer day riverbank pine
  gray: NO, and the card hung on at holes 13 27
  brown: yes, which cut holes 2 8 38 45
  black: NO, and the card hung on at holes 34 43 63
  eyed: yes, which cut holes 39 44 48 55
  oak: NO, it has pine instead, but
    hole  1 was cut by small
    hole 12 was cut by pine
    hole 31 was cut by combed
    hole 35 was cut by summer

#34214 Hemigaster angustigera
  eyed brown small feathery summer night marsh ragwort
  gray: NO, and the card hung on at holes 13 27
  brown: yes, which cut holes 2 8 38 45
  black: NO, and the card hung on at holes 34 43 58 63
  eyed: yes, which cut holes 39 44 48 55
  oak: NO, it has ragwort instead, but
    hole  1 was cut by small
    hole 12 was cut by ragwort
    hole 31 was cut by feathery
    hole 35 was cut by summer

#44454 Actinoneura unidorsa
  eyed brown giant combed summer dusk hedgerow dock
  gray: NO, and the card hung on at hole 13
  brown: yes, which cut holes 2 8 38 45
  black: NO, and the card hung on at holes 34 63
  eyed: yes, which cut holes 39 44 48 55
  oak: NO, it has dock instead, but
    hole  1 was cut by dock
    hole 12 was cut by giant
    hole 31 was cut by combed
    hole 35 was cut by summer

#74662 Mesodesma setipicta
  eyed brown giant clubbed summer night heath dock
  gray: NO, and the card hung on at hole 13
  brown: yes, which cut holes 2 8 38 45
  black: NO, and the card hung on at holes 34 43 58 63
  eyed: yes, which cut holes 39 44 48 55
  oak: NO, it has dock instead, but
    hole  1 was cut by dock
    hole 12 was cut by giant
    hole 31 was cut by heath
    hole 35 was cut by summer

Page 2 of 56. For more, use --page 3 or --all.
$ moths find gray/brown brown/black black/gray dusk/night eyed
hole        1       9       17      25      33      41      49      57
gray        ...........||.............|...........|.........................
/brown      .|.....|.............................|......|...................
brown       .|.....|.............................|......|...................
/black      .................................|........|..............|....|.
black       .................................|........|..............|....|.
/gray       ...........||.............|...........|.........................
dusk        .|......................|....................|.|................
/night      ........|......................|......|..............|..........
eyed        ......................................|....|...|......|.........
needles     .|.....||..||...........|.|....|.|...||...||||.|.....||..|....|.

20 needles went through 1,000,000 cards, and 383 fell out.
No moth has more than one color, so none can be a true match.

TRUE MATCHES: 0

FALSE DROPS: 383 (showing 1 to 5)

#26 Aerophora spinifascia
  eyed black giant feathery winter dusk moor bramble
  gray: NO, it has black instead, but
    hole 12 was cut by giant
    hole 13 was cut by winter
    hole 27 was cut by giant
    hole 39 was cut by eyed
  brown: NO, and the card hung on at holes 8 38 45
  black: yes, which cut holes 34 43 58 63
  dusk: yes, which cut holes 2 25 46 48
  night: NO, and the card hung on at holes 9 32 54
  eyed: yes, which cut holes 39 44 48 55

#7824 Lasiopasta curvinotata
  eyed black giant feathery winter dusk meadow dock
  gray: NO, it has black instead, but
    hole 12 was cut by giant
    hole 13 was cut by winter
    hole 27 was cut by giant and dock
    hole 39 was cut by eyed
  brown: NO, and the card hung on at holes 8 38 45
  black: yes, which cut holes 34 43 58 63
  dusk: yes, which cut holes 2 25 46 48
  night: NO, and the card hung on at holes 9 32 54
  eyed: yes, which cut holes 39 44 48 55

#11454 Trichothrix unidorsa
  eyed brown giant feathery winter night dunes ivy
  gray: NO, it has brown instead, but
    hole 12 was cut by giant
    hole 13 was cut by winter
    hole 27 was cut by giant
    hole 39 was cut by eyed and night
  brown: yes, which cut holes 2 8 38 45
  black: NO, and the card hung on at holes 34 43 58 63
  dusk: NO, and the card hung on at holes 25 46
  night: yes, which cut holes 9 32 39 54
  eyed: yes, which cut holes 39 44 48 55

#12511 Ceratomene spinigutta
  eyed black giant combed winter night garden heather
  gray: NO, it has black instead, but
    hole 12 was cut by giant
    hole 13 was cut by winter
    hole 27 was cut by giant
    hole 39 was cut by eyed and night
  brown: NO, and the card hung on at holes 2 8 38
  black: yes, which cut holes 34 43 58 63
  dusk: NO, and the card hung on at holes 2 25 46
  night: yes, which cut holes 9 32 39 54
  eyed: yes, which cut holes 39 44 48 55

#13160 Dendronota flexicornis
  eyed black giant clubbed winter night moor nettle
  gray: NO, it has black instead, but
    hole 12 was cut by giant
    hole 13 was cut by winter
    hole 27 was cut by giant
    hole 39 was cut by eyed and night
  brown: NO, and the card hung on at holes 2 8 38
  black: yes, which cut holes 34 43 58 63
  dusk: NO, and the card hung on at holes 2 25
  night: yes, which cut holes 9 32 39 54
  eyed: yes, which cut holes 39 44 48 55

Page 1 of 77. For more, use --page 2 or --all.
$ moths find eyed green night birch --not giant
hole        1       9       17      25      33      41      49      57
eyed        ......................................|....|...|......|.........
green       |...|.....|.....................|...............................
night       ........|......................|......|..............|..........
birch       .................|...|......................|...........|.......
needles     |...|...|.|......|...|.........||.....|....||..|.....||.|.......

15 needles went through 1,000,000 cards, and 84 fell out.

Not giant: 19 put aside, 65 left.

TRUE MATCHES: 59 (showing 1 to 5)

#2524 Stenopasta flexinotata
  eyed green medium combed winter night moor birch

#7412 Selenomene obtusipicta
  eyed green tiny combed winter night farmland birch

#15339 Acrolepis curvigera
  eyed green medium combed winter night marsh birch

#16852 Amphiphila brevimargo
  eyed green medium combed autumn night garden birch

#20259 Phyllodora multipuncta
  eyed green large clubbed winter night meadow birch

FALSE DROPS: 6 (showing 1 to 5)

#57859 Platyptera gracilipuncta
  checkered green large feathery spring night riverbank birch
  eyed: NO, it has checkered instead, but
    hole 39 was cut by night
    hole 44 was cut by checkered and large
    hole 48 was cut by spring
    hole 55 was cut by riverbank
  green: yes, which cut holes 1 5 11 33
  night: yes, which cut holes 9 32 39 54
  birch: yes, which cut holes 18 22 45 57

#105247 Anisoplaga crassiceps
  bordered green large combed spring night riverbank birch
  eyed: NO, it has bordered instead, but
    hole 39 was cut by bordered and night
    hole 44 was cut by large
    hole 48 was cut by spring
    hole 55 was cut by riverbank
  green: yes, which cut holes 1 5 11 33
  night: yes, which cut holes 9 32 39 54
  birch: yes, which cut holes 18 22 45 57

#274559 Leptosoma longipuncta
  checkered green medium threadlike spring night orchard birch
  eyed: NO, it has checkered instead, but
    hole 39 was cut by night
    hole 44 was cut by checkered
    hole 48 was cut by spring
    hole 55 was cut by medium
  green: yes, which cut holes 1 5 11 33
  night: yes, which cut holes 9 32 39 54
  birch: yes, which cut holes 18 22 45 57

#481555 Sphinogaster fragilimacula
  checkered green medium feathery spring night farmland birch
  eyed: NO, it has checkered instead, but
    hole 39 was cut by night
    hole 44 was cut by checkered
    hole 48 was cut by spring
    hole 55 was cut by medium
  green: yes, which cut holes 1 5 11 33
  night: yes, which cut holes 9 32 39 54
  birch: yes, which cut holes 18 22 45 57

#852591 Glyphostigma mollicollis
  checkered green medium threadlike spring night garden birch
  eyed: NO, it has checkered instead, but
    hole 39 was cut by night
    hole 44 was cut by checkered
    hole 48 was cut by spring
    hole 55 was cut by medium
  green: yes, which cut holes 1 5 11 33
  night: yes, which cut holes 9 32 39 54
  birch: yes, which cut holes 18 22 45 57

Page 1 of 12. For more, use --page 2 or --all.
$ moths find spotted gray/brown dusk/night oak --not tiny/large --steps --page 2
hole        1       9       17      25      33      41      49      57
spotted     ......|..........................|...................|..|.......
gray        ...........||.............|...........|.........................
/brown      .|.....|.............................|......|...................
dusk        .|......................|....................|.|................
/night      ........|......................|......|..............|..........
oak         |..........|..................|...|.............................
needles     ||....|||..||...........|.|...||.||..||.....||.|.....|..|.......

20 needles went through 1,000,000 cards, and 630 fell out.

STEPS
  1. spotted: 1,000,000 went in, 91,066 fell (83,282 true, 7,784 false)
  2. gray/brown: 91,066 went in, 15,179 fell (13,836 true, 1,343 false)
  3. dusk/night: 15,179 went in, 8,330 fell (6,963 true, 1,367 false)
  4. oak: 8,330 went in, 630 fell (302 true, 328 false)

Not tiny/large: 146 put aside, 484 left.

TRUE MATCHES: 188 (showing 6 to 10)

#19315 Dendrogramma latipes
  spotted gray small combed autumn dusk mountain oak

#19343 Nyctomorpha fragilipennis
  spotted gray small feathery autumn night hedgerow oak

#35438 Selenochroa lunicomis
  spotted gray small combed summer night dunes oak

#39321 Oxybia obtusipalpis
  spotted brown small feathery autumn night heath oak

#44808 Protosoma planilinea
  spotted brown giant clubbed summer night orchard oak

FALSE DROPS: 296 (showing 6 to 10)

#23807 Leptomima paucicosta
  spotted gray small threadlike summer night heath beech
  spotted: yes, which cut holes 7 34 54 57
  gray: yes, which cut holes 12 13 27 39
  brown: NO, and the card hung on at holes 2 8 38 45
  dusk: NO, and the card hung on at holes 2 46 48
  night: yes, which cut holes 9 32 39 54
  oak: NO, it has beech instead, but
    hole  1 was cut by small
    hole 12 was cut by gray
    hole 31 was cut by heath
    hole 35 was cut by summer

#25978 Cyclomima falcivena
  spotted gray small combed summer dusk woodland moss
  spotted: yes, which cut holes 7 34 54 57
  gray: yes, which cut holes 12 13 27 39
  brown: NO, and the card hung on at hole 38
  dusk: yes, which cut holes 2 25 46 48
  night: NO, and the card hung on at holes 9 32
  oak: NO, it has moss instead, but
    hole  1 was cut by small
    hole 12 was cut by gray
    hole 31 was cut by combed
    hole 35 was cut by summer

#30620 Brachypoda luniformis
  spotted black giant feathery winter night heath oak
  spotted: yes, which cut holes 7 34 54 57
  gray: NO, it has black instead, but
    hole 12 was cut by giant and oak
    hole 13 was cut by winter
    hole 27 was cut by giant
    hole 39 was cut by night
  brown: NO, and the card hung on at holes 2 8 38 45
  dusk: NO, and the card hung on at holes 2 25 46 48
  night: yes, which cut holes 9 32 39 54
  oak: yes, which cut holes 1 12 31 35

#34064 Oxycampa brevigera
  spotted gray small combed spring dusk orchard poplar
  spotted: yes, which cut holes 7 34 54 57
  gray: yes, which cut holes 12 13 27 39
  brown: NO, and the card hung on at holes 8 38 45
  dusk: yes, which cut holes 2 25 46 48
  night: NO, and the card hung on at hole 9
  oak: NO, it has poplar instead, but
    hole  1 was cut by small
    hole 12 was cut by gray and orchard
    hole 31 was cut by combed
    hole 35 was cut by orchard

#38825 Astrogaster denticauda
  spotted brown medium combed spring dusk orchard dock
  spotted: yes, which cut holes 7 34 54 57
  gray: NO, and the card hung on at holes 13 39
  brown: yes, which cut holes 2 8 38 45
  dusk: yes, which cut holes 2 25 46 48
  night: NO, and the card hung on at holes 9 39
  oak: NO, it has dock instead, but
    hole  1 was cut by dock
    hole 12 was cut by orchard
    hole 31 was cut by combed
    hole 35 was cut by orchard

Page 2 of 60. For more, use --page 3 or --all.
$ moths find eyed green/blue night birch feathery --not Winter/SPRING/winter --all
hole        1       9       17      25      33      41      49      57
eyed        ......................................|....|...|......|.........
green       |...|.....|.....................|...............................
/blue       ......|..|...................|............|.....................
night       ........|......................|......|..............|..........
birch       .................|...|......................|...........|.......
feathery    ..|...........................|..........|.....................|
needles     |.|.|.|.|||......|...|.......||||.....|..||||..|.....||.|......|

23 needles went through 1,000,000 cards, and 44 fell out.

Not winter/spring: 32 put aside, 12 left.

TRUE MATCHES: 12

#34045 Tricholepis miniformis
  eyed blue large feathery autumn night dunes birch

#86682 Eurymima mollicosta
  eyed green giant feathery summer night hedgerow birch

#105341 Ceratonota falcicollis
  eyed green tiny feathery summer night riverbank birch

#179321 Dasypoda obtusipalpis
  eyed green large feathery summer night riverbank birch

#208993 Lophopoda rotundipennis
  eyed green giant feathery autumn night hedgerow birch

#291145 Ceratophila semiformis
  eyed blue giant feathery summer night marsh birch

#396485 Protonota acuticornis
  eyed blue large feathery autumn night mountain birch

#411898 Lophogaster paucifera
  eyed green medium feathery autumn night farmland birch

#505790 Stenomima angustipes
  eyed blue giant feathery autumn night farmland birch

#670257 Trichoplaga minicosta
  eyed blue giant feathery autumn night mountain birch

#718311 Stenocera falcigutta
  eyed green small feathery summer night garden birch

#900672 Acrophora curviceps
  eyed blue tiny feathery summer night moor birch

FALSE DROPS: 0
$ moths find eyed green night birch --not combed/clubbed/feathery --page 4
hole        1       9       17      25      33      41      49      57
eyed        ......................................|....|...|......|.........
green       |...|.....|.....................|...............................
night       ........|......................|......|..............|..........
birch       .................|...|......................|...........|.......
needles     |...|...|.|......|...|.........||.....|....||..|.....||.|.......

15 needles went through 1,000,000 cards, and 84 fell out.

Not combed/clubbed/feathery: 68 put aside, 16 left.

TRUE MATCHES: 13 (the last is on page 3)

FALSE DROPS: 3 (the last is on page 1)
$ moths find eyed green night birch tiny --not moss
hole        1       9       17      25      33      41      49      57
eyed        ......................................|....|...|......|.........
green       |...|.....|.....................|...............................
night       ........|......................|......|..............|..........
birch       .................|...|......................|...........|.......
tiny        .....|..........|.........................|..........|..........
needles     |...||..|.|.....||...|.........||.....|...|||..|.....||.|.......

18 needles went through 1,000,000 cards, and 12 fell out.

Not moss: 0 put aside, 12 left.

TRUE MATCHES: 12 (showing 1 to 5)

#7412 Selenomene obtusipicta
  eyed green tiny combed winter night farmland birch

#105341 Ceratonota falcicollis
  eyed green tiny feathery summer night riverbank birch

#121117 Dendrocera spinifrons
  eyed green tiny feathery winter night dunes birch

#137179 Astrostigma tenuidorsa
  eyed green tiny feathery winter night garden birch

#459160 Actinogramma flexicornis
  eyed green tiny clubbed summer night meadow birch

FALSE DROPS: 0

Page 1 of 3. For more, use --page 2 or --all.
$ moths find eyed green --not oak/birch --page 9 --page 2
hole        1       9       17      25      33      41      49      57
eyed        ......................................|....|...|......|.........
green       |...|.....|.....................|...............................
needles     |...|.....|.....................|.....|....|...|......|.........

8 needles went through 1,000,000 cards, and 8,002 fell out.

Not oak/birch: 577 put aside, 7,425 left.

TRUE MATCHES: 6,588 (showing 6 to 10)

#1035 Orthonota crassicornis
  eyed green tiny threadlike spring day woodland grass

#1052 Brachypoda quadrimargo
  eyed green small clubbed spring dawn hedgerow elm

#1121 Protonota unipalpis
  eyed green medium feathery autumn dawn hedgerow heather

#1141 Callibia planicollis
  eyed green large feathery autumn dusk moor hazel

#1145 Odontosoma semiformis
  eyed green large feathery winter dusk garden ivy

FALSE DROPS: 837 (showing 6 to 10)

#8598 Rhizosoma rectifera
  checkered green medium combed spring night moor bramble
  eyed: NO, it has checkered instead, but
    hole 39 was cut by night
    hole 44 was cut by checkered
    hole 48 was cut by spring
    hole 55 was cut by medium
  green: yes, which cut holes 1 5 11 33

#12987 Hemiplaga nudipicta
  clouded green large combed summer night riverbank apple
  eyed: NO, it has clouded instead, but
    hole 39 was cut by night
    hole 44 was cut by large
    hole 48 was cut by clouded
    hole 55 was cut by riverbank
  green: yes, which cut holes 1 5 11 33

#14882 Lophophila brevicosta
  eyed red small threadlike spring day garden heather
  eyed: yes, which cut holes 39 44 48 55
  green: NO, it has red instead, but
    hole  1 was cut by small
    hole  5 was cut by threadlike
    hole 11 was cut by heather
    hole 33 was cut by day

#16263 Aeropoda pulchricomis
  bordered green tiny clubbed spring day meadow privet
  eyed: NO, it has bordered instead, but
    hole 39 was cut by bordered
    hole 44 was cut by day
    hole 48 was cut by spring
    hole 55 was cut by privet
  green: yes, which cut holes 1 5 11 33

#18272 Oxystigma uniceps
  eyed silver small threadlike summer dawn hedgerow reed
  eyed: yes, which cut holes 39 44 48 55
  green: NO, it has silver instead, but
    hole  1 was cut by small
    hole  5 was cut by threadlike
    hole 11 was cut by reed
    hole 33 was cut by silver

Page 2 of 1318. For more, use --page 3 or --all.
$ moths find --steps eyed green --page 2 night birch --not=giant
hole        1       9       17      25      33      41      49      57
eyed        ......................................|....|...|......|.........
green       |...|.....|.....................|...............................
night       ........|......................|......|..............|..........
birch       .................|...|......................|...........|.......
needles     |...|...|.|......|...|.........||.....|....||..|.....||.|.......

15 needles went through 1,000,000 cards, and 84 fell out.

STEPS
  1. eyed: 1,000,000 went in, 101,172 fell (83,522 true, 17,650 false)
  2. green: 101,172 went in, 8,002 fell (7,130 true, 872 false)
  3. night: 8,002 went in, 2,067 fell (1,770 true, 297 false)
  4. birch: 2,067 went in, 84 fell (77 true, 7 false)

Not giant: 19 put aside, 65 left.

TRUE MATCHES: 59 (showing 6 to 10)

#46546 Xylonota acutipalpis
  eyed green small clubbed summer night heath birch

#71131 Dendrodora fragilisigna
  eyed green medium clubbed summer night woodland birch

#86271 Dendrothrix tripalpis
  eyed green medium clubbed spring night garden birch

#105341 Ceratonota falcicollis
  eyed green tiny feathery summer night riverbank birch

#121117 Dendrocera spinifrons
  eyed green tiny feathery winter night dunes birch

FALSE DROPS: 6 (showing 6 to 6)

#995561 Lophocampa molligutta
  clouded green large threadlike spring night riverbank birch
  eyed: NO, it has clouded instead, but
    hole 39 was cut by night
    hole 44 was cut by large
    hole 48 was cut by clouded and spring
    hole 55 was cut by riverbank
  green: yes, which cut holes 1 5 11 33
  night: yes, which cut holes 9 32 39 54
  birch: yes, which cut holes 18 22 45 57

Page 2 of 12. For more, use --page 3 or --all.
$ moths find eyed green --not oak
hole        1       9       17      25      33      41      49      57
eyed        ......................................|....|...|......|.........
green       |...|.....|.....................|...............................
needles     |...|.....|.....................|.....|....|...|......|.........

8 needles went through 1,000,000 cards, and 8,002 fell out.

Not oak: 283 put aside, 7,719 left.

TRUE MATCHES: 6,867 (showing 1 to 5)

#102 Actinonota hirtimargo
  eyed green large feathery summer dawn garden lichen

#172 Dendrocampa pulchriceps
  eyed green large threadlike autumn night marsh clover

#450 Anisonota spinicauda
  eyed green medium combed spring dawn heath privet

#827 Anisoneura fleximargo
  eyed green medium threadlike winter dawn farmland moss

#919 Xylosoma gracilicincta
  eyed green large feathery winter night hedgerow dock

FALSE DROPS: 852 (showing 1 to 5)

#513 Aerobia tricomis
  eyed yellow small threadlike winter day hedgerow bedstraw
  eyed: yes, which cut holes 39 44 48 55
  green: NO, it has yellow instead, but
    hole  1 was cut by small
    hole  5 was cut by threadlike
    hole 11 was cut by bedstraw
    hole 33 was cut by day

#889 Hologaster graciligera
  bordered green medium combed spring day meadow moss
  eyed: NO, it has bordered instead, but
    hole 39 was cut by bordered
    hole 44 was cut by day
    hole 48 was cut by spring
    hole 55 was cut by medium
  green: yes, which cut holes 1 5 11 33

#2469 Stenostigma minicincta
  checkered green medium combed spring night mountain poplar
  eyed: NO, it has checkered instead, but
    hole 39 was cut by night
    hole 44 was cut by checkered
    hole 48 was cut by spring
    hole 55 was cut by medium
  green: yes, which cut holes 1 5 11 33

#3981 Heminota hirtisigna
  checkered green medium feathery autumn night marsh willow
  eyed: NO, it has checkered instead, but
    hole 39 was cut by night
    hole 44 was cut by checkered
    hole 48 was cut by willow
    hole 55 was cut by medium
  green: yes, which cut holes 1 5 11 33

#4510 Eurychroa seticornis
  striped green medium clubbed spring day moor lichen
  eyed: NO, it has striped instead, but
    hole 39 was cut by lichen
    hole 44 was cut by day
    hole 48 was cut by spring
    hole 55 was cut by medium
  green: yes, which cut holes 1 5 11 33

Page 1 of 1374. For more, use --page 2 or --all.
$ moths traits
Each trait notches 4 of a card's 64 holes.

wing pattern
  plain       19 23 33 63
  banded      7 18 49 53
  spotted     7 34 54 57
  striped     13 26 30 37
  marbled     15 31 52 63
  speckled    28 32 46 50
  eyed        39 44 48 55
  zigzag      7 32 35 43
  veined      15 16 36 41
  bordered    10 18 39 61
  checkered   8 16 44 47
  clouded     15 29 48 51

color
  white       55 61 63 64
  cream       25 28 31 55
  yellow      6 29 50 53
  orange      25 35 56 63
  red         10 40 41 43
  pink        22 32 45 61
  green       1 5 11 33
  blue        7 10 30 43
  gray        12 13 27 39
  brown       2 8 38 45
  black       34 43 58 63
  silver      4 25 33 55

size
  tiny        6 17 43 54
  small       1 6 29 30
  medium      20 32 45 55
  large       14 44 46 57
  giant       4 12 27 62

kind of antennae
  threadlike  5 7 29 53
  feathery    3 31 42 64
  combed      20 24 31 56
  clubbed     30 45 46 53

season
  spring      24 48 61 62
  summer      20 25 35 59
  autumn      20 29 37 56
  winter      7 13 23 53

flight time
  dawn        16 20 46 52
  day         33 44 58 64
  dusk        2 25 46 48
  night       9 32 39 54

habitat
  woodland    4 10 24 41
  heath       3 16 20 31
  meadow      21 26 29 49
  marsh       29 32 54 60
  dunes       5 31 49 51
  moor        24 28 37 57
  garden      14 22 42 60
  orchard     4 12 21 35
  hedgerow    2 43 57 58
  mountain    7 24 28 51
  riverbank   8 21 47 55
  farmland    6 14 28 40

food plant
  oak         1 12 31 35
  birch       18 22 45 57
  willow      10 25 48 57
  poplar      29 32 52 60
  pine        12 19 30 59
  beech       16 23 30 36
  elm         41 49 59 64
  hazel       4 33 35 50
  hawthorn    8 10 22 57
  apple       1 40 42 49
  bramble     10 11 31 46
  heather     11 26 36 45
  nettle      29 35 49 64
  dock        1 19 27 57
  clover      8 12 18 49
  thistle     7 17 21 63
  ivy         28 49 50 62
  privet      3 26 55 56
  ragwort     12 20 41 51
  bedstraw    11 12 43 50
  grass       2 19 32 43
  reed        11 36 41 58
  lichen      8 24 39 58
  moss        8 10 23 45
$ moths card 1000000
#1000000 Acrobia acuticauda

hole        1       9       17      25      33      41      49      57
banded      ......V..........V..............................V...V...........
red         .........V.............................VV.V.....................
large       .............V.............................V.V..........V.......
clubbed     .............................V..............VV......V...........
summer      ...................V....V.........V.......................V.....
day         ................................V..........V.............V.....V
marsh       ............................V..V.....................V.....V....
beech       ...............V......V......V.....V............................
the card    ooooooVooVoooVoVoVoVooVoVoooVVoVVoVVoooVVoVVVVooVoooVVooVVVVoooV

V is a notch, which lets go of a needle. o is an uncut hole, which hangs on to it.
$ moths find brown --page 20000
hole        1       9       17      25      33      41      49      57
brown       .|.....|.............................|......|...................
needles     .|.....|.............................|......|...................

4 needles went through 1,000,000 cards, and 83,867 fell out.

TRUE MATCHES: 83,867 (the last is on page 16774)

FALSE DROPS: 0
$ moths find oak --not oak --page=2 --
hole        1       9       17      25      33      41      49      57
oak         |..........|..................|...|.............................
needles     |..........|..................|...|.............................

4 needles went through 1,000,000 cards, and 76,660 fell out.

Not oak: 41,615 put aside, 35,045 left.

TRUE MATCHES: 0

FALSE DROPS: 35,045 (showing 6 to 10)

#175 Brachydora semicauda
  banded blue giant threadlike summer dawn heath apple
  oak: NO, it has apple instead, but
    hole  1 was cut by apple
    hole 12 was cut by giant
    hole 31 was cut by heath
    hole 35 was cut by summer

#240 Eurycera tenuipes
  speckled green small feathery winter night orchard clover
  oak: NO, it has clover instead, but
    hole  1 was cut by green and small
    hole 12 was cut by orchard and clover
    hole 31 was cut by feathery
    hole 35 was cut by orchard

#298 Brachystigma setifera
  bordered gray small combed summer day hedgerow ivy
  oak: NO, it has ivy instead, but
    hole  1 was cut by small
    hole 12 was cut by gray
    hole 31 was cut by combed
    hole 35 was cut by summer

#340 Astrogaster densipes
  marbled green large clubbed autumn day orchard clover
  oak: NO, it has clover instead, but
    hole  1 was cut by green
    hole 12 was cut by orchard and clover
    hole 31 was cut by marbled
    hole 35 was cut by orchard

#359 Selenostigma setipuncta
  bordered green giant combed summer night dunes ivy
  oak: NO, it has ivy instead, but
    hole  1 was cut by green
    hole 12 was cut by giant
    hole 31 was cut by combed and dunes
    hole 35 was cut by summer

Page 2 of 7009. For more, use --page 3 or --all.
$ moths find eyed green large feathery spring night birch
hole        1       9       17      25      33      41      49      57
eyed        ......................................|....|...|......|.........
green       |...|.....|.....................|...............................
large       .............|.............................|.|..........|.......
feathery    ..|...........................|..........|.....................|
spring      .......................|.......................|............||..
night       ........|......................|......|..............|..........
birch       .................|...|......................|...........|.......
needles     |.|.|...|.|..|...|...|.|......|||.....|..|.|||.|.....||.|...||.|

24 needles went through 1,000,000 cards, and 3 fell out.

TRUE MATCHES: 2

#690535 Heterophila planicornis
  eyed green large feathery spring night farmland birch

#845588 Dasyneura laxicomis
  eyed green large feathery spring night moor birch

FALSE DROPS: 1

#57859 Platyptera gracilipuncta
  checkered green large feathery spring night riverbank birch
  eyed: NO, it has checkered instead, but
    hole 39 was cut by night
    hole 44 was cut by checkered and large
    hole 48 was cut by spring
    hole 55 was cut by riverbank
  green: yes, which cut holes 1 5 11 33
  large: yes, which cut holes 14 44 46 57
  feathery: yes, which cut holes 3 31 42 64
  spring: yes, which cut holes 24 48 61 62
  night: yes, which cut holes 9 32 39 54
  birch: yes, which cut holes 18 22 45 57
