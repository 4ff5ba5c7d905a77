# Reviews

## 2027-01-06, at 74a26d2
**No bug found.** The gaps below follow the tickets or the written rules, but could hurt a user.

### What was tried
- 22,500 random regions of up to 45 households, each run plain, with `--supplies` and with `--pack`.
  A separate checker read back the beds, leftovers, shortest open routes, reasons and swaps, and
  added each list to the file and planned again. Up to 10 households, it tried every arrangement.
- 1,480 towns of 60 to 3,000 households, for panics and time. The slowest took 22 s, with `--pack`.
  The city of 100,000 took 3 minutes with `--pack 10`, as README.md says.
- The largest counts and lengths, and wrong values of `--pack`. Files that were empty, cut short,
  doubled, swapped, linked or piped. Stray quotes, other encodings, and control characters in names.

### For the owner to decide
Each was seen in the built program. Counts are `standard,accessible,powered,both,pets`, and everyone
can reach every shelter unless roads are given.

1. **Should these slips in a file be refused, or warned of?** Each exits with 0 and no warning.
   - Ditto marks, typed in an ignored column. CSV reads two of them as one quoted cell, so this
     leaves Lane open, and a household is sent along it. In the households file, the second
     household vanishes from the plan and its summary. README.md doesn't warn of this.

         scenario,closed_road,why
         flood,Quay,under water
         flood,Ford,"
         flood,Lane,"

   - `flood,Lane,Ford` under `scenario,closed_road,closed_road_2` sends a household along Ford.
   - The rows `flood,Lane` and `flod,Ford` make two scenarios, and each uses the other's closed road.
     A place that's misspelled in the roads file makes a household look cut off.
   - A column headed `Max extra beds` is ignored, so a shelter with a limit of 0 is given a bed.
2. **Should the list keep an item that leaves people worse off?** The ticket for supplies lets those
   without needs lose a place. But households with needs can too, as in 315 of 36,500 small regions.
   - Hall has `0,2,0,0,0` and a limit of 2. Ash, Birch and Cole are each `0,1,0,0,0`, and Diaz is
     `1,2,0,0,0`. The list is one accessible bed, which houses Ash, Birch and Cole. Now add Eng,
     `1,0,0,0,0`. The list gains a cot for Eng, but that lets Diaz in, and Birch, Cole and Eng are all
     turned away. NOTES.md says that households with no needs never change which households with
     needs are placed. That holds for one plan, but not for `--supplies`.
   - Fewer people may be housed in all. Hall has `0,4,0,0,0` and a limit of 0, and the households
     are `0,1,0,0,1` and `4,0,0,0,0`. The list is one pet space, and 1 person is housed, down from 4.
   - Spare cots can do it. Hall has `0,2,0,0,0` and a limit of 3, and the households are
     `1,1,0,0,0`, `0,1,0,0,0` and `3,2,0,0,0`. One cot houses the first two. With `--pack 4` there
     are three cots, and both are turned away for the third.
3. **Should "Nothing to add" be printed when supplies could house everyone?** Hall has `3,1,0,0,0`
   and a limit of 0, and Annex has nothing and a limit of 1. The households are `0,1,0,0,0` and
   `3,1,0,0,0`. The list is empty and the family is turned away, since nobody changes shelter while
   it's served. With one accessible bed added to Annex by hand, the program places both.
4. **May `--pack` do more than round?** These are NOTES.md's two open questions. Hall has
   `2,0,0,0,0` and a limit of 5, and three households need 1, 2 and 6 standard beds. The list is 1
   cot, which the ticket would round to 4 with `--pack 4`. The program prints 5, which takes two
   packs, and the household of 2 loses its place.

### Gaps that NOTES.md already accepts
- The search can miss room for a household with needs, and then lend special beds. It missed room in
  22 of 44,800 towns that were built to fit exactly, the smallest with 16 such households. The note
  named the household every time.
- A special bed is lent while someone who needs it is turned away for another reason. With a shelter
  of `0,0,1,0,0`, the household `1,0,0,0,0` gets the powered bed, and `0,0,1,0,1` has no place.
- Calling in a loan can turn out the household that ranks first. With shelters of `2,1,0,1,0` and
  `0,2,1,0,2`, the households `0,2,0,0,0`, `0,1,0,0,1` and `0,1,0,0,1` are placed, but not `1,0,1,0,0`.

## 2027-01-06, at 7d7c517
**Two bugs:** one of time, and a minor one in names. This looked where the review above didn't.

### Bugs
1. **`--supplies` takes minutes for a county that has one medical shelter and one pet shelter.**
   This makes 3,000 households, 20 scenarios, and 60 shelters of 150 cots. One shelter has all the
   special beds, and another all the pet spaces. Run it in tmp/, after `stet build`:

       PROGRAM=./main sh ../test/size.sh 3000 60 30
       awk -F, -v OFS=, 'NR>1 {m=NR==2; $3=150; $4=480*m; $5=300*m; $6=90*m; $7=1200*(NR==3)} 1' \
         shelters.csv > few.csv
       awk -F, 'NR==1 {print "scenario,closed_road"; next} {print "storm" NR%20 "," $1}' \
         roads.csv > storms.csv
       ./main --supplies roads.csv few.csv households.csv storms.csv

   It should take seconds. The ticket for supplies asks "seconds at most" for its county of 3,000,
   and README.md's slowest county took 5. It took **271 s**, and printed nothing until the end. The
   list did house everyone. The plans alone take 0.4 s, and `--supplies` takes 4 s with
   shelters.csv, where the beds are spread out. With the three scenarios of scenarios.csv, few.csv
   takes 28 s. A city of 20,000, with three scenarios and five such shelters of each kind among 100,
   took 123 s, against 4 s.
2. **Turkish names don't match in capitals.** Lane (1 km) and Ford (2 km) both join a household to
   the one shelter, and the scenario rows are `Fırtına,Lane` and `FIRTINA,Ford`. NOTES.md says that
   names match whatever their case, so that's one scenario, and the household is cut off. The
   program makes two, and each sends it along the other's closed road, with no warning. In the roads
   file, `İzmir` and `İZMİR` are two places, and so are `Kadıköy` and `KADIKÖY`, so a household
   whose way lies through one is called cut off.

### For the owner to decide
1. **May a household's home decide whether it keeps its place when a loan is called in?** The ticket
   on swaps lets that cost a household its place, but also says that "living near a shelter wins
   nobody a place". Shelters A, B and C lie along a road, 1 km apart, with `1,2,1,1,1`, `1,1,0,1,1`
   and `0,2,0,1,2`. The households all live at A, and are `1,1,0,1,1` twice, `0,1,0,0,1`,
   `0,2,1,0,0` and `0,1,0,0,1`. The first is turned away, and the second, just like it, is placed.
   If the first lives at B, it's the other way round. A tie went against the file's order in 3 of
   the 1.6 million districts below.
2. **Should names that look alike match?** `St John's` and `St John’s` are two places, as are names
   that differ by a no-break hyphen or a full-width digit, and `Αθήνα` and `ΑΘΗΝΑ`. Each made a
   household look cut off, and checking the spelling by eye would hardly show why.
3. **Should README.md say that case is ignored?** Only NOTES.md does. Junctions with the codes `aB3`
   and `Ab3` become one place, and a household is sent through it between roads that don't meet.

### What else was tried
Nothing else was wrong, and no run panicked or hung.
- 12,000 small regions, each run again with one change: roads reversed, shuffled and scaled, a
  scenario alone or repeated, an island added, and the unplaced or those without needs removed. An
  island changed the rest of the supplies list in 69. In the one that was read, it had changed the
  order of the scenarios, as the ticket allows.
- 1.6 million small districts that are short of standard beds, plain and with `--supplies --pack`.
  The plans were checked for ties, and for a nearer shelter with room where all with needs had a place.
- About 180 towns and counties, with and without `--supplies`, and the plans of 12 cities of 100,000.
  They had coast roads, stars and trees, equal or zero lengths, care homes, empty or clustered
  shelters, and up to 1,000 shelters or 100 scenarios.
- Parallel roads, byte-order marks, total rows, cells with line breaks, odd numbers, repeated or
  misplaced options, a folder for a file, and a full disk.
