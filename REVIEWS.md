# Reviews

## 2027-01-06, at 74a26d2
**No bug found.** The gaps below follow the tickets or the written rules, but could hurt a user.

### What was tried
- 22,500 random regions of up to 45 households, each run plain, with `--supplies` and with `--pack`.
  A separate checker read back the beds, leftovers, shortest open routes, reasons and swaps, and
  added each list to the file and planned again. Up to 10 households, it tried every arrangement.
- 1,480 towns of 60 to 3,000 households, for panics and time. The slowest took 22 s, with `--pack`.
  The city of 100,000 took 3 minutes with `--pack 10`, as README.md says.
- The largest counts and lengths, and wrong values of `--pack`. Files that were empty, cut short,
  doubled, swapped, linked or piped. Stray quotes, other encodings, and control characters in names.

### For the owner to decide
Each was seen in the built program. Counts are `standard,accessible,powered,both,pets`, and everyone
can reach every shelter unless roads are given.

1. **Should these slips in a file be refused, or warned of?** Each exits with 0 and no warning.
   - Ditto marks, typed in an ignored column. CSV reads two of them as one quoted cell, so this
     leaves Lane open, and a household is sent along it. In the households file, the second
     household vanishes from the plan and its summary. README.md doesn't warn of this.

         scenario,closed_road,why
         flood,Quay,under water
         flood,Ford,"
         flood,Lane,"

   - `flood,Lane,Ford` under `scenario,closed_road,closed_road_2` sends a household along Ford.
   - The rows `flood,Lane` and `flod,Ford` make two scenarios, and each uses the other's closed road.
     A place that's misspelled in the roads file makes a household look cut off.
   - A column headed `Max extra beds` is ignored, so a shelter with a limit of 0 is given a bed.
2. **Should the list keep an item that leaves people worse off?** The ticket for supplies lets those
   without needs lose a place. But households with needs can too, as in 315 of 36,500 small regions.
   - Hall has `0,2,0,0,0` and a limit of 2. Ash, Birch and Cole are each `0,1,0,0,0`, and Diaz is
     `1,2,0,0,0`. The list is one accessible bed, which houses Ash, Birch and Cole. Now add Eng,
     `1,0,0,0,0`. The list gains a cot for Eng, but that lets Diaz in, and Birch, Cole and Eng are all
     turned away. NOTES.md says that households with no needs never change which households with
     needs are placed. That holds for one plan, but not for `--supplies`.
   - Fewer people may be housed in all. Hall has `0,4,0,0,0` and a limit of 0, and the households
     are `0,1,0,0,1` and `4,0,0,0,0`. The list is one pet space, and 1 person is housed, down from 4.
   - Spare cots can do it. Hall has `0,2,0,0,0` and a limit of 3, and the households are
     `1,1,0,0,0`, `0,1,0,0,0` and `3,2,0,0,0`. One cot houses the first two. With `--pack 4` there
     are three cots, and both are turned away for the third.
3. **Should "Nothing to add" be printed when supplies could house everyone?** Hall has `3,1,0,0,0`
   and a limit of 0, and Annex has nothing and a limit of 1. The households are `0,1,0,0,0` and
   `3,1,0,0,0`. The list is empty and the family is turned away, since nobody changes shelter while
   it's served. With one accessible bed added to Annex by hand, the program places both.
4. **May `--pack` do more than round?** These are NOTES.md's two open questions. Hall has
   `2,0,0,0,0` and a limit of 5, and three households need 1, 2 and 6 standard beds. The list is 1
   cot, which the ticket would round to 4 with `--pack 4`. The program prints 5, which takes two
   packs, and the household of 2 loses its place.

### Gaps that NOTES.md already accepts
- The search can miss room for a household with needs, and then lend special beds. It missed room in
  22 of 44,800 towns that were built to fit exactly, the smallest with 16 such households. The note
  named the household every time.
- A special bed is lent while someone who needs it is turned away for another reason. With a shelter
  of `0,0,1,0,0`, the household `1,0,0,0,0` gets the powered bed, and `0,0,1,0,1` has no place.
- Calling in a loan can turn out the household that ranks first. With shelters of `2,1,0,1,0` and
  `0,2,1,0,2`, the households `0,2,0,0,0`, `0,1,0,0,1` and `0,1,0,0,1` are placed, but not `1,0,1,0,0`.
