# Household Shelter Allocator

Assigns whole households to the emergency shelters that they can reach when roads close. For each
closure scenario it prints every household's shelter, beds and route, why anyone is unplaced, and
the capacity left. A last table compares the scenarios. With `--supplies`, it says
[what to add](#what-supplies-to-add) to house those who are turned away.

    stet build -o tmp/shelters
    tmp/shelters example/roads.csv example/shelters.csv example/households.csv example/scenarios.csv

That prints [example/plans.txt](example/plans.txt), which has entries like these:

      Brandt goes to Hilltop School
        beds: 1 standard, 1 accessible
        route: Old Town -[High Street]-> Hilltop (2.5 km)

      Chen (needs 1 standard, 1 accessible+powered) fits no shelter that it can reach
        Eastbank Hall lacks accessible+powered beds (1 needed, it has none)

It exits with 0 once the plans are printed, even if some households are unplaced. 1 is a mistake in
a file, which is reported by line, 2 a wrong command line or unreadable file, and 3 lost output.

## The files
Each is UTF-8 CSV with a header. Columns may be in any order, and others are ignored.

| File | Columns | Each row is |
|-|-|-|
| roads | `road,from,to,km` | a two-way road between two places, with a name of its own |
| shelters | `shelter,place,standard,accessible,powered,both,pets` | a shelter's beds of each kind, and its pet spaces |
| households | `household,place,standard,accessible,powered,both,pets` | how many members need each kind of bed, and the pets |
| scenarios | `scenario,closed_road` | one road that the scenario closes, or none if that's left empty |

Count each bed and each person in just one column. `both` means accessible and powered. Every place
has to be on a road, so list one that has no roads as a road from itself to itself.

Headings match whatever their case, spaces, hyphens and underscores, so `Max extra beds` is
`max_extra_beds`. Two that match a column that's read are refused. So is any further heading in the
scenarios file that begins with `closed_road`, such as `Closed road 2`, since each closed road needs
its own row.

A quoted cell may have line breaks, as an address does. But two stray quote marks, such as ditto
marks, would join rows into one. So a row or header that runs over several lines is refused if its
cells hold, between them, at least as many commas as there are between the header's columns.

Names match in all four files whatever their case, the kind and number of spaces between their words,
and any invisible characters. i, I, ı and İ count as one letter, ‘ and ’ match ', and the hyphens and
dashes U+2010 to U+2014 match -. Other accents and marks make a different name, as in `Pena` and
`Peña`. A name prints as it was first spelled. A road, shelter or household that matches an earlier
one is refused as listed twice.

### What still slips through
Each of these exits with 0 and no warning.
- **A misspelled place or scenario.** In the roads file it makes a new place, so the road doesn't join
  the one that you meant, and households may be sent the long way or look cut off. In the scenarios
  file it makes a second scenario, and each of the two leaves the other's roads open. Look for a name
  in the summary that you didn't expect.
- **Other names that look alike.** They're as different as a misspelling if one has a full-width
  digit, a letter from another alphabet, a minus sign for a hyphen or ´ for an apostrophe. So are
  `Αθήνα` and `ΑΘΗΝΑ`, since the capitals drop an accent.
- **Places or scenarios that match but were meant to differ.** The junction codes `aB3` and `Ab3` are
  one place, and so are `Kır` and `Kir`. A route may then join roads that don't meet.
- **A heading in other words.** `Extra beds` sets no limit, and a road under `also_closed` stays open.
- **A stray quote mark in a row that's short of cells, or in the header.** With a second mark, it can
  join rows and hold too few commas to be told from an address.

## Who gets a place
Households are admitted in three rounds:
1. Households with special needs, as long as their other members fit in standard beds. Those with
   someone who needs both come first, then powered, then accessible. Within each, more members with
   needs come first, and then fewer members without.
2. The rest of those with needs, whose other members may now borrow special beds. Those with the
   fewest such members come first, and then they go in the order of round 1.
3. Households with no special needs, largest first. They may borrow the special beds that are left.

Ties go by the order of the file. A household gets the nearest shelter with room. If there's none,
placed households are moved between shelters to make some. That search has a limit, which 15 tightly
packed households can reach. For a household with needs, moves and swaps are then tried at random,
which usually finds any room that's there. The same files always give the same plan. If that fails
too, the plan has a note, which counts and names each unplaced household whose search left anything
untried, even if others have since taken the room. It lists those with special needs first, and each
group in the order of the file.

Two placed households that are alike, in all five counts, then swap shelters if that shortens the
sum of their trips, and go on to any nearer shelter with room. Living near a shelter doesn't change
a household's rank.

## What supplies to add
    tmp/shelters --supplies example/roads.csv example/shelters.csv example/households.csv example/scenarios.csv

In place of the plans, that prints one list of beds and pet spaces to add, which serves every
scenario. No file is changed.

    == Supplies ==
    To add           standard  accessible  powered  accessible+powered  pets
      Eastbank Hall         0           0        0                   1     0
    Total                   0           0        0                   1     0

The summary is printed before the list, and again after it with the list added. Last come those who
still have no place in each scenario, with their reasons. To see the full plans, add the list to the
shelters file and run without the option. A file's counts go up to 4,294,967,295. A list that would
take a shelter past that is still printed, but a file with it added is refused.

The shelters file may have a column `max_extra_beds`, which is how many more beds of all kinds
together each shelter has space for. It's read only with `--supplies`, and every row then needs a
count. Without the column there's no limit, so check how its heading is spelled. Pet spaces are
never limited. With the list added, a household is only turned away if every shelter that it can
reach would need more beds than its limit allows. Supplies can't help those who are cut off.

**A smaller list may exist,** since it's built one household at a time, and a large region's
[may have spares](#when-a-large-region-is-slow-to-plan):
- Scenarios are taken by how many people they turn away without supplies, most first, and then by
  the file. A pass plans each in turn with the list so far, and serves households that it turns away.
- Passes serve those with special needs, in the order of round 1, until a pass adds nothing. Then
  one serves the others, in the order of round 3. If that adds anything, the passes start over.
- A household gets the smallest addition that lets a shelter in its reach hold it, within that
  shelter's limit. Beds may be dealt out afresh or lent, but nobody changes shelter until the next
  plan. Smallest means the fewest beds, then the fewest that are both, powered and accessible, and
  then the fewest pet spaces. Ties go to the nearest shelter, and then by the file.

Households without needs give way to those with needs, and small ones to large ones. So where space
runs out, supplies can cost a household its place, and more households may be turned away than
before.

### When a large region is slow to plan
A list that's only just big enough can make every plan slow, as where one shelter has all the special
beds. So with 1,000 households or more, the passes hurry once their plans have needed the random
moves 50 times. Most regions never need them. In a hurry:
1. If the shelters have limits, those with special needs are served first in every scenario.
2. The first scenario in the order above gets two passes of its own, for those without needs.
3. The list gains **one spare for every 15** of each kind of bed, and of pet spaces. A shelter with a
   limit gets no spare beds.
4. The passes go on as above, and usually find that nothing more is needed.

The spares mostly take the place of later additions, so the lists that were compared grew by up to
7%. The same files still give the same list, on any machine.

### Ordering in packs
With `--supplies`, `--pack N` says that standard beds come in packs of N, from 1 to 1,000. The list is
worked out as above, and each shelter's standard beds to add are then rounded up to a multiple of N.
So with `--pack 10`, rows of 34, 12 and 0 become 40, 20 and 0. Special beds and pet spaces aren't
rounded. The report still counts beds, and its total and all that follows are for the list as printed.

There are two exceptions:
- **Rounding stops at `max_extra_beds`.** A shelter that needs 34 cots and has space for 37 gets 37.
  That still takes four packs of 10, and three cots are left over.
- **Rarely, the list grows by more than the rounding.** Spare cots can let in a household that takes
  the place of others. The passes then go on for those who are turned away, and the list is rounded
  again. Where space runs out, someone who had a place without `--pack` may have none with it.

## What's proved, checked and tested
The proofs are about runs that finish. None says that the program ends, or that it never stops with
an error. They start from the region that was read, and end at the plan that's handed to the printer.

Where a proof says that a household doesn't fit, it means with nobody moved to another shelter. That
moving others wouldn't make room isn't proved, and isn't always so.

**Proved of the code that makes a plan,** without relying on the audit below:
- The test of whether people fit a shelter says yes exactly when there's a way to give each a
  suitable bed of their own, and each pet a space.
- The search's placing and moving leaves each household in at most one shelter, and none overfilled.
  For the moves that are found at random, that's checked on every call.
- In the whole plan, each placed household has a suitable bed for every member and a space for every
  pet. At each shelter, what's given out and what's left add up to the capacity of each kind, and
  what's left is never negative.
- The search never ends with two placed households that are alike and could shorten the sum of their
  trips by swapping. That's by the distances that it's given, and finding those is only tested.
- A swap leaves the same households placed, and each shelter with the same room. The moves to nearer
  shelters that follow it can change what's left.
- A household that the search turns away fits none of the shelters that it was offered. If it has
  needs, it wouldn't fit even if every household without needs left. If all its members have needs,
  it wouldn't fit even if every special bed held by someone without needs were handed back.

**Proved of the supplies:**
- The list that's handed to the printer gives no shelter more beds than its limit, and takes nothing
  away.
- The standard beds that it adds to a shelter are whole packs, unless the shelter is at its limit.
- `--pack` never gives a shelter less of anything than it gets without the option, and packs of 1
  leave the list as it is.
- Rounding a row once adds less than a pack, and only standard beds. The finished list can
  [grow by more](#ordering-in-packs), and no proof says that all of it is needed.
- Given the room that a shelter has, the addition for a household is enough, and no smaller one is.
  Working out that room, and choosing among the shelters, are only tested.

**Checked on every plan** by an audit that's separate from the search. If a check fails, the program
stops. It's proved that a plan is only printed or counted in the summary if these hold, as
[src/rules.stet](src/rules.stet) states them:
- Everyone who's placed has a suitable bed, every pet has a space, and each shelter's numbers add up.
- The rule above for turning a household away holds at every shelter that it can reach.
- Each route runs along open roads from home to shelter, and is as long as it says.
- A household that's cut off has no open route to any shelter. One that's turned away has a reason
  for each shelter that it can reach.
- Each lack in a reason has the plan's own numbers, and the household needs more than is left. A
  special bed is only named if the lent ones wouldn't be enough either.
- Each household that the note is about was turned away, and is counted once. That the printed names
  and counts are those households' is only tested.

With `--supplies`, the plans behind both summaries get that audit. Those with the list added get one
more check, which is proved to pass only if this holds:
- No shelter in reach of a household that's turned away could take it, with any pet spaces and any
  beds that its limit still allows on top of the list. If it has needs, that's so even if all those
  without needs left.

That doesn't mean that the list houses as many as the limits allow. Where space runs out, another
list may house more, even if the report says "Nothing to add". The list may also house fewer people
than no supplies would, or cost a household with needs its place. [REVIEWS.md](REVIEWS.md) has examples.

The audit also checks these, but those checks are only tested:
- A household that's turned away can reach each shelter that its reason lists.
- A household with needs that's turned away wouldn't fit even if every household without needs left,
  and then any one other moved to a shelter with room.
- While such a household is turned away, no household in reach of the same shelters holds a better
  bed than it needs if another of them has just the right beds left for it.

**Only tested,** on random regions as well as fixed cases:
- That every plan passes the audit, with up to 9 tight shelters and 40 households, and with searches
  that give up early. A script also runs a city of 20,000 households.
- Reading the command line and the files. That includes how names and headings are matched, and that
  a row isn't lost inside another.
- The printed text and summary, which are read back and compared with the plan.
- The three rounds and their ties, and that the search finds room that takes moves. Small districts
  are compared with a model that tries every arrangement.
- That the random moves find room for everyone with needs, in 100 fixed towns that have it. They can
  miss it in others.
- That the note counts everyone who might have fitted. That uses the same model, and crowded
  districts that are made to have room for everyone.
- That routes are the shortest, that a household gets the nearest shelter with room, and that a
  reason names all that's lacking. Also that a swap which saves nothing isn't made.
- The order in which supplies are given, and that `--pack` only adds more than the rounding for those
  whom the rounded list turns away. Both are compared with a model that tries every addition.
- When the passes hurry, and how many spares that adds. [slow/counties.sh](slow/counties.sh) times
  counties that do, and isn't run with the other tests.
- That adding the printed list to the shelters file gives just what the report shows with supplies.
  A script also does that for a county of 3,000 households.

## How long it takes
A city of 100,000 households, 200 shelters and 90,000 junctions takes 5 to 6 seconds a scenario,
in 650 MB. Memory grows with shelters times junctions. The search's worst case is a crowd of
households that all differ, where 2,000 of them and 200 shelters take about 20 seconds.

`--supplies` plans each scenario several times, and prints nothing until the end. For a region of up
to 25,000 households it plans as many as four scenarios at once. These times are on four cores:

| Households | Scenarios | Special beds and pet spaces | Time |
|-|-|-|-|
| 3,000 | 20 | spread over 60 shelters | 1 s |
| 3,000 | 20 | in one medical shelter and one pet shelter | 7 to 12 s, or 22 s on one core |
| 3,000 | 20 | the same, with `--pack 10` | 17 s |
| 3,000 | 20 | the same, with room for 5 or 20 more beds in each shelter | 15 to 30 s |
| 900 | 20 | in one shelter of each kind, but too few households to hurry | 15 to 20 s |
| 20,000 | 3 | in five shelters of each kind, among 100 | 20 s |
| 100,000 | 3 | spread over 200 shelters | 2 to 3 minutes, in 700 MB |
| 100,000 | 3 | the same, with room for 10 more beds in each shelter | under 2 minutes, in 750 MB |

A hurried list that misses somebody has every scenario planned again, at about 5 seconds a time for
such a county. The search's worst case is slow here too: a crowd of 200 that all differ takes about a
minute, which is seven times as long as its plan. `--pack` usually plans each scenario once more,
which adds up to about 15% for the city.
