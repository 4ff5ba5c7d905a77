# Household Shelter Allocator

This command tells an emergency planner who would have somewhere to go if certain roads closed. It
sends each household, whole and with its pets, to a shelter that it can reach and that has the beds
it needs. It explains why anyone is left out, and it can say what supplies would house them.

## Running it
Build the program, and give it four files: the roads, the shelters, the households and the closure
scenarios.

    stet build -o tmp/shelters
    tmp/shelters example/roads.csv example/shelters.csv example/households.csv example/scenarios.csv

For each scenario, it prints every household's shelter, beds and route, and the capacity that's
left. A last table compares the scenarios. These lines are from [that output](example/plans.txt):

      Brandt goes to Hilltop School
        beds: 1 standard, 1 accessible
        route: Old Town -[High Street]-> Hilltop (2.5 km)

      Chen (needs 1 standard, 1 accessible+powered) fits no shelter that it can reach
        Eastbank Hall lacks accessible+powered beds (1 needed, it has none)

    Households (people)  placed  turned away  cut off
      all open           6 (14)        0 (0)    0 (0)
      storm surge        5 (12)        0 (0)    1 (2)
      river flood        5 (12)        1 (2)    0 (0)

It exits with 0 once the plans are printed, even if some households have no place. It exits with 1
for a mistake in a file, which it reports by line, with 2 for a wrong command line or an unreadable
file, and with 3 if output was lost. The same files always give the same answer, on any machine.

## Who gets a place
A household has special needs if a member needs a bed that's accessible, powered or both. Households
are admitted in three rounds, and ties go by the order of the file.
1. Households with needs come first, as long as their other members fit in standard beds. Those with
   someone who needs both lead, then powered, then accessible. Within each, more members with needs
   come first, and then fewer members without.
2. The rest of those with needs follow, and their other members may now borrow special beds. Those
   with the fewest such members come first, and then they go in the order of round 1.
3. Households without needs come last, largest first. They may borrow the special beds that are left.

A household gets the nearest shelter with room, but living near one doesn't change its rank. If none
has room, placed households are moved between shelters to make some. Two households whose counts are
all alike then swap shelters if that shortens the sum of their trips, and go on to any nearer room.

**The search for room can miss some.** It has a limit, which 15 tightly packed households can reach.
For a household with needs it then tries random moves, which are slow but usually work. If it still
gives up, the plan has a note that names the households that might have fitted.

## The files
Each file is UTF-8 CSV with a header. Its columns may be in any order, and others are ignored.

| File | Columns | Each row is |
|-|-|-|
| roads | `road,from,to,km` | a two-way road between two places, with a name of its own |
| shelters | `shelter,place,standard,accessible,powered,both,pets` | a shelter's beds of each kind, and its pet spaces |
| households | `household,place,standard,accessible,powered,both,pets` | how many members need each kind of bed, and the pets |
| scenarios | `scenario,closed_road` | one road that the scenario closes, or none if that's left empty |

Count each bed and each person in just one column. Every place has to be on a road, so list one that
has no roads as a road from itself to itself. Case and spacing mostly don't matter, but
[some mistakes give no warning](#mistakes-that-give-no-warning).

## What supplies to add
With `--supplies`, the program prints one list of beds and pet spaces that serves every scenario. It
also prints the summary without and with that list, and then those who still have no place.

    tmp/shelters --supplies example/roads.csv example/shelters.csv example/households.csv example/scenarios.csv

    == Supplies ==
    To add           standard  accessible  powered  accessible+powered  pets
      Eastbank Hall         0           0        0                   1     0
    Total                   0           0        0                   1     0

No file is changed. To see the full plans, add the list to the shelters file and run without the
option. Supplies can't help those who are cut off.

If space is limited, give the shelters file a column `max_extra_beds`, with a count in every row. It
says how many more beds of all kinds each shelter can take, and only `--supplies` reads it. Pet spaces
are never limited.

**Where space runs out, supplies can leave people worse off,** even those with needs. Say that a hall
has four accessible beds and a limit of 0, and houses a family of four without needs. Someone who
needs an accessible bed is turned away because of a dog. The list adds one pet space, that person
gets in first, and the family no longer fits. Another list may house more people, even if the report
says "Nothing to add".

**A smaller list may exist,** since the list is built one household at a time:
- Scenarios are taken by how many people they turn away without supplies, most first, and then by
  the file. A pass plans each in turn with the list so far, and serves households that it turns away.
- Passes serve those with needs, in the order of round 1, until a pass adds nothing. Then one serves
  the others, in the order of round 3. If that adds anything, the passes start over.
- A household gets the smallest addition that lets a shelter in its reach hold it, within that
  shelter's limit. Beds may be dealt out afresh or lent, and those without needs give way to those
  with, but nobody changes shelter until the next plan. Smallest means the fewest beds, then the
  fewest that are both, powered and accessible, and then the fewest pet spaces. Ties go to the
  nearest shelter, and then by the file.

### Ordering in packs
Add `--pack N` if standard beds come in packs of N, from 1 to 1,000. Each shelter's standard beds to
add are rounded up, so with `--pack 10`, rows of 34, 12 and 0 become 40, 20 and 0. Nothing else is
rounded. The report still counts beds, and describes the rounded list.

Rounding stops at a shelter's limit, so one with space for 37 gets 37, which still takes four packs.
Rarely, spare cots let in a household that takes the place of others. The passes then go on and the
list is rounded again, so it grows by more than the rounding. Under a limit, those others may stay out.

### When a large region is slow to plan
With 1,000 households or more, the passes hurry once their plans have needed the random moves 50
times. Most regions never need them. A hurry has four steps:
1. If the shelters have limits, those with needs are served first in every scenario.
2. The first scenario in the order above gets two passes of its own, for those without needs.
3. The list gains one spare for every 15 of each kind of bed, and of pet spaces. A shelter with a
   limit gets no spare beds.
4. The passes go on as above, and usually find that nothing more is needed.

The spares mostly take the place of later additions. The lists that were compared grew by up to 7%.

## What's proved and what's only tested
The proofs start from the region that was read, and end at what's handed to the printer. None says
that the program ends, or that it never stops with an error. Where one says that a household doesn't
fit, it means with nobody moved to another shelter.

**It's proved** that:
- Each placed household has a suitable bed for every member and a space for every pet, and no
  shelter is overfilled. For the random moves, that's checked on every call.
- The search never ends with two like households that could shorten their trips by swapping, by the
  distances that it's given. A swap changes neither who has a place nor any shelter's room.
- The supplies list keeps every shelter's limit, and takes nothing away. With `--pack`, its standard
  beds are whole packs unless a shelter is at its limit, and no shelter gets less than without it.
- Given a shelter's room, the addition for one household is enough, and no smaller one is.

**Every plan is checked** by a separate audit, which stops the program if a rule is broken. It's proved
that a plan is only printed or counted if it keeps [these rules](src/rules.stet):
- Each route runs along open roads from home to shelter, and is as long as it says.
- A household that's turned away fits no shelter that it can reach. If it has needs, it wouldn't fit
  even if every household without needs left. If all its members have needs, it wouldn't fit even if
  every lent bed were handed back.
- One that's cut off has no open route to a shelter. Any other that's unplaced has a true reason for
  each shelter that it can reach, and the note only counts those who were turned away.

Plans with the supplies added get one more check. It's proved to pass only if each shelter in reach of
a household that's turned away would need more beds than its limit allows.

**The rest is only tested,** on fixed cases and random regions, and against slow models:
- Reading the files, and the printed text, including whom the note names.
- The three rounds, and moving households to make room or to free special beds.
- That routes are the shortest, and that a household gets the nearest shelter with room.
- That a reason names all that's lacking, and only shelters that are in reach.
- For supplies, each shelter's room, the order of additions, the hurry, and that adding the list to
  the file gives what the report shows.

## How long it takes
A city of 100,000 households, 200 shelters and 90,000 junctions takes 5 to 6 seconds a scenario, in
650 MB. Memory grows with shelters times junctions. The worst case is a crowd of households that all
differ, where 2,000 of them and 200 shelters take about 20 seconds.

`--supplies` plans each scenario several times, and prints nothing until the end. Such a crowd of
only 200 takes it about a minute. With up to 25,000 households, it plans as many as four scenarios at
once. These times are on four cores, and a fast machine may halve them:

| Households | Scenarios | Special beds and pet spaces | Time |
|-|-|-|-|
| 3,000 | 20 | spread over 60 shelters | 1 s |
| 3,000 | 20 | in one medical shelter and one pet shelter, as in test/county.sh | 8 to 16 s, or about twice that on one core |
| 3,000 | 20 | the same, with `--pack 10` | 28 to 44 s |
| 3,000 | 20 | the same, with limits of 20 | 31 to 36 s |
| 3,000 | 20 | the same, with limits of 5 | 15 to 30 s |
| 900 | 20 | in one shelter of each kind, but too few households to hurry | 15 to 20 s |
| 20,000 | 3 | in five shelters of each kind, among 100 | 20 s |
| 100,000 | 3 | spread over 200 shelters | 2 to 3 minutes, in 700 MB |
| 100,000 | 3 | the same, with limits of 10 | under 2 minutes, in 750 MB |

## How the files are matched
Names match in all four files whatever their case, the kind and number of spaces between their words,
and any invisible characters. i, I, ı and İ count as one letter, ‘ and ’ match ', and the dashes
U+2010 to U+2014 match -. Other accents and marks make a different name, as in `Pena` and `Peña`. A
name prints as it was first spelled. A road, shelter or household that's listed twice is refused.

Headings match whatever their case, spaces, hyphens and underscores. Two that match a column that's
read are refused. So is a further heading in the scenarios file that begins with `closed_road`, such
as `Closed road 2`, since each closed road needs its own row.

A quoted cell may have line breaks, but two stray quote marks would join rows into one. So a row or
header that runs over several lines is refused if its cells hold at least as many commas as there
are between the header's columns.

### Mistakes that give no warning
- **A misspelled place or scenario is a new one.** In the roads file, that can send households the
  long way or make them look cut off. In the scenarios file, each of the two leaves the other's roads
  open, so look for a name in the summary that you didn't expect.
- **Some names that look alike don't match.** One may have a full-width digit, a letter from another
  alphabet, a minus sign for a hyphen or ´ for an apostrophe. `Αθήνα` and `ΑΘΗΝΑ` differ by an accent.
- **Some that were meant to differ do match,** as `aB3` and `Ab3` do, or `Kır` and `Kir`. A route may
  then join roads that don't meet.
- **A heading in other words is ignored.** `Extra beds` sets no limit, and a road under `also_closed`
  stays open.
- **A stray quote mark in the header, or in a row that's short of cells, can hide rows.** With a second
  mark, it can join them and hold too few commas to be told from an address.

[NOTES.md](NOTES.md) has the finer rules, and [AGENTS.md](AGENTS.md) has a map of the code.
