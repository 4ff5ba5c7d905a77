# Notes

## Rules that always hold
Comments in src/ cite these by number.

1. A household stays together, pets included, in one shelter, and each person has a bed that meets
   their needs.
2. No shelter is overfilled. A bed holds one person, even if it's both accessible and powered.
3. A household is only sent along open roads, from its home to its shelter.
4. Special beds don't go to people who could sleep elsewhere while someone who needs one is turned
   away. That is, lending a bed is never why someone who needs it has no place.
5. Nobody is turned away from a shelter that they can reach and that has room for them.
6. Every unplaced household gets a reason, and the reason is true of the final plan.
7. No two placed households that are alike, in all five counts, could shorten the sum of their trips
   by swapping shelters.
8. A swap changes neither who has a place nor what any shelter has left.
9. The note names exactly the households that it counts, and each of them was turned away.
10. Adding the supplies list to the shelters file, and running without `--supplies`, gives exactly
    the outcomes that the report shows with supplies. Those plans keep rules 1 to 9. A list that
    takes a count past 4,294,967,295 is still printed, though a file can't hold it.
11. With the list added, nobody is turned away in any scenario, unless every shelter that they can
    reach would need more beds than its limit allows.
12. No shelter gets more beds than its limit.
13. With `--pack`, each shelter's standard beds to add are whole packs, unless it's at its limit.
14. `--pack` never gives a shelter less of anything than it gets without the option, and `--pack 1`
    gives the same list.
15. A row that's typed in full on its own line is read, or the file is refused. It's never lost
    inside another row, with one limit: a row or header that runs over several lines is still read
    if its cells hold fewer commas than there are between the header's columns.
16. Names that match are one name in all four files.

## Other rules that a user would notice

### Lending special beds
- Accessible beds are lent first, then powered ones, then those that are both.
- A special bed may be lent while someone who needs it is unplaced for another reason, such as a
  pet that no shelter takes.
- A limited search is enough for rule 4, since the note names those whose search gave up. Room that
  takes one move is always found for a household with needs. If room that takes more is missed, a
  household that ranks lower may get those beds, or borrow them.
- Rarely, a move in round 2 leaves someone without needs in a bed that would let in a household
  whose members all have needs. The loan is then called in, and a household may lose its place,
  whatever its rank, even one that it got in round 1. Their homes can decide which of two like
  households keeps its place.
- In one plan, households with no needs never change which households with needs are placed, only
  where they go. With `--supplies` they can, since what's added for them can let in a household with
  needs that takes the place of others.
- If round 3's moves would be unfair to a household with needs that was turned away, the round is
  done again with no household with needs moving, even to a nearer shelter. The note counts those
  who might have fitted otherwise.

### Trips
- Housing one more household with needs is worth longer trips for others, however long. While one is
  turned away, households that can reach the same shelters are sent farther if that frees special
  beds, but not if it takes a swap. Otherwise the shorter trip wins.
- Like households swap at the end of rounds 2 and 3, so those with needs get the first pick of any
  nearer room that a swap leads to. The swap that saves most between two shelters is made first,
  and if that's a tie, the last in the file moves. Three that would only gain by all moving round
  stay where they are.
- Rarely, a move to a nearer shelter after a swap lets in a household whose search gave up, or leads
  to a loan being called in or to round 3 being done again.
- A shelter at a household's own place can always be reached.

### Reasons and the note
- In a reason, "accessible beds" and "powered beds" include those that are both, and "beds" is all
  kinds. A bed that's only lent isn't named as a lack, since its borrower would swap. Nor is a lack
  given twice: one missing powered bed isn't also one missing bed.
- The note counts each unplaced household whose search left anything untried, even if others have
  since taken the room, so some that it counts couldn't have fitted. It lists those with special
  needs first, and each group in the order of the file.

### The files
- Spaces around a cell are dropped.
- In the scenarios file, a cell with no heading is refused unless it's empty or in the first column,
  since it may be a road that was meant to be closed.
- An empty count is refused, and isn't taken for 0. So is a household with no people, or a scenarios
  file with no rows.
- Counts go up to 4,294,967,295, and a road up to 4,000,000 km. Lengths are rounded to meters.

### Supplies
- A shelter's limit is for the whole list, so beds that were added for one scenario use it up for
  all.
- Nothing is taken off the list, even if later additions make it needless.
- Those who are cut off don't count when the scenarios are put in order.
- In a hurry, each kind is counted down the shelters file, and the shelter that has a fifteenth one
  gets the spare. Spares are added once, before any rounding to packs. A hurry that only starts after
  the rounding adds none, and just starts the passes over.
