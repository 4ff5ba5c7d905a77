# Notes

## Open questions
- **May a special bed be lent while someone who needs one is unplaced for another reason?** Say a
  wheelchair user has a dog and no shelter takes pets. Keeping the accessible bed empty wouldn't
  help them, and would leave one more person outside. So it's lent. Rule 4 is read as "lending a
  bed is never why someone who needs it is turned away".

## Rules that always hold
1. A household stays together, pets included, in one shelter, and each person has a bed that meets
   their needs.
2. No shelter is overfilled. A bed holds one person, even if it's both accessible and powered.
3. A household is only sent along open roads, from its home to its shelter.
4. Special beds don't go to people who could sleep elsewhere while someone who needs one is turned
   away.
5. Nobody is turned away from a shelter that they can reach and that has room for them.
6. Every unplaced household gets a reason, and the reason is true of the final plan.
