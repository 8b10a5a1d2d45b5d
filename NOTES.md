# Notes

## Open questions
SPEC.md is a brief, so these are decisions that the owner should confirm.

- **Is this the controllers' record layout?** No sample file or old source was given. The layout, the
  largest amount (99,999.99) and the old writer's habits were all made up here, in legacy/.
- **Is a package divided in proportion to list prices?** It is here, with VAT included in both. Any
  fixed split that a tax ruling sets for half or full board isn't applied.
- **What does canceling a package in mid-stay mean?** Here it undoes the whole sale: the nights that
  were exported are reversed, and the rest are never exported. What the guest still owes is posted
  again under a new reference.
- **Are three tax categories enough?** There are room, meal and spa, with one rate each for a hotel
  and night. Drinks that are taxed apart from meals have no category of their own.

## Rules that must always hold
1. A package's pieces add up to its price, to the cent.
2. A cancellation reverses exactly the pieces first exported, even if rates have since changed.
3. An ordinary single-item charge keeps the old writer's bytes, sign character included.
4. An amount that's too large for a field loses no cent, of revenue or of VAT.
5. Nothing is exported or reversed twice, and no night is left out, even after a crash or a second run.
6. No file goes out unless the old reader accepts it with the right totals, and every difference from
   the old writer has an explanation.
