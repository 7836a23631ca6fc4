# Notes

## Open questions
- **Which bytes?** SPEC.md asks for a compact encoding and names none. The package uses the bit
  layout of the paper that introduced these clocks (Almeida, Baquero and Fonte, 2008).
- **What is "the cheapest place"?** It's taken to be the one that adds the fewest nodes to the tree,
  then the one nearest the root, and then the one on the right.

## Rules that must always hold
1. A comparison says before, after, equal or concurrent exactly as the true history does.
2. No part of the interval has two owners, and forking and joining lose none of it.
3. Stamps whose ownership overlaps are never joined, and a call that's refused changes nothing.
4. An event raises a count in the part that its stamp owns, and changes none outside it.
5. A stamp is always in its simplest form, and an event leaves the smallest tree that it can.
6. A stamp that's encoded and decoded is the same stamp, and bad bytes never crash the reader.
