# Notes

## Open questions
- **Do walls have a thickness?** SPEC.md says that neighbors share a face, so outlines are taken to
  run along the middle of walls and slabs. If a plan draws the inner faces of rooms instead, the
  walls between them are unassigned space, and the rooms aren't neighbors.
- **What is a claim outside the building?** SPEC.md has no place for it among singly claimed,
  disputed and unassigned space. It's reported as a conflict of its own, and is in none of the three.
- **Are units that overlap neighbors?** Only where one ends and the other begins. The overlap itself
  is a double claim, and not a shared wall.
- **Which neighbors does an amendment affect?** Those that share a face with space that changes
  hands. A unit that only touches some other side of a unit that grows or shrinks isn't listed.
- **Should names that only look alike be refused?** They're different units. REVIEWS.md has examples.

## Rules that must always hold
1. Every cubic centimeter of the building is in exactly one box, and that box names exactly the
   units whose outlines take it in. No double claim or gap is missed, and none is made up.
2. Singly claimed, disputed and unassigned space add up exactly to the building's volume.
3. Units are neighbors only if they share a face with positive area. An edge or a corner isn't enough.
4. Redrawing the same space with different boxes is never reported as a transfer.
5. No space changes hands without being listed, and no neighbor of that space is left out.
6. An outline that can't be read in exactly one way is refused, and never guessed at.
7. No plan with a text-direction character in a name ever gets a report.

## Other rules
- Unassigned space is one pocket where it's joined by faces, and not where it meets only at an edge.
- Space outside the building that several units claim is listed once, as a claim outside the
  building, with all of their names.
- Units share walls and floors as they're drawn, so disputed space and space outside the building
  count too.
- Any change in who claims some space is a transfer, including one from or to nobody, and one that
  begins or settles a dispute. A unit's gains and losses count all that it claims.
- A unit isn't an affected neighbor of a transfer that names it, but may be one of another transfer.
  Its area is the face that it shares with the transferred space in either version.
- A name's first text-direction character is reported before any other complaint about that name.
  But a mistake in the JSON, even half a surrogate pair in a name, is found before any name is read.
- A name loses extra spaces and the other invisible characters that Unicode calls ignorable, and its
  accents are composed. One plan can't have names that differ only in case, by Unicode's default
  rules. Between versions, any other difference in a name, even of case, makes it a new unit, so its
  space is reported as transferred.
- A number with a point or an exponent is refused, even `300.0`.
- An outline is refused if it goes around some area twice, or around two areas in opposite
  directions. A repeated corner, or a spike with no width, is accepted and adds nothing.
- An unknown or repeated field is refused. Only a plan's first mistake is reported.
- The boxes that are printed depend only on the space, and not on how it was drawn.
