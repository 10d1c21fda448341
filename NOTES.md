# Notes

## Open questions
None.

## Rules that must always hold
1. Every cubic centimeter of the building is in exactly one box, and that box names exactly the
   units whose outlines take it in. No double claim or gap is missed, and none is made up.
2. Singly claimed, disputed and unassigned space add up exactly to the building's volume.
3. Units are neighbors only if they share a face with positive area. An edge or a corner isn't enough.
4. Redrawing the same space with different boxes is never reported as a transfer.
5. No space changes hands without being listed, and no neighbor of that space is left out.
6. An outline that can't be read in exactly one way is refused, and never guessed at.
7. No plan with a text-direction character in a name ever gets a report.
8. Nothing is rounded: a number is read exactly, or refused.
9. Writing a plan's numbers with a point and zeros changes no report.
10. With `--walls CM`, unassigned space that has room for a cube of CM + 1 is never passed as wall,
    and walls and pockets add up exactly to the unassigned volume.
11. No unit that faces another, or a transfer, across a wall is missed or made up.
12. `--walls` never changes who claims any space, who its neighbors are, or any transfer.
13. A unit that's renamed with `--renamed` never gains or loses space merely because of its new name.
14. Every renaming that's applied is listed in the report.
15. Every new or abolished unit is listed with its kind, and no other unit is.
16. Stepped roofs, annexes, hillsides, terraces and sloping floors take a few seconds and a few
    hundred MB at most, either way round, unless the report itself has very many boxes.

## Other rules
- Unassigned space is one pocket where it's joined by faces, and not where it meets only at an edge.
  With `--walls`, wall is in no pocket and joins none, and a pocket is next to just the units that
  share a face with it.
- A claim outside the building is a conflict of its own, and isn't singly claimed, disputed or
  unassigned. If several units claim that space, it's listed once, with all of their names.
- Units that overlap are neighbors only where one ends and the other begins. The overlap itself is a
  double claim, and not a shared wall.
- Units share walls and floors as they're drawn, so disputed space and space outside the building
  count too.
- Any change in who claims some space is a transfer, including one from or to nobody, and one that
  begins or settles a dispute. A unit's gains and losses count all that it claims.
- A transfer affects only the neighbors that share a face with its space. A unit that only touches
  some other side of a unit that grows or shrinks isn't listed.
- A unit isn't an affected neighbor of a transfer that names it, but may be one of another transfer.
  Its area is the face that it shares with the transferred space in either version.
- A name's first text-direction character is reported before any other complaint about that name.
  But a mistake in the JSON, even half a surrogate pair in a name, is found before any name is read.
- A name loses extra spaces and the other invisible characters that Unicode calls ignorable, and its
  accents are composed. One plan can't have names that differ only in case, by Unicode's default
  rules. Between versions, any other difference in a name, even of case, makes it a new unit, so its
  space is reported as transferred and the old unit as abolished, unless `--renamed` gives the name.
- A number may have a point and then only zeros. Any other fraction, or any exponent, is refused.
- An outline is refused if it goes around some area twice, or around two areas in opposite
  directions. A repeated corner, or a spike with no width, is accepted and adds nothing.
- An unknown or repeated field is refused. Only a plan's first mistake is reported.
- The boxes that are printed depend only on the space, and not on how it was drawn. They're
  joined as far as they can be along x, then y, then z.
- CM is written as an integer, so `--walls 30.0` is refused, though a plan may have `30.0`.
- A cube that makes a pocket lies wholly in the building, so an outer wall of CM or less is wall.
- Two units that dispute both sides of a wall face each other from both sides, and both areas count.
- A pair's Thinnest is its shortest crossing in any direction, through a wall or a slab.
- A wall that a transfer faces across is unassigned in the version that's judged, whatever it is in
  the other. The unit beyond it has its space in that same version.
- Renamings never make two units into one. They're refused if a NEW is given twice, or if an earlier
  unit that isn't renamed has that name already, even in another case.
- A renaming may change only a name's case, and two units may swap names. The same renaming can't be
  given twice, and its names are compared after they're tidied.
- Only the first mistake in the renamings is reported. A value that's wrong in itself is found before
  the plans are read.
