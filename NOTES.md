# Notes

## Open questions
None.

## Rules that must always hold
1. Every cubic centimeter of the building is in exactly one box, and that box names exactly the
   units whose outlines take it in. No double claim or gap is missed, and none is made up.
2. Singly claimed, disputed and unassigned space add up exactly to the building's volume, and walls
   and pockets add up exactly to the unassigned volume.
3. Units are neighbors only if they share a face with positive area. An edge or a corner isn't enough.
4. No unit gains or loses space merely because it's redrawn with different boxes, or renamed with
   `--renamed`. A redrawing is never reported as a transfer.
5. No space changes hands without being listed, and no neighbor of that space is left out.
6. Every renaming that's applied is listed. So is every new or abolished unit, with its kind, and no
   other unit is listed as one.
7. An outline that can't be read in exactly one way is refused, and never guessed at.
8. No plan with a text-direction character in a name ever gets a report.
9. Nothing is rounded: a number is read exactly, with or without a point and zeros, or it's refused.
10. With `--walls CM`, unassigned space that has room for a cube of CM + 1 is never passed as wall,
    and no unit that faces another, or a transfer, across a wall is missed or made up.
11. `--walls` never changes who claims any space, who its neighbors are, or any transfer.
12. Stepped roofs, annexes, hillsides, terraces and sloping floors take a few seconds and a few
    hundred MB at most, either way round, unless the report itself has very many boxes.

## Other rules
Reading a plan
- An unknown or repeated field is refused.
- A repeated corner, or a spike with no width, is accepted and adds nothing to an outline.
- A name loses extra spaces, and its accents are composed. One plan can't have names that differ
  only in case, by Unicode's default rules, but between versions such names are different units.
- Only a plan's first mistake is reported. A mistake in the JSON, even half a surrogate pair in a
  name, is found before any name is read. A name's first text-direction character is reported before
  any other complaint about that name.

Reports
- The boxes that are printed are joined as far as they can be along x, then y, then z.
- Unassigned space is one pocket where it's joined by faces, and not where it meets only at an edge.
  A pocket is next to just the units that share a face with it.
- A claim outside the building isn't singly claimed, disputed or unassigned. If several units claim
  that space, it's listed once, with all of their names.
- Units share walls and floors as they're drawn, so disputed space and space outside the building
  count too. Where units overlap, the overlap itself is a double claim, and not a shared wall.
- A unit's gains and losses count all that it claims, even if that's disputed or outside the building.
- An affected neighbor's area is the face that it shares with the transferred space in either version.

`--walls`
- CM is written as an integer, so `--walls 30.0` is refused, though a plan may have `30.0`.
- Wall joins no two pockets. Open air gives a cube no room, so an outer wall of CM or less is wall.
- Two units that dispute both sides of a wall face each other from both sides, and both areas count.
- A wall that a transfer faces across is unassigned in the version that's judged, whatever it is in
  the other. The unit beyond it has its space in that same version.

`--renamed`
- A renaming may change only a name's case, and two units may swap names.
- Only the first mistake in the renamings is reported. A value that's wrong in itself is found before
  the plans are read.
