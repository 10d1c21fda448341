# Apartment Volume Boundary Register

Checks the three-dimensional extents of a building's apartments, cellars and common areas. It finds
double claims, unassigned pockets and shared walls and floors, and lists the space that changes
hands between two versions of a plan. All of its arithmetic is in whole centimeters, and nothing is
rounded.

## Running it

    stet build -o tmp/register
    tmp/register check examples/draft.json
    tmp/register boxes examples/draft.json
    tmp/register compare examples/draft.json examples/amended.json

| Command | Prints | Ends with 1 if |
|-|-|-|
| `check PLAN` | volumes, double claims, unassigned pockets, claims outside the building, and shared walls and floors ([example](examples/draft.check.txt)) | any space is disputed, unassigned, or claimed outside the building |
| `boxes PLAN` | the building as exact boxes, and who claims each ([example](examples/draft.boxes.txt)) | |
| `compare BEFORE AFTER` | transfers, what each unit gains and loses, and the affected neighbors ([example](examples/compare.txt)) | space changes hands, the building's extent changes, or a unit changes kind |

A command ends with 2 if a plan or the command line is wrong, with 3 if its output couldn't be
written, and otherwise with 0.

In a table of areas, Floor and Ceiling are those of the unit in the first column.

## Plans

A plan is a JSON file. The building and each unit are made of parts, and a part is an outline with
the heights of its floor and its ceiling. This one has a flat on split levels, above a cellar:

```json
{
  "building": [
    { "floor": -250, "ceiling": 300, "outline": [[0,0], [800,0], [800,600], [0,600]] }
  ],
  "units": [
    { "name": "Flat 1", "kind": "apartment", "parts": [
      { "floor": 0, "ceiling": 300, "outline": [[0,0], [400,0], [400,600], [0,600]] },
      { "floor": -250, "ceiling": 300, "outline": [[400,0], [800,0], [800,600], [400,600]] }
    ] },
    { "name": "Cellar 1", "kind": "cellar", "parts": [
      { "floor": -250, "ceiling": 0, "outline": [[0,0], [400,0], [400,600], [0,600]] }
    ] }
  ]
}
```

- Numbers are whole centimeters, from -10¹² to 10¹².
- An outline lists its corners as `[x, y]`, in either direction, and closes by itself. Each side is
  parallel to x or to y. To leave out a shaft or a courtyard, use several parts, or let the outline
  go in, around it the other way, and back out along the same line.
- A `kind` is `apartment`, `cellar` or `common`.
- The parts of one unit, or of the building, may overlap or lie apart. Their space counts once.
- Each unit has its own name, and `compare` matches units by their names.

`check` takes about 8 seconds on a tower of 100,000 flats. Units that overlap heavily cost more,
since every different set of claimants is listed.

## What's proved, and what's tested

These are proved for every plan, starting from the boxes that its outlines were filled with:

- The division puts each cubic centimeter that's in the building or is claimed in exactly one box,
  and that box names exactly the units that claim it.
- The singly claimed, disputed and unassigned volumes add up to the building's volume. Each of the
  four is the true count of such cubic centimeters.
- Two units are found to be neighbors only if they share a face with positive area.
- A comparison has a transfer if and only if some cubic centimeter has different claimants in the
  two versions, so a redrawing is never one. The space that it finds to change hands is exactly
  that space, with the right claimants before and after.

These are only tested, against a model that looks at one cubic centimeter at a time:

- filling an outline with boxes, and refusing one that crosses itself
- grouping and merging the boxes that are printed, for `boxes`, for conflicts and for transfers
- each unit's own volumes, gains and losses
- that no neighbor is missed, and the areas of shared walls and floors
- the pockets, the neighbors that a transfer affects, and changes to the building alone

Reading the JSON, changes of kind, the wording of the reports and the exit codes are tested by
examples.
