# Apartment Volume Boundary Register

This command is for a notary who receives plans that divide a building into apartments, cellars and
common areas. It checks that a plan gives each part of the building to exactly one of those units,
and finds the walls and floors that they share. When a plan is amended, it lists the space that
changes hands and the neighbors who are affected. All of its arithmetic is in whole centimeters, and
nothing is rounded.

Build it from the project's top folder, where the examples below are run too:

    stet build -o tmp/register

## Checking a plan

A plan is a JSON file that gives the building and each unit as outlines, with the heights of their
floors and ceilings. In [examples/small.json](examples/small.json), two flats stand above a cellar,
and Flat 2 has a room on the cellar's level:

```json
{
  "building": [
    { "floor": -250, "ceiling": 300, "outline": [[0,0], [800,0], [800,600], [0,600]] }
  ],
  "units": [
    { "name": "Flat 1", "kind": "apartment", "parts": [
      { "floor": 0, "ceiling": 300, "outline": [[0,0], [420,0], [420,600], [0,600]] }
    ] },
    { "name": "Flat 2", "kind": "apartment", "parts": [
      { "floor": 0, "ceiling": 300, "outline": [[400,0], [800,0], [800,600], [400,600]] },
      { "floor": -250, "ceiling": 0, "outline": [[500,0], [800,0], [800,600], [500,600]] }
    ] },
    { "name": "Cellar", "kind": "cellar", "parts": [
      { "floor": -250, "ceiling": 0, "outline": [[0,0], [450,0], [450,600], [0,600]] }
    ] }
  ]
}
```

The plan has two mistakes, and `check` finds both. The flats overlap by 20 cm, and nobody has the
50 cm between the cellar and Flat 2's lower room.

```console
$ tmp/register check examples/small.json
Volumes (m³)
  Singly claimed  252.900000
  Disputed          3.600000
  Unassigned        7.500000
  Building        264.000000

Units (m³)
  Unit    Kind       Singly claimed  Disputed   Outside
  Flat 1  apartment       72.000000  3.600000  0.000000
  Flat 2  apartment      113.400000  3.600000  0.000000
  Cellar  cellar          67.500000  0.000000  0.000000

Double claims
  "Flat 1" and "Flat 2": 3.600000 m³
    x 400 to 420, y 0 to 600, z 0 to 300

Unassigned pockets
  Pocket 1, next to "Cellar" and "Flat 2": 7.500000 m³
    x 450 to 500, y 0 to 600, z -250 to 0

Claims outside the building
  None

Shared walls and floors (m²)
  Unit    Neighbor    Wall    Floor  Ceiling
  Flat 1  Cellar    0.0000  25.2000   0.0000
  Flat 2  Cellar    0.0000   3.0000   0.0000
  Cellar  Flat 1    0.0000   0.0000  25.2000
  Cellar  Flat 2    0.0000   0.0000   3.0000
```

In a table of areas, Floor and Ceiling are those of the unit in the first column.

## Comparing two versions

[examples/small_amended.json](examples/small_amended.json) mends both mistakes: Flat 1 gives up the
overlap, and the cellar takes in the gap. Give `compare` the earlier version and then the later one:

```console
$ tmp/register compare examples/small.json examples/small_amended.json
Transfers
  Transfer 1, from nobody to "Cellar": 7.500000 m³
    x 450 to 500, y 0 to 600, z -250 to 0
  Transfer 2, from "Flat 1" and "Flat 2" to "Flat 2": 3.600000 m³
    x 400 to 420, y 0 to 600, z 0 to 300

Units that gain or lose space (m³)
  Unit       Before    Gained      Lost      After
  Flat 1  75.600000  0.000000  3.600000  72.000000
  Cellar  67.500000  7.500000  0.000000  75.000000

Affected neighbors (m²)
  Neighbor  Transfer     Wall   Floor  Ceiling
  Flat 2           1  15.0000  3.0000   0.0000
  Cellar           2   0.0000  0.0000   1.2000
```

A transfer is any change in who claims some space, including one from or to nobody, and one that
begins or settles a dispute. Drawing the same space with other outlines is never a transfer. An
affected neighbor shares a face with a transfer's space and has no part in that transfer, though it
may have a part in another.

A report may also have sections for changes to the building alone, new and abolished units, changes
of kind and changes of name, in that order. If a unit is in only one version, its kind is given,
since that decides whose consent is needed. Abolished units come first, and each group is in its own
plan's order:

    New and abolished units
      "Laundry": abolished (common)
      "Flat 2": new (apartment)

## The commands

| Command | It prints | It ends with 1 if |
|-|-|-|
| `check PLAN` | volumes, double claims, unassigned pockets, claims outside the building, and shared walls and floors ([example](examples/draft.check.txt)) | any space is disputed, unassigned, or claimed outside the building |
| `boxes PLAN` | the building as exact boxes, and who claims each ([example](examples/draft.boxes.txt)) | |
| `compare BEFORE AFTER` | transfers, what each unit gains and loses, the affected neighbors, and new and abolished units ([example](examples/compare.txt)) | space changes hands, the building's extent changes, or a unit changes kind or is renamed |

A command ends with 2 if a plan or the command line is wrong, with 3 if its output couldn't be
written, with 141 if a pipe's reader went away, and otherwise with 0.

Each command takes `--walls CM`, for [a plan that leaves room for walls](#walls-and-slabs). A second
`--walls` is refused, even with the same value. `compare` also takes `--renamed OLD=NEW`, for
[a unit that has a new name](#renamed-units).

### Writing a plan

The building and each unit are made of parts, and a part is an outline with a floor and a ceiling.

- Numbers are whole centimeters, from -10¹² to 10¹². One may have a point and then only zeros, as in
  `300.0`. Any other fraction is refused, however small, and so is any exponent.
- An outline lists its corners as `[x, y]`, in either direction, and closes by itself. Each side is
  parallel to x or to y. To leave out a shaft or a courtyard, use several parts, or let the outline
  go in, around it the other way, and back out along the same line.
- A `kind` is `apartment`, `cellar` or `common`.
- The parts of one unit, or of the building, may overlap or lie apart. Their space counts once.
- A gap between two units is unassigned space, and doesn't make them neighbors. So draw outlines
  and heights along the middle of walls and slabs, or else use `--walls`.
- Each unit has its own name, and `compare` matches units by their names. Names that only look
  alike, such as a Latin "A" and a Cyrillic "А", are different units, and there's no warning.
- A name can't have a text-direction character (U+061C, U+200E, U+200F, U+202A to U+202E, or U+2066
  to U+2069), even as an escape, since one can make "Flat 12" look like "Flat 21". Hebrew and Arabic
  names without them are accepted. But some displays mirror a table row that has such a name, so
  that its numbers stand under the wrong headings.
- Names lose the other invisible characters that Unicode calls ignorable, including Persian
  non-joiners and variation selectors. So a report may write a name differently, and names that
  differ only in those are equal.

### Walls and slabs

If flats are drawn to their inner faces, give `--walls CM`, where CM is the thickest wall or slab to
expect, as a whole number from 1 to 200. This example has a forgotten cupboard, which is the one
pocket in its [report](examples/inner_faces.check.txt):

    tmp/register check --walls 30 examples/inner_faces.json

- Unassigned space is in a pocket wherever it lies in a wholly unassigned cube with edges of CM + 1.
  So a pocket takes in the walls around it, as far as such cubes reach. The rest is wall.
- One unit faces another where a line along an axis leaves it, crosses 1 to CM centimeters that are
  all unassigned, and enters the other. That doesn't make them neighbors.
- `check` splits the unassigned volume into walls and pockets, lists only the pockets, and ends with
  the units that face each other. A pair's Thinnest is its shortest crossing, through a wall or a
  slab. Walls alone don't make it end with 1.
- `boxes` labels wall `nobody (wall)`.
- `compare` adds the units that a transfer's space faces, in a version in which that space is
  claimed, unless the transfer names them. An area that both versions give counts once.

**A mistaken gap of CM or less passes as wall,** however long and high it is. So give the smallest
CM that fits the building, and look at the Thinnest column, where a slip of 1 cm stands out.
Thinnest doesn't show a slip that widens part of a wall.

CM is measured along the axes. A 25 cm wall at 45° needs `--walls 36`, or the unit beyond it is
missed.

### Renamed units

To `compare`, a unit with a new name is a new unit, and all of its space is a transfer. To follow it
instead, give `--renamed OLD=NEW` for each unit that's called OLD in the earlier plan and NEW in the
later one. Here two flats move up by one, and a wall moves in the cellar:

    tmp/register compare --renamed "Flat 2=Flat 3" --renamed "Flat 3=Flat 4" \
      examples/amended.json examples/renumbered.json

The [report](examples/renumbered.compare.txt) is written as if the earlier plan had used the new
names, so that wall is its only transfer. It ends with:

    Changes of name
      "Flat 3": formerly "Flat 2"
      "Flat 4": formerly "Flat 3"

- A new name has to be registered, so `compare` ends with 1 even if nothing else differs.
- All renamings apply at once, in any order, and before the plans are compared. So a renamed unit is
  neither new nor abolished, and the later plan may give OLD to a new unit.
- The value is split at its first `=`, so OLD can't have one. Both names are tidied and checked like
  those in a plan, and then matched exactly.
- A renaming that can't be applied ends with 2, and no report. OLD has to be in the earlier plan and
  NEW in the later one, they have to differ, and neither can be given twice. Nor can NEW be the name
  of another earlier unit, even in another case, unless that one is renamed too. So if a flat takes
  in its neighbor and that neighbor's name, leave the option out, and the space is a transfer.
- Since a renaming can't take an abolished unit's name, when numbers close up after a merger, all
  those flats show as transfers.

## Speed and memory

| Plan | What it takes |
|-|-|
| A tower of 100,000 flats | `check` takes 3 to 9 seconds. With `--walls`, each command takes 7 to 10. |
| A tower of 10,000 flats | With `--walls`, each command takes about a second. |
| 9,800 flats on a hillside | Each command takes at most 3 seconds and 200 MB. |
| A terrace of 100 houses, with roofs in steps of 1 cm | Each command takes at most 3 seconds and 200 MB. |

A slope can be drawn in steps of 1 cm, as flat layers, upright bands or overlapping contours. These
plans cost more:

- Units that overlap heavily are slow, since every different set of claimants is listed. So are
  thousands that lie in rings around one another.
- A diagonal wall and a slope in one unit can print very many boxes, even where they never meet: up
  to one for each step of the wall and each step of the slope. So use steps of about 10 cm there.
- With `--walls`, a tower takes about three times as long if each flat is drawn as four rooms, or if
  CM is so small that the walls are pockets.
- A large CM is slow under a hipped slope that has a pocket above it. With 3,000 steps, `check` takes
  1 second at 30, and 11 at 200.

## What's proved, and what's only tested

It's proved that the program finds every double claim, gap, neighbor and transfer, that it makes none
up, and that the volumes add up. Reading the file, deciding whether two spellings are the same name,
measuring areas, and putting the findings into the report are only tested.

### Proved

The rules below are proved of what the program finds in a plan, and of its exit code. They hold for
plans of any size, but don't say that a command finishes, or that it never crashes.

**Numbers**
- A number's text is accepted if and only if it's a whole number in range, with no exponent and only
  zeros after any point. It's then read as exactly that number. Finding that text in the file, and
  passing its value on to the right field, are only tested.

**Outlines**
- An outline is accepted if and only if its sides are parallel to x or y, it encloses something, and
  it goes around all that it encloses once, in the same direction. A plan is never accepted if one
  of its outlines isn't, or if a ceiling isn't above its floor.
- The building and each unit have exactly the space that their parts enclose.
- To tell whether an outline encloses a point, the proofs count its sides to the left of that point.
  That this gives the usual inside is proved for a clockwise rectangle, and tested for other outlines.

**Names**
- A plan is never accepted if a unit's name has a text-direction character. The list of those
  twelve characters is only tested.

**One plan**
- The building and all claimed space are divided into boxes that don't overlap, and each box has
  exactly the units that claim it. So no double claim, or claim outside the building, is missed or
  made up.
- Without `--walls`, the pockets are exactly the unassigned space, and none of it is listed twice.
- The singly claimed, disputed and unassigned volumes add up to the building's. These four, and each
  unit's own volumes, are true counts of cubic centimeters.
- Two units are found to be neighbors if and only if one ends and the other begins at a face with
  positive area.

**Two versions**
- Each cubic centimeter whose claimants change is in exactly one box of one transfer, with the right
  claimants before and after. Nothing else is in any, so a redrawing that keeps the units' names is
  never a transfer.
- Space that joins or leaves the building without changing hands is found once, as a change to the
  building alone.
- A transfer's affected neighbors are exactly the units that have no part in it, and that share a
  face with its space in either version.
- What each unit keeps, gains and loses are true counts, and the changes of kind are exactly those
  between the plans.
- The units that are found to be new or abolished are exactly those whose names the other plan
  doesn't have, each with its own kind. That each is printed is only tested.

**With `--walls`**
- The pockets are exactly the space that lies in a wholly unassigned cube with edges of CM + 1. The
  rest of the unassigned space is marked as wall, and nothing else is. No space is listed twice.
- The volumes of the walls and of the pockets are true counts, and add up to the unassigned volume.
- Two units are found to face each other if and only if a line along an axis goes from one to the
  other through 1 to CM centimeters that are all unassigned. Thinnest is the shortest such crossing.
  A diagonal or sloping gap can be wider than that along the axes and still pass as wall, and then
  the units on its two sides aren't found to face each other.
- The units affected across a wall are exactly those that have no part in the transfer, and that its
  space faces in a version in which that space is claimed.
- All that's said above of claimants, neighbors and transfers holds with the option too.

**With `--renamed`.** These hold once each value has been read as two different names.
- The renamings are accepted if and only if each OLD is in the earlier plan, each NEW is in the
  later one, neither is given twice, and no earlier unit that keeps its name has one of the new
  names, even in another case.
- The plan that's compared is the earlier one with just those names changed, and all that's said
  above of two versions holds of it. Each unit has exactly the space that it had under its old name,
  so none gains or loses any by being renamed.
- If there's a renaming, the report ends with the section "Changes of name". That every renaming is
  printed there, with the right names, is only tested.

**Exit codes.** These hold if the plans and renamings are accepted, and the whole report is written.
- `check` ends with 0 if each cubic centimeter of the building has exactly one claimant and nothing
  outside it has any, and otherwise with 1. With `--walls`, wall needs no claimant.
- `compare` prints just "No space changes hands." and ends with 0 if the building, each unit's space
  and each unit's kind are the same, and no unit is renamed. Otherwise it prints a report, and ends
  with 1.

### Only tested

Generated plans go from JSON through each command, and the printed report is read back and compared
with a model that looks at one cell of a grid at a time. They have up to about 30 units, with jagged
outlines and shafts, on an uneven grid of 8 by 8 by 4 cells that's from 12 cm across to the largest
allowed, and are tried with and without `--walls` and `--renamed`. They cover these jobs, which
aren't proved:

- writing the findings as text: which go in each section, their order, names and numbers
- the areas of shared walls and floors, those that affected neighbors share with a transfer, and
  those that face across a wall
- which unassigned boxes make one pocket, and which units are next to it
- that the printed boxes don't depend on how a plan was drawn
- that writing numbers with a point and zeros changes no report
- that `--walls` reaches `boxes` and `compare`, and changes none of the sections on claims,
  neighbors or transfers
- that the names given to `--renamed` are the ones that are applied
- that a valid file is accepted

Decoding the JSON, reading CM and OLD=NEW, refusing a second `--walls`, tidying names and the
wording of errors are tested by examples. Speed is tested on towers of 10,000 flats with and without
walls, a renumbering of all of them, a diagonal wall with 100,000 corners, slopes with 3,000 steps,
a roof with an annex, a hillside, a staggered terrace, a sloping car park, and generated sites that
mix such structures. Memory is only measured by hand. Arithmetic and indexes that the compiler can't
prove safe are checked as the program runs, so a slip there stops it.

## A guide to the modules

The code is in src/. main.stet is the command line, and the only module that reads files or prints.
Every command takes its plans through these steps:

1. plan_file.stet reads the JSON, with number.stet for numbers and names.stet for names.
   outline.stet turns each part into **boxes** (space.stet), by way of the **strips** that its sides
   enclose (strips.stet). That gives a **plan** (plan.stet), whose boxes may overlap.
2. A **piece** is one of those boxes with a label, which says whether it's the building's or a unit's.
3. division.stet joins each label's pieces into an **extent**, which is the label with its **shape**
   (shape.stet). A shape is a list of weighted **vertices** (vertex.stet), which don't depend on how
   the space was drawn.
4. It then cuts space, where cuts.stet advises, until it has **cells**: boxes that don't overlap,
   each with the labels that cover all of it.
5. For one plan, register.stet makes each cell a **lot**, whose **holding** says who claims it and
   whether it's in the building. For two plans, amendment.stet makes each cell a **parcel**, whose
   **change** is its holding before and after.
6. Lots and parcels are too finely cut to print. So tidy.stet gathers those that are alike into a
   **group**, and redraws it with few boxes, as the **blocks** of blocks.stet. A group of lots is a
   **region**, and a group of parcels is a **difference**, such as a transfer.

The commands then find what they report, and a module whose name ends in `_report` lays it out, in
the words of wording.stet.

- For `check` and `boxes`, inspection.stet divides the unassigned space into wall and the boxes of
  pockets, by where a **probe** fits (probe.stet). That's a cube of 1 cm more than the thickest wall
  (thickness.stet).
- `check` takes its totals from volumes.stet, and has pockets.stet join those boxes into **pockets**.
  neighbors.stet finds shared walls at the **contacts** between lots (faces.stet), and facing.stet
  finds the units at the two ends of each **crossing** of a wall (crossings.stet).
- `boxes` prints the regions and walls of listing.stet.
- `compare` applies the renamings (renaming.stet), and comparison.stet collects the amendment's
  findings and gives the verdict. affected.stet has the rule for who's affected, which
  affected_beside.stet applies at contacts and affected_across.stet at crossings.

Three modules serve the others: cover.stet finds the space between boxes, cluster.stet says whether
a box touches any of many, and measure.stet defines a volume for the proofs.

A module's tests are beside it, and share samples.tests and the slow model in model.tests. The tests
in src/end_to_end/ run whole commands, with a file for each subject. There, grid.tests generates
plans, and printed.tests is the model that their reports are checked against. The scripts in test/
run the built program on the examples and time it on large plans. To check everything, run:

    stet prove --thorough
    stet test --thorough --scripts
