# Reviews

## 2027-01-08: an independent review

No wrong volume, area, name or exit code was found. I tried:
- 1,500 random pairs of plans, against a separate model that counts cubic centimeters
- odd JSON (other ways to write a number, missing and repeated fields, a byte-order mark, UTF-16,
  deep nesting, a file cut short or given twice), odd names, and coordinates of ±10¹²
- links, pipes, a full disk and a closed output
- towers of up to 100,000 flats, round and slanted walls, rooms drawn by their inner faces, and
  sloping roofs drawn in several ways

### Bugs, both since fixed
Both plans have one attic that fills a building under a hipped roof, in steps of 1 cm. Drawn as flat
layers, such a roof takes a fraction of a second, and the same space should cost about the same.

1. **A roof drawn by its contours takes gigabytes.** For each i below 3,000, a part runs from
   `[i, i]` to `[8000 - i, 6000 - i]`, with floor 0 and ceiling 300 + i. README.md lets parts overlap.
   On this 590 KB file `check` took 52 s and 5 GB, and I stopped `compare` at nearly 7 GB. A roof of
   30 by 20 m already took 900 MB to compare.
2. **A roof drawn in bands takes minutes.** For each i below 2,000, a part is a ring 1 cm wide from
   `[i, i]` to `[6000 - i, 4000 - i]`, with floor 0 and ceiling 300 + i. Nothing overlaps. `check`
   took 60 s to print 21 lines.

### Questions for the owner, all since answered
The owner chose to refuse text-direction characters and to accept `300.0`. The rest stay as they are.
- **Are flats with a wall between them neighbors?** Drawn 10 cm apart, they aren't: the wall is a
  pocket. If plans show inner faces, no shared wall is ever reported. The alternative is a wall
  thickness, below which a gap counts as shared.
- **Are flats that overlap by 1 cm neighbors?** They get a double claim, and no shared wall. The
  alternative is to list them in both places.
- **Should a name with a text-direction override be refused?** It's dropped as invisible, though it
  changes what a reader of the file sees. `Flat ` U+202E `12` shows as "Flat 21", and is read as
  "Flat 12". So two flats can look swapped in the file while `compare` says that no space changes
  hands. To refuse all direction marks would also refuse some honest Hebrew and Arabic names.
- **Should names that only look alike be refused?** A Cyrillic "А" for "A", or an added blank
  Braille cell (U+2800), makes another unit, so `compare` shows a transfer from "A" to "А". Turkish
  "IŞIK" and "Işık" count as two names in one plan.
- **Should `300.0` be accepted?** It's refused with a clear message, but some exporters write it.
- **Do these plans have to be fast?** A diagonal wall that runs up through a sloping roof, both in
  steps of 1 cm over 10 m, took 27 s and 1.7 GB, and printed 376,000 lines. Fewer boxes would do,
  but only if the reports cut space in another way. An outline with 25,000 teeth of different
  lengths took 30 s, and takes twice that since the fix.

## 2027-01-08: a second review, after `--walls` and `--renamed`

No wrong volume, area, name or exit code was found, but two kinds of plan cost far too much. I tried:
- 4,000 random pairs of plans through all three commands, against a separate model that counts cubic
  centimeters, with and without `--walls`, with chains and swaps of names, and at ±10¹²
- odd numbers, fields, names, and values of CM and OLD=NEW
- a file cut short, doubled or linked, the program piped into itself, and a full or closed output
- 10,000 flats in a row, a slab and an estate, turned and round blocks, ramps, roofs and a dome

### Bugs, both since fixed
1. **A small annex makes a roof elsewhere take a minute, or 11 GB.** The plan has two units, and the
   building has the parts of both. Each part is a rectangle with floor 0.
   - The attic: for each i below 3,000, from `[i, i]` to `[8000 - i, 6000 - i]`, ceiling 300 + i.
   - The annex, 13 m away: for each i below 70, from `[10i - 2000, 0]` to `[10i - 1990, 1000 - 10i]`,
     ceiling 200 + 10i. That's a diagonal wall under a slope, in the steps that README.md advises.

   This should take under a second, since each unit alone does, and so do both if the annex has 60
   steps (0.3 s and 13 MB). With 70, `check` took 58 s and 5.2 GB to print 22 lines, and `compare` of
   the plan with itself took 27 s and 11 GB. A roof of 30 by 20 m took 940 MB to compare, up from 8.
   It also happens to a roof of 60 by 40 m that's in layers for the building and in bands for the
   attic: `check` went from 0.07 s to over 15 s and 2 GB, where I stopped it.
2. **`--walls` takes minutes on 9,800 flats on sloping ground.** For each i and j below 70, let
   x = 1000i + j, y = 1000j + i and z = 3i + 5j. The building has a part from `[x, y]` to
   `[x + 800, y + 800]`, at heights z to z + 600. In it are two flats from `[x + 20, y + 20]` to
   `[x + 780, y + 780]`, at heights z + 20 to z + 290, and z + 310 to z + 580. Nothing overlaps.

   The ticket for `--walls` asks for "seconds at most on 10,000 flats drawn to their inner faces",
   and with z = 0 reports of the same length take 1 to 2 s. But `check --walls 30` took 64 to 76 s,
   and `boxes --walls 30` took 125 to 162 s. Even `boxes` without the option took 42 s.

### Questions for the owner, all since answered
These stay as they are, and README.md gives each limit.
- **Should a diagonal wall count by its real thickness?** Two flats have a wall of 25 cm between
  them at 45°, which is 35 cm along an axis. `check --walls 30` passes it as wall and ends with 0, but
  doesn't find that they face each other, and `compare --walls 30` leaves out the flat beyond it. At
  that angle, a mistaken gap of up to 42 cm (60 along an axis) passes too, with no row to show it.
- **Should a flat be able to take the number of one that's abolished?** This was NOTES.md's open
  question, and it reaches further than one flat. If Flat 1 takes in Flat 2, and all the later flats
  move down by one, none of them can be followed: "Flat 3=Flat 2" is refused, and without it so is
  "Flat 4=Flat 3", and so on. Each is then a transfer, as it was before there was a `--renamed`.
- **Should tables keep their order after a Hebrew or Arabic name?** The report's text is right, but
  laid out by Unicode's rules for text direction (I used FriBidi), a row that begins with "דירה 1" is
  mirrored under its English header. The flat's gain stands under Lost, and Before and After swap.
- **Should the facing table give the thickest crossing too?** Two flats are 10 cm apart along 4 m. If
  one is drawn 20 cm short along all but 10 cm of that, `check --walls 30` ends with 0 and prints the
  same row for the pair. So Thinnest doesn't show a slip that widens part of a wall.

## 2027-01-08: a third review, of what the second didn't try

No wrong volume, area, name or exit code was found, but one more kind of plan costs far too much.
I tried:
- 172 larger random pairs of plans, with up to 150 units, 300 parts in a unit and a CM of 200. Each
  kept its findings when turned upside down, moved and compared backwards, and its exact reports
  when redrawn from the output of `boxes`.
- 282,000 characters in names, Windows files, escaped field names, and other ways to write a kind
- signals, a limit on file size, and a slow reader on a pipe that doesn't block
- a new survey that moves the faces of 10,000 flats, corridors that every flat claims, walls drawn as
  one common unit, vaults, lofts, car parks and terraces, many also with x and y swapped

### Bug, since fixed
1. **A terrace whose houses are set back by 5 cm takes minutes and gigabytes.** For each i below 100,
   a house is one unit, 6 by 10 m, with a gable roof in flat layers. For each k below 500, it has a
   part from `[600i, 5i + k]` to `[600i + 600, 5i + 1000 - k]`, with ceiling 600 + k and floor
   599 + k, or 0 if k is 0. The building has the parts of all the houses. No houses overlap.

   This should take about a second. README.md allows slopes in steps of 1 cm, and with x and y
   swapped, or with no setback, `check` takes under 1 s and 120 MB. But it took 41 s and 2.7 GB to
   print 318 lines, and `compare --walls 30` took 60 s and 3.2 GB to report one `--renamed` house.
   With 200 houses, `check` took 161 s and 8 GB, against 2 s when swapped. This isn't the diagonal
   wall that the owner let stand: every house is square to the axes, and `boxes` prints just one box
   for each part, either way round.

   A car park with a fall of 2% shows it less badly. Its 100 by 24 spaces are 240 by 490 cm, and 10 cm
   apart. They and the building are drawn in bands, with ceiling 250 and a floor that drops from 0 by
   1 cm for each 50 along x. `check --walls 30` took 16 s and 860 MB, and 0.1 s with a level floor.

### Questions for the owner, all since answered
The owner chose to list new and abolished units and to refuse a second `--walls`. The rest stay.
- **Should `compare` give the kind of a unit that's new or gone?** A common "Laundry" is replaced by
  "Flat 2". The transfer is listed, but the report is the same whether "Flat 2" is common or an
  apartment, so it doesn't show that common space became private. Under one name, it would.
- **Should a diagonal wall and a slope that never meet make a short report?** A unit fills its
  building. For each y below 1,000 it has a part from `[y, y]` to `[2000, y + 1]`, at heights 0 to
  300, and for each z below 300 one from `[2000, 0]` to `[2300 - z, 1000]`, at z to z + 1. The wall
  and the slope are 10 m apart, yet `boxes`, or a transfer of the unit, prints 300,000 lines. With x
  and y swapped it's 1,300. README.md warns only of a wall that runs up into a slope.
- **Should a second `--walls` be refused?** The last one wins. With a gap of 1 m in the plan,
  `check --walls 30 PLAN --walls 200` ends with 0, and only the report's labels show which was used.
- **Should a name keep the invisible characters that change how it's written?** Persian loses its
  U+200C, so the report joins letters that the plan keeps apart. Japanese loses its variation
  selectors, so a change from 葛 U+E0100 to 葛 U+E0101 gives "No space changes hands.", and
  `--renamed` refuses the two as the same name.
