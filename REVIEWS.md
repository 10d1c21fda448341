# Reviews

## 2027-01-08: an independent review

No wrong volume, area, name or exit code was found. I tried:
- 1,500 random pairs of plans, against a separate model that counts cubic centimeters
- odd JSON (other ways to write a number, missing and repeated fields, a byte-order mark, UTF-16,
  deep nesting, a file cut short or given twice), odd names, and coordinates of ±10¹²
- links, pipes, a full disk and a closed output
- towers of up to 100,000 flats, round and slanted walls, rooms drawn by their inner faces, and
  sloping roofs drawn in several ways

### Bugs, both since fixed
Both plans have one attic that fills a building under a hipped roof, in steps of 1 cm. Drawn as flat
layers, such a roof takes a fraction of a second, and the same space should cost about the same.

1. **A roof drawn by its contours takes gigabytes.** For each i below 3,000, a part runs from
   `[i, i]` to `[8000 - i, 6000 - i]`, with floor 0 and ceiling 300 + i. README.md lets parts overlap.
   On this 590 KB file `check` took 52 s and 5 GB, and I stopped `compare` at nearly 7 GB. A roof of
   30 by 20 m already took 900 MB to compare.
2. **A roof drawn in bands takes minutes.** For each i below 2,000, a part is a ring 1 cm wide from
   `[i, i]` to `[6000 - i, 4000 - i]`, with floor 0 and ceiling 300 + i. Nothing overlaps. `check`
   took 60 s to print 21 lines.

### Questions for the owner, all since answered
The owner chose to refuse text-direction characters and to accept `300.0`. The rest stay as they are.
- **Are flats with a wall between them neighbors?** Drawn 10 cm apart, they aren't: the wall is a
  pocket. If plans show inner faces, no shared wall is ever reported. The alternative is a wall
  thickness, below which a gap counts as shared.
- **Are flats that overlap by 1 cm neighbors?** They get a double claim, and no shared wall. The
  alternative is to list them in both places.
- **Should a name with a text-direction override be refused?** It's dropped as invisible, though it
  changes what a reader of the file sees. `Flat ` U+202E `12` shows as "Flat 21", and is read as
  "Flat 12". So two flats can look swapped in the file while `compare` says that no space changes
  hands. To refuse all direction marks would also refuse some honest Hebrew and Arabic names.
- **Should names that only look alike be refused?** A Cyrillic "А" for "A", or an added blank
  Braille cell (U+2800), makes another unit, so `compare` shows a transfer from "A" to "А". Turkish
  "IŞIK" and "Işık" count as two names in one plan.
- **Should `300.0` be accepted?** It's refused with a clear message, but some exporters write it.
- **Do these plans have to be fast?** A diagonal wall that runs up through a sloping roof, both in
  steps of 1 cm over 10 m, took 27 s and 1.7 GB, and printed 376,000 lines. Fewer boxes would do,
  but only if the reports cut space in another way. An outline with 25,000 teeth of different
  lengths took 30 s, and takes twice that since the fix.
