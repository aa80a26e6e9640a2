# pearls

Stores scanned pearl surfaces in a catalog that's small enough for a slow connection, and suggests
matching pairs. Each radius is predicted from its coarser neighbors on a subdivided sphere, and only
the corrections are kept. Rings and dimples stay, and noise below the tolerance is mostly dropped.

## Running it
Build it with `stet build -o pearls`. Then:

    ./pearls sample --count 200 > scans.txt           # made-up scans, to try it on
    ./pearls pack scans.txt -o lot.prl --tolerance 20
    ./pearls lighten lot.prl -o light.prl -t 50       # a smaller copy, with a looser tolerance
    ./pearls list lot.prl                             # name, class, mean diameter in mm
    ./pearls sheet lot.prl --from 10 --under 11       # name, class, size, length, rings, dimples
    ./pearls pairs lot.prl --within 100               # two names, class, diameter in mm, gap in µm
    ./pearls unpack lot.prl P0007 P0012 > two.txt     # as scans; with no names, all of them
    ./pearls classify two.txt                         # with --sheet, the lines of a sheet
    ./pearls model lot.prl P0007 > P0007.obj          # for a 3D viewer

`list`, `sheet` and `pairs` read only the index at the start of the catalog, so they work on a partial
download, as in `head -c 12000 lot.prl | ./pearls pairs -`. `pack` and `lighten` print the index's
size, unless they're given `--quiet`. The exit code is 1 for input that can't be read or used, and 2
for a wrong command line. If output can't be written, it's 1 or 101, or 141 for a closed pipe.

**`pack`** saves to a free name or an empty file. It replaces a catalog, even a damaged one, only if
it's given `--replace`, and never replaces anything else. It goes by what's there as it saves, but what
another program writes in the instant before may be lost. That can't happen to a name that's free when
there's no `--replace`, on a disk that can claim a name in one step.

**Scans** are text, a pearl to a line: a one-word name, and then its radii in whole micrometers, from
1 to 65535. `./pearls points --level 5` prints the direction of each radius, in order. The level is
how many times the solid was subdivided, from 0 (12 points) to 8 (655,362), and is the same for a
whole file. Blank lines are skipped, as are comments, which begin with `#`. Every scan's line has to
end in a line feed, or `pack` and `classify` refuse the whole file, since it may be cut short. A last
line that's blank or a comment needs no ending. A cut exactly between two lines can't be noticed, and
nor can one in a comment or among the blanks that begin a line.

A name can't begin with `#`, and a scan can't be commented out. If a comment has twelve or more words
after its first, and the last twelve are all digits, then it looks like a scan, and `pack` and
`classify` refuse the whole file.

**Classes** follow the farm's thresholds, which are options of `pack` and `classify`. The first row
that fits applies. Variation is the widest diameter less the narrowest, as a share of the narrowest.
It goes by all the diameters of a scan, at any level.

| Class | Rule | Options and defaults |
|-|-|-|
| circled | over a share of the points are in grooves of a depth | `--ring-share 1` (%), `--ring-depth 40` (µm) |
| round | variation is under | `--round 2` (%) |
| semi-round | variation is under | `--semi-round 5` |
| semi-baroque | variation is under | `--semi-baroque 12` |
| baroque | any other | |

**Grooves** are looked for among all the points of a scan of level 3, 4 or 5. A finer scan is judged by
its first 10,242 points, as level 5, and a coarser one is never circled. A step is one edge of the
triangles of the level that's judged, and steps are counted along the shortest way.
1. A point is sunken if its radius is at least `--ring-depth` below the unrounded mean of the radii
   exactly 4 steps away. At level 4 that's 2 steps, and at level 3 it's 1.
2. Sunken points at most 2 steps apart belong to one hollow, as does all that's chained to them so.
3. A hollow is a groove if the directions of some two of its points are at least 70° apart.
4. A pearl is circled if the points in its grooves are over `--ring-share` percent of those judged.

A ring that's broad and shallow, or thin for the scan's level, may be missed, and a pearl that's very
flat, long or noisy may be circled without one. Level 3 is unreliable, so level 5 is best.

**A sheet** begins with the catalog's settings, and then has a line for each pearl, such as
`P0007 circled 9.87 10.42 2 1`. After the name and the class come four facts about its scan, which is
measured as level 5 if it's finer. Below level 3, no point is sunken.
1. Size is the narrowest diameter with neither end sunken, since calipers bridge a hollow. If there's
   no such diameter, it's the narrowest of all.
2. Length is the widest diameter. Both are in millimeters, rounded down.
3. Rings are the grooves, whatever the pearl's class.
4. Dimples are the other hollows that have a point at least `--dimple-depth` below the unrounded mean
   that it was judged against. That's an option of `pack` and `classify`, and is 80 µm by default.

Only a sunken point can make a dimple, so the dimple depth that applies is the larger of
`--dimple-depth` and `--ring-depth`. That's the one that a sheet's first line gives, whenever the
catalog was packed. Marks that touch count as one, a broken ring may count as several rings or
dimples, and heavy noise can pass for dimples.

If the tolerance would change a pearl's class, or its number of rings or dimples, a few of its radii
are stored exactly. If that isn't enough, it's stored with a tighter tolerance.

**Filters** are options of `sheet` and `pairs`, and a pearl has to pass all that are given. None may be
given twice, even with the same value, though any other option may, and then the last counts. Sizes
have at most two decimals, and `--from` has to be below `--under`.

| Option | Passes |
|-|-|
| `--class NAME` | that class |
| `--from MM` | a size of at least that |
| `--under MM` | a size below that |
| `--max-rings N`, `--max-dimples N` | at most that many |

**A lighter copy** is an ordinary catalog, with the original's level, thresholds, pearls and sheet.
Its radii are within its `--tolerance` of the scans, though those are gone. The original may already
be off by its own tolerance, so `lighten` moves a radius by no more than the difference between the
two. A pearl that this wouldn't make smaller is copied as it is, so a small step saves little or
nothing, and it's better to copy the original than a copy. The diameters and gaps that `list` and
`pairs` print come from the copy's own radii, so they and the pairs may differ from the original's.

`lighten` refuses a tolerance that isn't above the catalog's, a catalog that's damaged, incomplete or
from before there were sheets, and a name for the copy that's taken. On a disk that can't claim a name
in one step, such as some shared folders, a file that's created just as the copy is saved may be lost.

A save that's killed may leave a hidden file, such as `.lot.prl.dd66864501e82810.saving~`, which the
next save to that name removes. It may hold a whole catalog, so `lighten` refuses a catalog that's named
like that, and says to rename it first. Clearing a leftover away is the one exception to a copy's never
changing a file. It includes a leftover that `lighten` itself read through a link or standard input.

**An old catalog** keeps the radii, classes and pairs that it was packed with. If it was packed before
circled meant a groove, only packing the scans again gives it this rule. If it was packed before there
were sheets, then `sheet`, and `pairs` with any filter or `--same-rings`, say to pack the scans again.

**Pairs** have the same class, and a gap of at most `--within` micrometers. The gap is the largest
difference in mean diameter, in the spread of the diameters or in taper. The closest are paired first.
Only pearls that pass the filters are paired, and with `--same-rings` they need as many rings as each
other. The diameter that `list` and `pairs` print is a mean, and not the size that filters go by.

On four cores, 10,000 sample pearls of level 5 (512 MB of text) pack into 2.5 MB in under 3 seconds.
Their index is 0.50 MB, and pairing them takes 0.03 s. Pairing slows as sizes crowd together: 100,000
pearls take 1 s if they're all within half a millimeter, and 45 s if they're all of one size. A copy
of the 10,000 takes about 3 s, and is 23% of the size from a tolerance of 5 to 20, or 74% from 20 to
50. The format is described in src/catalog.stet.

## How sure it is
The proofs take it that memory doesn't run out, and that Stet's own libraries keep their claims. What's
proved of a command is about a run that succeeds. That it accepts good input, opens the files that you
named and hands on what it read unchanged is only tested.

**Proved**
- **Records.** A record is one pearl as it's stored. Any list of radii for a whole scan, at any
  tolerance and thresholds, makes a record without a crash or a hang. The record decodes to radii that
  are within the tolerance, and have the scan's class and its numbers of rings and dimples. It also
  holds the class and the four facts that `classify --sheet` works out.
- **Classes and the four facts** follow their rules above. A size is never over its length. A pearl
  whose radii all differ by less than the ring depth isn't circled, and has no rings or dimples. The
  sphere's geometry, which these rules go by, is only tested.
- **The file,** old or new, gives back every record in its place, under its own name and with its own
  class and facts. Its index alone gives the same names, classes, facts and stored coarse levels. A
  file that's cut short is never read as a whole catalog, or a cut index as a whole index.
- **`sheet`** prints its first line and then one for each pearl that passes the filters, in order, and
  nothing else. That each line shows its pearl's own name, class and facts is only tested, and so is
  that the first gives the dimple depth that applied.
- **`pack`** makes its records with the command line's tolerance and thresholds, and saves them with
  those settings. It saves once, and succeeds exactly when that save does. Either it asks Stet to save
  only if the name is free, or the save goes ahead only if it finds no file, an empty one or, with
  `--replace`, one that begins like a catalog. That no scan is left out is only tested.
- **A lighter copy** has its catalog's settings but for the tolerance, and every pearl in its place,
  under its own name and with its own class and facts. Its radii are within the new tolerance of the
  scans, and keep the scans' classes and numbers of rings and dimples, provided that the original's
  did at its own tolerance. So the same goes for a copy of a copy. Once a catalog has been read, a copy
  is refused only if the catalog is from before sheets, the new tolerance isn't looser, or a record
  can't be decoded.
- **`lighten`** saves that copy, with the command line's tolerance. It saves once, and succeeds exactly
  when that save does. It asks Stet to save only if the name is free, but that a file that's already
  there is left alone is only tested. So is its refusal of a leftover.
- **Nothing else changes a file,** apart from those two saves, which may clear leftovers away.
- **`model`** works from the radii in the record of the pearl that was named. It and `unpack` find the
  record that belongs to a name. Which spellings count as one name is only tested.
- **`pairs`** prints no name twice, byte for byte, and prints the closest pair first. The two pearls
  of a pair pass the filters, and have the same class, a gap of at most `--within`, and the same number
  of rings if that was asked for. If two pearls could be a pair, at least one of them gets a partner
  that's as close. The gap is the largest difference between the two pearls' outlines, which are their
  mean diameter, spread of diameters and taper, and not the sheet's size and length. Working out the
  outlines is only tested.
- **Damaged or forged input.** No bytes can crash the code that splits a catalog into records, or crash
  or hang the code that turns a record into radii. No line can crash the parser of a scan, and its
  shortcut for four-digit radii gives the same answers as the plain way.

**Checked as it runs**
- A sphere has the right number of points and diameters, and each point's neighbors come before it.
  Each point that's judged has points to be compared with, and being within 2 steps goes both ways.
  The proofs above rest on this. There are only nine levels, and tests make each.
- `pack` still decodes each record and compares it with the scan, though that's proved never to fail.
  `lighten` does the same with the original's radii.

**Only tested**
- That `pack` leaves out no scan, refuses a repeated name in any spelling, and files each record,
  unchanged, under the name of its own scan. That `unpack` prints each name with its own radii, and
  that `list` and `classify` print each pearl's own class, and `classify --sheet` its own facts.
- Reading the command line, which refuses a repeated filter, and the lines of scans. Printing radii,
  sizes and models.
- That a scan that's cut short is refused. The test cuts a file at every byte.
- That a comment that looks like a scan is refused, and that other comments are skipped.
- The sphere's geometry, such as that the ends of a diameter are opposite, which points are so many
  steps apart, that level 5's diameters come first, and that rounding can't move two points across
  70°. The tests try every point.
- That the rule for grooves tells rings from pits, noise and a 12 by 18 mm oval.
- That the index's coarse bytes give the start of the pearl's radii, before any touch-ups, and the
  outline that's made from those. Also that a forged record can't crash that step.
- That the checksums catch damage. They don't stop a forger, who can work them out again.
- That a catalog of version 1 still gives the same radii, classes and pairs, that `pairs` refuses to
  filter it, and that records are small.
- That `pack` notices a file that another program writes while it runs, that Stet's save to a free name
  replaces nothing, and that a kill or a failing disk leaves the old catalog or the new one.
- That `lighten`'s save leaves a file that's there or appears while it runs, that a kill or a failing
  disk leaves a whole copy or none, and how small copies are.

All the tests use made-up pearls, and none uses a real scanner's data.
