# pearls

This program lets buyers inspect a whole harvest of pearls over a slow connection. It packs the scanned
surface of each pearl into one small file, called a catalog. From that, a buyer can read each pearl's
shape and size, find matching pairs, and look at any pearl in 3D.

## A first run
Build the program with `stet build -o pearls`. These commands then make up six scans, pack them into a
catalog, and read it as a buyer would.

    $ ./pearls sample --count 6 > scans.txt
    $ ./pearls pack scans.txt -o lot.prl --tolerance 20
    6 pearls in 477 bytes, of which the index is the first 290
    $ ./pearls sheet lot.prl
    # level 5, packed with --tolerance 20 --round 2.00 --semi-round 5.00 --semi-baroque 12.00 --ring-depth 40 --ring-share 1.00 --dimple-depth 80
    P0001 round 10.84 10.95 0 2
    P0002 round 10.88 11.01 0 0
    P0003 round 12.81 12.95 0 1
    P0004 round 12.93 13.07 0 0
    P0005 semi-round 11.02 11.17 0 3
    P0006 semi-baroque 9.01 9.87 0 2
    $ ./pearls pairs lot.prl
    P0001 P0002 round 10.91 96

A scan gives a pearl's radius in many directions, and these six take 307 KB. The catalog is so much
smaller because it predicts each radius from its neighbors, and stores only the corrections. The
tolerance says how far off a radius may come back, which here is 20 micrometers (µm).

The sheet is what a buyer orders from. Each line gives a pearl's name, its shape class, its size and
length in millimeters, and its numbers of rings and dimples. The last command suggests one pair. It
gives their class, their mean diameter in millimeters, and the gap between their measurements in µm.

It's proved that a packed pearl comes back within the tolerance, in the same class and with as many
rings and dimples, and that no pearl is suggested in two pairs. Reading the files of scans and printing
the numbers are mostly only tested, and on made-up pearls. [How sure it is](#how-sure-it-is) has the
full list.

## The commands
Give any command `--help` to see its options. Where it reads a file, `-` means standard input.

| Command | What it does |
|-|-|
| `./pearls pack scans.txt -o lot.prl` | It stores scans in a catalog. |
| `./pearls sheet lot.prl --from 10 --under 11` | It prints the sheet, here for sizes from 10 mm to under 11. |
| `./pearls list lot.prl` | It prints each pearl's name, class and mean diameter in millimeters. |
| `./pearls pairs lot.prl --within 200` | It suggests pairs, here with a gap of up to 200 µm. |
| `./pearls model lot.prl P0001 > P0001.obj` | It prints one pearl as a model for a 3D viewer. |
| `./pearls unpack lot.prl P0001 P0002` | It prints those pearls as scans, or all if none is named. |
| `./pearls lighten lot.prl -o light.prl -t 50` | It saves a smaller copy, with a looser tolerance. |
| `./pearls classify scans.txt` | It prints each scan's class, or with `--sheet`, its line of a sheet. |
| `./pearls points --level 5` | It prints the direction of each radius in a scan. |
| `./pearls sample --count 200` | It prints made-up scans. |

A catalog begins with an index, and the detail follows. `list`, `sheet` and `pairs` read only the index,
so they work on a partial download, as in `head -c 290 lot.prl | ./pearls pairs -`. `pack` and `lighten`
print the index's size, unless they're given `--quiet`.

## Limits
- **Unpack a catalog once before you throw its scans away,** with `./pearls unpack lot.prl > /dev/null`.
  One bad bit in the detail loses every model, since `unpack`, `model` and `lighten` then refuse the
  whole catalog. The sheet still looks fine, and so do the list and the pairs.
- **Only the numbers of rings and dimples are kept.** At a loose tolerance a dimple may come back in
  another place, as may a ring. Now and then a dimple does at the default tolerance too.
- **Unpacking and packing again adds the two tolerances,** though the new catalog states only the
  second. It may change the sheet too, since an unpacked pearl's size and length may differ from its
  scan's. To make a catalog smaller, use `lighten`.
- **A loose catalog's pairs may be further apart than was asked,** since gaps are measured on the stored
  pearls and not on their scans. At any tolerance, an oval may be paired with a button.
- **Scans have to be centered and clean.** A pearl that lay off the scanner's center, or had a speck on
  it, may get the wrong size or class.
- **Some marks are missed.** A broad dent may not count as a dimple, and a small ring near a pearl's end
  may not count as a ring.
- **Catalogs can't be joined.** If two are put in one file, `list`, `sheet` and `pairs` show only the
  first, and the other commands refuse the file. Join the files of scans instead, and pack those.

## The fine points

### Scans
Scans are text, with a pearl to a line. A line has a one-word name, and then the radii in whole
micrometers, from 1 to 65535. They're measured at the points of a twenty-sided solid whose triangles
have been subdivided, and `./pearls points --level 5` prints those directions in order. The level is how
many times that was done, from 0 (12 points) to 8 (655,362), and is the same for a whole file.

Blank lines are skipped, as are comments, which begin with `#`. Every scan's line has to end in a line
feed, or `pack` and `classify` refuse the whole file, since it may be cut short. A last line that's
blank or a comment needs no ending. A cut exactly between two lines can't be noticed, and nor can one in
a comment or among the blanks that begin a line.

A name can't begin with `#`, and a scan can't be commented out. If a comment has twelve or more words
after its first, and the last twelve are all digits, then it looks like a scan, and `pack` and
`classify` refuse the whole file.

### Classes
Classes follow the farm's thresholds, which are options of `pack` and `classify`. The first row that
fits applies. Variation is the widest diameter less the narrowest, as a share of the narrowest. It
goes by all the diameters of a scan, at any level.

| Class | Rule | Options and defaults |
|-|-|-|
| circled | over a share of the points are in grooves of a depth | `--ring-share 1` (%), `--ring-depth 40` (µm) |
| round | variation is under | `--round 2` (%) |
| semi-round | variation is under | `--semi-round 5` |
| semi-baroque | variation is under | `--semi-baroque 12` |
| baroque | any other | |

### Grooves
Grooves are looked for among all the points of a scan of level 3, 4 or 5. A finer scan is judged by
its first 10,242 points, as level 5, and a coarser one is never circled. A step is one edge of the
triangles of the level that's judged, and steps are counted along the shortest way.
1. A point is sunken if its radius is at least `--ring-depth` below the unrounded mean of the radii
   exactly 4 steps away. At level 4 that's 2 steps, and at level 3 it's 1.
2. Sunken points at most 2 steps apart belong to one hollow, as does all that's chained to them so.
3. A hollow is a groove if the directions of some two of its points are at least 70° apart.
4. A pearl is circled if the points in its grooves are over `--ring-share` percent of those judged.

A ring that's broad and shallow, or thin for the scan's level, may be missed, and a pearl that's very
flat, long or noisy may be circled without one. Level 3 is unreliable, so level 5 is best.

### Sheets
A sheet begins with the catalog's settings, and then has a line for each pearl, such as
`P0007 circled 9.87 10.42 2 1`. After the name and the class come four facts about its scan, which is
measured as level 5 if it's finer. Below level 3, no point is sunken.
1. Size is the narrowest diameter with neither end sunken, since calipers bridge a hollow. If there's
   no such diameter, it's the narrowest of all.
2. Length is the widest diameter. Both are in millimeters, rounded down.
3. Rings are the grooves, whatever the pearl's class.
4. Dimples are the other hollows that have a point at least `--dimple-depth` below the unrounded mean
   that it was judged against. That's an option of `pack` and `classify`, and is 80 µm by default.

Only a sunken point can make a dimple, so the dimple depth that applies is the larger of
`--dimple-depth` and `--ring-depth`. That's the one that a sheet's first line gives, whenever the
catalog was packed. Marks that touch count as one, a broken ring may count as several rings or
dimples, and heavy noise can pass for dimples.

If the tolerance would change a pearl's class, or its number of rings or dimples, a few of its radii
are stored exactly. If that isn't enough, it's stored with a tighter tolerance.

### Pairs
The pearls of a pair have the same class, and a gap of at most `--within` micrometers. The gap is the
largest difference in mean diameter, in the spread of the diameters or in taper. The closest are
paired first. Only pearls that pass the filters are paired, and with `--same-rings` they need as many
rings as each other. The diameter that `list` and `pairs` print is a mean, and not the size that
filters go by.

### Filters
Filters are options of `sheet` and `pairs`, and a pearl has to pass all that are given. None may be
given twice, even with the same value, though any other option may, and then the last counts. Sizes
have at most two decimals, and `--from` has to be below `--under`.

| Option | Passes |
|-|-|
| `--class NAME` | that class |
| `--from MM` | a size of at least that |
| `--under MM` | a size below that |
| `--max-rings N`, `--max-dimples N` | at most that many |

### Lighter copies
A lighter copy is an ordinary catalog, with the original's level, thresholds, pearls and sheet.
Its radii are within its `--tolerance` of the scans, though those are gone. The original may already
be off by its own tolerance, so `lighten` moves a radius by no more than the difference between the
two. A pearl that this wouldn't make smaller is copied as it is, so a small step saves little or
nothing, and it's better to copy the original than a copy. The diameters and gaps that `list` and
`pairs` print come from the copy's own radii, so they and the pairs may differ from the original's.

`lighten` refuses a tolerance that isn't above the catalog's, a catalog that's damaged, incomplete or
from before there were sheets, and a name for the copy that's taken. On a disk that can't claim a name
in one step, such as some shared folders, a file that's created just as the copy is saved may be lost.

### Saving
`pack` saves to a free name or an empty file. It replaces a catalog, even a damaged one, only if
it's given `--replace`, and never replaces anything else. It goes by what's there as it saves, but what
another program writes in the instant before may be lost. That can't happen to a name that's free when
there's no `--replace`, on a disk that can claim a name in one step.

A save that's killed may leave a hidden file, such as `.lot.prl.dd66864501e82810.saving~`, which the
next save to that name removes. It may hold a whole catalog, so `lighten` refuses a catalog that's named
like that, and says to rename it first. Clearing a leftover away is the one exception to a copy's never
changing a file. It includes a leftover that `lighten` itself read through a link or standard input.

### Old catalogs
An old catalog keeps the radii, classes and pairs that it was packed with. If it was packed before
circled meant a groove, only packing the scans again gives it this rule. If it was packed before there
were sheets, then `sheet`, and `pairs` with any filter or `--same-rings`, say to pack the scans again.

### Exit codes
The exit code is 1 for input that can't be read or used, and 2 for a wrong command line. If output
can't be written, it's 1 or 101, or 141 for a closed pipe.

### Speed and size
On four cores, 10,000 sample pearls of level 5 (512 MB of text) pack into 2.5 MB in under 3 seconds.
Their index is 0.50 MB, and pairing them takes 0.03 s. Pairing slows as sizes crowd together: 100,000
pearls take 1 s if they're all within half a millimeter, and 45 s if they're all of one size. A copy
of the 10,000 takes about 3 s, and is 23% of the size from a tolerance of 5 to 20, or 74% from 20 to
50.

## How sure it is
The proofs take it that memory doesn't run out, and that Stet's own libraries keep their claims. What's
proved of a command is about a run that succeeds. That it accepts good input, opens the files that you
named and hands on what it read unchanged is only tested.

### Proved
- **A record** is one pearl as it's stored. Any list of radii for a whole scan, at any
  tolerance and thresholds, makes a record without a crash or a hang. The record decodes to radii that
  are within the tolerance, and have the scan's class and its numbers of rings and dimples. It also
  holds the class and the four facts that `classify --sheet` works out.
- **Classes and the four facts** follow their rules above. A size is never over its length. A pearl
  whose radii all differ by less than the ring depth isn't circled, and has no rings or dimples. The
  sphere's geometry, which these rules go by, is only tested.
- **The file,** old or new, gives back every record in its place, under its own name and with its own
  class and facts. Its index alone gives the same names, classes, facts and stored coarse levels. A
  file that's cut short is never read as a whole catalog, or a cut index as a whole index.
- **`sheet`** prints its first line and then one for each pearl that passes the filters, in order, and
  nothing else. That each line shows its pearl's own name, class and facts is only tested, and so is
  that the first gives the dimple depth that applied.
- **`pack`** makes its records with the command line's tolerance and thresholds, and saves them with
  those settings. It saves once, and succeeds exactly when that save does. Either it asks Stet to save
  only if the name is free, or the save goes ahead only if it finds no file, an empty one or, with
  `--replace`, one that begins like a catalog. That no scan is left out is only tested.
- **A lighter copy** has its catalog's settings but for the tolerance, and every pearl in its place,
  under its own name and with its own class and facts. Its radii are within the new tolerance of the
  scans, and keep the scans' classes and numbers of rings and dimples, provided that the original's
  did at its own tolerance. So the same goes for a copy of a copy. Once a catalog has been read, a copy
  is refused only if the catalog is from before sheets, the new tolerance isn't looser, or a record
  can't be decoded.
- **`lighten`** saves that copy, with the command line's tolerance. It saves once, and succeeds exactly
  when that save does. It asks Stet to save only if the name is free, but that a file that's already
  there is left alone is only tested. So is its refusal of a leftover.
- **Nothing else changes a file,** apart from those two saves, which may clear leftovers away.
- **`model`** works from the radii in the record of the pearl that was named. It and `unpack` find the
  record that belongs to a name. Which spellings count as one name is only tested.
- **`pairs`** prints no name twice, byte for byte, and prints the closest pair first. The two pearls
  of a pair pass the filters, and have the same class, a gap of at most `--within`, and the same number
  of rings if that was asked for. If two pearls could be a pair, at least one of them gets a partner
  that's as close. The gap is the largest difference between the two pearls' outlines, which are their
  mean diameter, spread of diameters and taper, and not the sheet's size and length. Working out the
  outlines is only tested.
- **Damaged or forged bytes** can't crash the code that splits a catalog into records, or crash
  or hang the code that turns a record into radii. No line can crash the parser of a scan, and its
  shortcut for four-digit radii gives the same answers as the plain way.

### Checked as it runs
- A sphere has the right number of points and diameters, and each point's neighbors come before it.
  Each point that's judged has points to be compared with, and being within 2 steps goes both ways.
  The proofs above rest on this. There are only nine levels, and tests make each.
- `pack` still decodes each record and compares it with the scan, though that's proved never to fail.
  `lighten` does the same with the original's radii.

### Only tested
- `pack` leaves out no scan, refuses a repeated name in any spelling, and files each record, unchanged,
  under the name of its own scan. `unpack` prints each name with its own radii. `list` and `classify`
  print each pearl's own class, and `classify --sheet` its own facts.
- The command line and the lines of scans are read correctly, and a repeated filter is refused. Radii,
  sizes and models are printed correctly.
- A scan that's cut short is refused. The test cuts a file at every byte.
- A comment that looks like a scan is refused, and other comments are skipped.
- The sphere's geometry is right. The ends of a diameter are opposite, points are as many steps apart
  as the rules take them to be, level 5's diameters come first, and rounding can't move two points
  across 70°. The tests try every point.
- The rule for grooves tells rings from pits, noise and a 12 by 18 mm oval.
- The index's coarse bytes give the start of the pearl's radii, before any touch-ups, and the outline
  that's made from those. A forged record can't crash that step.
- The checksums catch damage. They don't stop a forger, who can work them out again.
- A catalog of version 1 still gives the same radii, classes and pairs, and `pairs` refuses to filter
  it.
- Records and lighter copies are small.
- `pack` notices a file that another program writes while it runs, and Stet's save to a free name
  replaces nothing. A kill or a failing disk leaves the old catalog or the new one.
- `lighten`'s save leaves a file that's there or appears while it runs. A kill or a failing disk leaves
  a whole copy or none.

All the tests use made-up pearls, and none uses a real scanner's data.

## Working on it
Start at src/main.stet, which runs the commands that src/command_line.stet declares. Each module begins
by saying what it's for, and src/catalog.stet describes the file's format. NOTES.md has the rules that a
change has to keep.

A module's tests are beside it, those of whole commands are in src/end_to_end, and the scripts in test/
try the built program on large harvests. Before you commit, run `stet prove --thorough` and
`stet test --thorough --scripts`.
