# pearls

Stores scanned pearl surfaces in a catalog that's small enough for a slow connection, and suggests
matching pairs. Each radius is predicted from its coarser neighbors on a subdivided sphere, and only
the corrections are kept. Rings and dimples stay, and noise below the tolerance is mostly dropped.

## Running it
Build it with `stet build -o pearls`. Then:

    ./pearls sample --count 200 > scans.txt           # made-up scans, to try it on
    ./pearls pack scans.txt -o lot.prl --tolerance 20
    ./pearls list lot.prl                             # name, class, mean diameter in mm
    ./pearls pairs lot.prl --within 100               # two names, class, diameter in mm, gap in µm
    ./pearls unpack lot.prl P0007 P0012 > two.txt     # as scans; with no names, all of them
    ./pearls classify two.txt
    ./pearls model lot.prl P0007 > P0007.obj          # for a 3D viewer

`list` and `pairs` read only the index at the start of the catalog, so they work on a partial
download, as in `head -c 10000 lot.prl | ./pearls pairs -`. `pack` prints the index's size. The exit
code is 1 for input that can't be read or used, and 2 for a wrong command line.

**Scans** are text, a pearl to a line: a one-word name, and then its radii in whole micrometers, from
1 to 65535. `./pearls points --level 5` prints the direction of each radius, in order. The level is
how many times the solid was subdivided, from 0 (12 points) to 8 (655,362), and is the same for a
whole file. Blank lines and those that begin with `#` are skipped.

**Classes** follow the farm's thresholds, which are options of `pack` and `classify`. The first row
that fits applies. Variation is the widest diameter less the narrowest, as a share of the narrowest.

| Class | Rule | Options and defaults |
|-|-|-|
| circled | over a share of the surface is sunken by a depth | `--ring-share 1` (%), `--ring-depth 40` (µm) |
| round | variation is under | `--round 2` (%) |
| semi-round | variation is under | `--semi-round 5` |
| semi-baroque | variation is under | `--semi-baroque 12` |
| baroque | any other | |

If the tolerance would change a pearl's class, a few of its radii are stored exactly. If that isn't
enough, it's stored with a tighter tolerance.

**Pairs** have the same class, and a gap of at most `--within` micrometers. The gap is the largest
difference in mean diameter, in the spread of the diameters or in taper. The closest are paired first.

On four cores, 10,000 sample pearls of level 5 (512 MB of text) pack into 2.4 MB in about a second.
Their index is 0.44 MB, and pairing them takes 0.03 s. The format is described in src/catalog.stet.

## How sure it is
**Proved**
- No pearl is in two suggested pairs, or paired with itself. The two pearls of a pair have the same
  class, and their outlines, as read from the catalog, are within the gap that was asked for.
- The radii that the wavelet encoder arrives at are all within the tolerance, for any scan.
- No bytes can crash the code that splits a catalog into its index and records.

**Checked for every pearl as it's packed.** Its record is decoded from its bytes. Unless every radius
is within the tolerance and the class is the scan's, `pack` stops and saves nothing. It's proved that
the function that makes a record can't skip this check.

**Only tested**
- That this check always passes, that it's given the command line's tolerance and thresholds, and
  that records come out of the catalog file as they went in.
- The sphere's geometry, the measures behind classes and outlines, and reading and printing text.
- That no closer pair is passed over.
- That a damaged or incomplete catalog is refused, and that a forged record can't crash the decoder.
- That a failed or interrupted `pack` leaves the old catalog or the new one.

All the tests use made-up pearls, and none uses a real scanner's data.
