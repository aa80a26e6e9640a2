# Notes

## Open questions
- **What does the scanner write?** The spec gives no format, so the program defines a plain one, with
  radii in whole micrometers, and an order for the points.
- **What makes a match?** The program takes it to be the same class, and nearly the same size and
  outline, whichever way the two pearls lay in the scanner.
- **Must a pair be as alike as I asked in the scans themselves?** Gaps are measured on the decoded
  coarse levels. Of about 830 sample pairs within 100 µm, the scans of 3 were over that at the default
  tolerance (102 at worst), 34 at a tolerance of 100 (142), and 146 at 400 (242). The alternative is
  to store each scan's outline in the index, which takes a new format and a larger index.
- **What should `pack` say if the disk fails just after the new catalog takes the old one's place?**
  It exits with 1, since the catalog may not survive a power cut, though the old one is gone, against
  rule 6. The alternative is a warning and 0, after which a farm might throw its scans away.

## Rules that must always hold
1. Every radius that I get back is within my tolerance of the scan.
2. A pearl that I get back has the class that its scan had, under my thresholds, however loose the
   tolerance. An old catalog's classes are those of the ring rule that it was packed under.
3. No pearl is suggested in two pairs, or paired with itself.
4. The pearls of a suggested pair have the same class, and are as alike as I asked, going by the
   catalog's coarse levels.
5. A damaged or half-downloaded catalog is refused, and never shown as the wrong pearls.
6. A pack that fails leaves my scans and my old catalog as they were.
7. A scan that's cut short is never packed or classified.
8. A pearl is circled just when README.md's rule for grooves says so.

## Other rules
- The coarse levels are 0 to 2. Outlines, gaps and listed diameters come from their decoded radii, so
  a loose tolerance makes them less exact.
- `pack` and `classify` refuse the whole input if it has no scans, a bad line or a repeated name.
- Two names are the same if they differ only in how an accent is written, or in invisible characters.
  Capitals count. A name is stored as it was spelled, and can be asked for by any such spelling.
- A byte-order mark at the start of a line of scans is dropped, so files of scans can be joined.
- `pack` replaces a catalog or an empty file, and refuses to replace anything else. A catalog is a
  file that begins with `PRLS` and this version's byte, even if the rest is damaged or missing. It
  goes by what's there as it saves. Only another program's write in the instant before is lost.
- Once the new catalog is saved, `pack` exits with 0, and only warns if its summary can't be printed.
  If it's killed, or the disk fails, just as the save ends, the whole new catalog may be in place.
- Pearls keep the order of their scans, and the same scans and options always give the same catalog.
- `list` and `pairs` don't notice damage in the detail. `unpack` and `model` need the whole catalog.
