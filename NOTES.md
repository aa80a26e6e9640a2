# Notes

## Open questions
- **Should the ring rule let off a smooth pearl that's very flat or very long?** Its sharp curve can
  pass for a groove. Turned 30 ways, with the default thresholds, a smooth 18 by 12 mm button was
  circled 30 times at level 3, 7 at level 4 and never at level 5. A smooth 8 by 24 mm oval was circled
  7 times even at level 5, and a ball with 40 µm of noise 17 times. The program follows the rule.

The owner has settled that the scan format, the five classes and the meaning of a match stand, that
gaps stay measured on the decoded coarse levels, and the exception in rule 6.

## Rules that must always hold
1. Every radius that I get back is within my tolerance of the scan.
2. A pearl that I get back has the class that its scan had, under my thresholds, however loose the
   tolerance. An old catalog's classes are those of the ring rule that it was packed under.
3. No pearl is suggested in two pairs, or paired with itself.
4. The pearls of a suggested pair have the same class, and are as alike as I asked, going by the
   catalog's coarse levels.
5. A damaged or half-downloaded catalog is refused, and never shown as the wrong pearls.
6. A pack that fails leaves my scans and my old catalog as they were. But if the disk fails just after
   the new catalog is in place, `pack` still exits with 1, and the whole new catalog may be there.
7. A scan that's cut short is never packed or classified.
8. A pearl is circled just when README.md's rule for grooves says so.

## Other rules
- The coarse levels are 0 to 2. Outlines, gaps and listed diameters come from their decoded radii, so
  a loose tolerance makes them less exact.
- `pack` and `classify` refuse the whole input if it has no scans, a bad line or a repeated name.
- Two names are the same if they differ only in how an accent is written, or in invisible characters.
  Capitals count. A name is stored as it was spelled, and can be asked for by any such spelling.
- A line with no ending is refused for that, whatever else is wrong with it. A carriage return alone
  is neither an ending nor a blank.
- A byte-order mark at the start of a line of scans is dropped, so files of scans can be joined.
- `pack` replaces a catalog or an empty file, and refuses to replace anything else. A catalog is a
  file that begins with `PRLS` and this version's byte, even if the rest is damaged or missing. It
  goes by what's there as it saves. Only another program's write in the instant before is lost.
- Once the new catalog is saved, `pack` exits with 0, and only warns if its summary can't be printed.
  If it's killed just as the save ends, the whole new catalog may be in place.
- Pearls keep the order of their scans, and the same scans and options always give the same catalog.
- `list` and `pairs` don't notice damage in the detail. `unpack` and `model` need the whole catalog.
