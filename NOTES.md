# Notes

## Open questions
- **How does the farm measure a shape class?** The spec gives neither the classes nor their measures.
  The program uses the trade's five: round, semi-round, semi-baroque, baroque and circled. The first
  four go by how much the diameter varies, and not by whether the pearl has an axis of symmetry.
  Circled goes by how much of the surface is sunken, so a heavily pitted pearl counts as circled.
- **What does the scanner write?** The spec gives no format, so the program defines a plain one, with
  radii in whole micrometers, and an order for the points.
- **What makes a match?** The program takes it to be the same class, and nearly the same size and
  outline, whichever way the two pearls lay in the scanner.

## Rules that must always hold
1. Every radius that I get back is within my tolerance of the scan.
2. A pearl that I get back has the class that its scan had, under my thresholds.
3. No pearl is suggested in two pairs, or paired with itself.
4. The pearls of a suggested pair have the same class, and are as alike as I asked.
5. A damaged or half-downloaded catalog is refused, and never shown as the wrong pearls.
6. A pack that fails leaves my scans and my old catalog as they were.

## Other rules
- A point is sunken if its radius is at least the ring depth below the mean of the two points that it
  lies between. The share is of the points that level 4 adds, or level 3 in a scan of that level. A
  coarser scan is never circled.
- The coarse levels are 0 to 2. Outlines, gaps and listed diameters come from their decoded radii, so
  a loose tolerance makes them less exact.
- `pack` and `classify` refuse the whole input if it has no scans, a bad line or a repeated name.
- `pack` replaces a catalog or an empty file, and refuses to replace anything else. A catalog is a
  file that begins with `PRLS` and this version's byte, even if the rest is damaged or missing.
- Once the new catalog is saved, `pack` exits with 0, and only warns if its summary can't be printed.
  If it's killed, or the disk fails, just as the save ends, the whole new catalog may be in place.
- Pearls keep the order of their scans, and the same scans and options always give the same catalog.
- `list` and `pairs` don't notice damage in the detail. `unpack` and `model` need the whole catalog.
