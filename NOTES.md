# Notes

## Rules that must always hold
1. Every radius that I get back is within my tolerance of the scan. For a lighter copy, or a copy of
   one, that's the copy's tolerance and still the scan, not the catalog that it was made from.
2. However loose the tolerance, a pearl that I get back from a catalog or a copy has its scan's class
   under my thresholds, and as many rings and dimples. A catalog from before sheets promises only the
   class, by the ring rule that it was packed under.
3. A pearl is circled just when README.md's rule for grooves says so.
4. A pearl's line on the sheet of a catalog or a copy is what `classify --sheet` prints for its scan,
   under the same thresholds.
5. The sheet shows every pearl that passes my filters, and no line or pair names a pearl that fails a
   filter that I typed.
6. No pearl is suggested in two pairs, or paired with itself.
7. The pearls of a suggested pair have the same class, and are as alike as I asked, going by the
   catalog's coarse levels.
8. A damaged or half-downloaded catalog is refused, and never shown as the wrong pearls. For `list`,
   `sheet` and `pairs`, that goes by the index, which is all that they read.
9. A scan that's cut short is never packed or classified.
10. No pearl is left out. When `pack` succeeds, every line that ends in a whole scan's radii after a
    name is in the catalog. A lighter copy has every pearl of its catalog, under its own name and in
    the same order.
11. A pack that fails leaves my scans and my old catalog as they were. But if the disk fails just after
    the new catalog is in place, `pack` still exits with 1, and the whole new catalog may be there.
12. Unless I say `--replace`, packing never replaces a file that has anything in it. But if the name is
    an empty file or a link to nothing, or the disk can't claim a name in one step, then what another
    program writes there in the instant before the catalog takes its place is lost.
13. Making a copy never changes or replaces a file that was already there. The one exception is that
    its save may clear away a killed save's leftover, even one that it read through a link or standard
    input.

## Other rules
- The coarse levels are 0 to 2. Outlines, gaps and listed diameters come from their decoded radii.
- `pack` and `classify` refuse the whole input if it has no scans, a bad line or a repeated name.
- Two names are the same if they differ only in how an accent is written, or in invisible characters.
  Capitals count. A name is stored as it was spelled, and can be asked for by any such spelling.
- A scan's line with no ending is refused for that, whatever else is wrong with it. A comment that
  looks like a scan is refused for that, with an ending or without. Only spaces and tabs part words,
  and a carriage return alone is neither an ending nor a blank.
- A byte-order mark at the start of a line of scans is dropped, so files of scans can be joined.
- To `pack`, a catalog is a file that begins with `PRLS` and a byte of 1 or 2, even if the rest is
  damaged or missing. Its refusal of any other file doesn't mention `--replace`, which wouldn't help.
- Once the new catalog is saved, `pack` or `lighten` exits with 0, and only warns if its summary can't
  be printed. If it's killed just as the save ends, the whole new catalog may be in place.
- `lighten` refuses an empty file, a folder or a link as COPY too. If the disk fails just after the
  copy is in place, it exits with 1, and the whole copy may be there.
- A leftover's name is a point, any name, a point, 16 hexadecimal digits and `.saving~`. `lighten`
  refuses a CATALOG that's named so whatever COPY is, and before it looks at either.
- Pearls keep the order of their scans, and the same scans and options always give the same catalog.
- When `unpack`, `model` or `lighten` refuses a partial catalog, it names `list`, `sheet` and `pairs`
  as the commands that can read it, even for an old catalog, which has no sheet.
- A size in a filter is digits and a point, and its decimals are counted as they're written, so
  `--from 10.500` is refused.
