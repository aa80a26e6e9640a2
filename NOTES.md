# Notes

## Open questions
- Is the exception in rule 14 acceptable? A disk can't replace a file only if it's still empty, so the
  one way to be rid of it is to refuse an empty file or a link too, unless `--replace` is given.

The owner has settled that the scan format, the five classes and the meaning of a match stand, that
gaps stay measured on the decoded coarse levels, the exception in rule 6, and that the ring rule stays
as it is for very flat or long pearls.

## Rules that must always hold
1. Every radius that I get back is within my tolerance of the scan. For a lighter copy, or a copy of
   one, that's the copy's tolerance and still the scan, not the catalog that it was made from.
2. A pearl that I get back has the class that its scan had, under my thresholds, however loose the
   tolerance. An old catalog's classes are those of the ring rule that it was packed under.
3. No pearl is suggested in two pairs, or paired with itself.
4. The pearls of a suggested pair have the same class, and are as alike as I asked, going by the
   catalog's coarse levels.
5. A damaged or half-downloaded catalog is refused, and never shown as the wrong pearls.
6. A pack that fails leaves my scans and my old catalog as they were. But if the disk fails just after
   the new catalog is in place, `pack` still exits with 1, and the whole new catalog may be there.
7. A scan that's cut short is never packed or classified.
8. A pearl is circled just when README.md's rule for grooves says so.
9. A pearl that I get back has as many rings and dimples as its scan, however loose the tolerance. An
   old catalog, packed before there were sheets, doesn't promise this.
10. A pearl's line on the sheet is what `classify --sheet` prints for its scan, under the same
    thresholds. That goes for a lighter copy too, as do rules 2 and 9.
11. The sheet shows every pearl that passes my filters, and no line or pair names one that doesn't.
12. A lighter copy has every pearl of the catalog, under its own name and in the same order.
13. Making a copy never changes or replaces a file that was already there. The one exception is that
    its save may clear away a killed save's leftover, even one that it read through a link or standard
    input.
14. Unless I say `--replace`, packing never replaces a file that has anything in it. But if the name is
    an empty file or a link to nothing, or the disk can't claim a name in one step, then what another
    program writes there in the instant before the catalog takes its place is lost.
15. When `pack` succeeds, every line that ends in a whole scan's radii after a name is in the catalog.
16. No line of a sheet, and no pair, names a pearl that fails a filter that I typed.

## Other rules
- The coarse levels are 0 to 2. Outlines, gaps and listed diameters come from their decoded radii, so
  a loose tolerance makes them less exact.
- `pack` and `classify` refuse the whole input if it has no scans, a bad line or a repeated name.
- Two names are the same if they differ only in how an accent is written, or in invisible characters.
  Capitals count. A name is stored as it was spelled, and can be asked for by any such spelling.
- A scan's line with no ending is refused for that, whatever else is wrong with it. A comment that
  looks like a scan is refused for that, with an ending or without. Only spaces and tabs part words,
  and a carriage return alone is neither an ending nor a blank.
- A byte-order mark at the start of a line of scans is dropped, so files of scans can be joined.
- To `pack`, a catalog is a file that begins with `PRLS` and a byte of 1 or 2, even if the rest is
  damaged or missing. Its refusal of any other file doesn't mention `--replace`, which wouldn't help.
- Once the new catalog is saved, `pack` or `lighten` exits with 0, and only warns if its summary can't
  be printed. If it's killed just as the save ends, the whole new catalog may be in place.
- `lighten` refuses an empty file, a folder or a link as COPY too. If the disk fails just after the
  copy is in place, it exits with 1, and the whole copy may be there.
- A leftover's name is a point, any name, a point, 16 hexadecimal digits and `.saving~`. `lighten`
  refuses a CATALOG that's named so whatever COPY is, and before it looks at either.
- Pearls keep the order of their scans, and the same scans and options always give the same catalog.
- `list`, `sheet` and `pairs` don't notice damage in the detail. `unpack`, `model` and `lighten` need
  the whole catalog. Their refusal of a partial one names all three of the others, even for an old
  catalog, which has no sheet.
- The size and length on a sheet are the scan's, so those of an unpacked pearl may differ. So may the
  places of its rings and dimples, since only their numbers are kept.
- Above level 5, a pearl's class still goes by all its diameters, though its size and length don't.
- A size in a filter is digits and a point, and its decimals are counted as they're written, so
  `--from 10.500` is refused. `--under 0` passes nothing.
- If an option that isn't a filter is given twice, the last counts.
- If no pearl passes, `sheet` still prints its first line.
- An old catalog is refused for a filter that every pearl would pass, such as `--from 0`, too.
