# Reviews
Gaps 1, 3, 6 and 11, and the comments in gap 2, have since been mended. The owner has left the rest.

## 2027-01-07, after `lighten`
**No bug was found,** but there are some gaps for the owner to decide on, below.

### What was tried
- About 8,000 pearls of levels 0 to 6 (noisy, off center, random, and radii of 1 and 65535), with
  thresholds and tolerances from 0 to their limits. Each was packed, lightened and lightened again.
  Its radii, class and sheet line always agreed with a separate model written from README.md.
- A small catalog, cut at every byte, zeroed from every byte on, and with each bit flipped. `lighten`
  refused them all and wrote nothing, and `sheet` printed the right lines or none.
- Saving onto the input, a link or a device; four copies racing for one name; a file that appears
  during the run; a full disk, a failed sync and a kill.
- Odd names, odd numbers in options, joined files, piping the program into itself, and the 24 given
  cases.
- Level 8, 100,000 pearls, heavy noise and shallow ring depths. The slowest was 9 s, to pair 100,000
  pearls of one size. The ticket's two savings are met, at 23% and 74%.

### For the owner to decide
Each was seen, and follows from what README.md or NOTES.md says, or could fairly be wanted. The ones
that lose data come first.

1. **`pack` replaces a whole harvest without a word.** With 50 pearls in `lot.prl`,
   `pearls unpack lot.prl P0007 | pearls pack - -o lot.prl` leaves one, and exits with 0. Packing
   other scans to that name does the same. Now that scans are thrown away, should `pack` refuse a name
   that's taken, as `lighten` does?
2. **A scan can be taken for a comment, and left out.** Of three scans named `P0001`, `#12` and
   `P0003`, `pack` stores two. And if `a.txt` ends in `# end of tray 1` with no line ending, which is
   allowed, `cat a.txt b.txt | pearls pack - -o lot.prl` loses the first pearl of `b.txt`. Both exit
   with 0, as does a file that's cut between two lines. Only the summary's count shows it, and
   `--quiet` hides that. Should a comment that ends in a whole scan's radii be refused?
3. **`lighten` can delete the catalog that it's copying, if that's a killed save's hidden file.**
   Killing `pack scans.txt -o lot.prl -t 5` just before its rename left a whole catalog in
   `.lot.prl.dd66864501e82810.saving~`. Lightening that file with `-o lot.prl -t 50` exited with 0,
   and left only the light copy. README.md warns that the next save removes such a file, but the
   ticket and rule 13 in NOTES.md have no exception. Should they have one?
4. **Unpacking and packing again gives a catalog that overstates its accuracy.** Pack 50 sample pearls
   at 20, and then run `pearls unpack lot.prl | pearls pack - -o new.prl -t 25`. The first line says
   25, but radii are up to 42 µm from the scans, and 39 of the sheet's 50 lines have changed. `lighten`
   gets this right, but can't pick out some of the pearls. Should README.md warn of it?
5. **A very light copy suggests pairs that are further apart than was asked.** Pack 2,000 sample pearls
   at 5, and lighten them to 500. `pairs --within 100` gives P1548 and P0620 a gap of 74, though their
   scans' gap is 247, and the sheet's lengths are 12.09 and 12.42 mm. The owner has settled how gaps
   are measured, but buyers now get looser catalogs. Should `pairs` warn if the tolerance is above
   `--within`?
6. **Only the last of a repeated filter counts.** `sheet lot.prl --class round --class circled` prints
   just the circled pearls, with no warning, and a buyer who meant either would miss the round ones.
   README.md says that a pearl has to pass all the filters that are given. Should a repeat be refused?
7. **Joined catalogs show only the first.** `cat a.prl b.prl | pearls sheet -` prints the pearls of
   `a.prl` and exits with 0, since it reads only the index. `lighten` refuses such a file.
8. **A broad ring is missed.** A 10 mm ball with a smooth ring that's 3 mm wide and 0.15 mm deep is
   semi-round with no rings, so it passes `--max-rings 0`. At 1.5 mm wide, it's circled.

## 2027-01-07, a second look
**No bug was found.** This review looked where the one above didn't, and adds gaps 9 to 16.

### What was tried
- `list` and `pairs` against a separate model, in 108 runs at levels 0 to 5, with many ties, filters
  and `--within` at both limits. The same pearl turned every way, and moved off center.
- `model` at levels 0 to 6. Each is a closed surface that faces outward, with the radii of `unpack`.
- Catalogs packed by three earlier commits, at six levels and three tolerances. `list`, `pairs`,
  `unpack` and `model` print just what those commits did.
- Named pipes, closed, slow and non-blocking streams, four signals during `pack`, and scans that are
  cut, replaced, added to or removed while they're read. `pack` through links, and to odd file names.
- UTF-16, commas, other line endings, names that look like options, and 5 GB of scans in one file.
- The gaps that README.md and NOTES.md name and the first review left.

### For the owner to decide
Each was seen. Balls are 10 mm across, at level 5, with the default options unless others are given.

9. **One bad bit loses a whole harvest, while `list` and `sheet` look fine.** Flip a bit 10 bytes from
   the end of a catalog of 50 pearls. `list`, `sheet` and `pairs` print as before and exit with 0, but
   `unpack`, `model` and `lighten` refuse it all, even the first pearl. Should README.md say to run
   `pearls unpack lot.prl > /dev/null` before throwing scans away? Should the sound pearls be readable?
10. **A real dimple can vanish while a false one keeps the count.** Pack 300 sample pearls at 200.
    P0227's dimple of 94 µm comes back flat, and it gains one of 86 µm where its scan is smooth. Ten
    pearls have a dimple in a new place. At 20, only P0032 has, where a dip just short of 80 µm takes
    over. NOTES.md allows this, but README.md says "Rings and dimples stay", and buyers look at models.
11. **Raising `--ring-depth` hides dimples.** A ball with a pit that's 1 mm wide and 150 µm deep has
    one dimple. With `--ring-depth 160` it has none, and passes `--max-dimples 0`, on a sheet whose
    first line still says `--dimple-depth 80`. Should a dimple depth below the ring depth get a warning?
12. **Other marked pearls pass the filters for clean ones.** A smooth dent that's 3 mm wide and 150 µm
    deep leaves a ball round, with no dimples. A pit of 400 µm inside a ring isn't counted. A whole ring
    of 150 µm, 30° from a pole, is one dimple on a round pearl, so it passes `--max-rings 0`. At 33°
    it's circled. README.md warns only of the pit.
13. **A pearl that lay off center, or had a speck on it, is marked down.** A perfect ball that's 0.5 mm
    off the scanner's center has a size of 9.94, and at 1 mm it's semi-round and 9.79. One radius
    that's 210 µm too long makes it semi-round too. Should README.md say that scans have to be centered
    and clean?
14. **An oval is paired with a button.** An oval of 9.85 by 9.85 by 10.30 mm and a button of 10.15 by
    10.15 by 9.70 mm are suggested, with a gap of 71. That follows the settled meaning of a match, but
    nothing that `pairs` prints tells the two shapes apart.
15. **Nothing shows that a catalog has the old ring rule.** Packed by commit 71b1652, a smooth ball
    with 15 µm of noise is listed as circled, and one with a ring 2 mm wide as semi-round. Packed today,
    they're round and circled. `list` prints the same first line for both catalogs. Should it warn of
    one that's from before sheets?
16. **Asking for many pearls in another spelling is slow.** Of 100,000 pearls named like `Récolte-0001`,
    with the accent as a separate character, `unpack` takes 155 s to find 50,000 that are asked for
    with a plain `é`, and 0.13 s if they're spelled as stored. I don't count it as a bug, since names
    copied from a sheet are exact, and all of a harvest of 10,000 takes 3 s.
