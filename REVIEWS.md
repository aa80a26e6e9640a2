# Reviews

## 2027-01-07, after `lighten`
**No bug was found,** but there are some gaps for the owner to decide on, below.

### What was tried
- About 8,000 pearls of levels 0 to 6 (noisy, off center, random, and radii of 1 and 65535), with
  thresholds and tolerances from 0 to their limits. Each was packed, lightened and lightened again.
  Its radii, class and sheet line always agreed with a separate model written from README.md.
- A small catalog, cut at every byte, zeroed from every byte on, and with each bit flipped. `lighten`
  refused them all and wrote nothing, and `sheet` printed the right lines or none.
- Saving onto the input, a link or a device; four copies racing for one name; a file that appears
  during the run; a full disk, a failed sync and a kill.
- Odd names, odd numbers in options, joined files, piping the program into itself, and the 24 given
  cases.
- Level 8, 100,000 pearls, heavy noise and shallow ring depths. The slowest was 9 s, to pair 100,000
  pearls of one size. The ticket's two savings are met, at 23% and 74%.

### For the owner to decide
Each was seen, and follows from what README.md or NOTES.md says, or could fairly be wanted. The ones
that lose data come first.

1. **`pack` replaces a whole harvest without a word.** With 50 pearls in `lot.prl`,
   `pearls unpack lot.prl P0007 | pearls pack - -o lot.prl` leaves one, and exits with 0. Packing
   other scans to that name does the same. Now that scans are thrown away, should `pack` refuse a name
   that's taken, as `lighten` does?
2. **A scan can be taken for a comment, and left out.** Of three scans named `P0001`, `#12` and
   `P0003`, `pack` stores two. And if `a.txt` ends in `# end of tray 1` with no line ending, which is
   allowed, `cat a.txt b.txt | pearls pack - -o lot.prl` loses the first pearl of `b.txt`. Both exit
   with 0, as does a file that's cut between two lines. Only the summary's count shows it, and
   `--quiet` hides that. Should a comment that ends in a whole scan's radii be refused?
3. **`lighten` can delete the catalog that it's copying, if that's a killed save's hidden file.**
   Killing `pack scans.txt -o lot.prl -t 5` just before its rename left a whole catalog in
   `.lot.prl.dd66864501e82810.saving~`. Lightening that file with `-o lot.prl -t 50` exited with 0,
   and left only the light copy. README.md warns that the next save removes such a file, but the
   ticket and rule 13 in NOTES.md have no exception. Should they have one?
4. **Unpacking and packing again gives a catalog that overstates its accuracy.** Pack 50 sample pearls
   at 20, and then run `pearls unpack lot.prl | pearls pack - -o new.prl -t 25`. The first line says
   25, but radii are up to 42 µm from the scans, and 39 of the sheet's 50 lines have changed. `lighten`
   gets this right, but can't pick out some of the pearls. Should README.md warn of it?
5. **A very light copy suggests pairs that are further apart than was asked.** Pack 2,000 sample pearls
   at 5, and lighten them to 500. `pairs --within 100` gives P1548 and P0620 a gap of 74, though their
   scans' gap is 247, and the sheet's lengths are 12.09 and 12.42 mm. The owner has settled how gaps
   are measured, but buyers now get looser catalogs. Should `pairs` warn if the tolerance is above
   `--within`?
6. **Only the last of a repeated filter counts.** `sheet lot.prl --class round --class circled` prints
   just the circled pearls, with no warning, and a buyer who meant either would miss the round ones.
   README.md says that a pearl has to pass all the filters that are given. Should a repeat be refused?
7. **Joined catalogs show only the first.** `cat a.prl b.prl | pearls sheet -` prints the pearls of
   `a.prl` and exits with 0, since it reads only the index. `lighten` refuses such a file.
8. **A broad ring is missed.** A 10 mm ball with a smooth ring that's 3 mm wide and 0.15 mm deep is
   semi-round with no rings, so it passes `--max-rings 0`. At 1.5 mm wide, it's circled.
