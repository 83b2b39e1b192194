# Reviews

## 2027-01-09, of commit 2840486
Two bugs were found. Neither loses data: every file came back byte for byte.

### What was tried
- 300 random scanners, with any lean, either way of sweeping, 3 to 6 places and up to 19% missed.
  Each was found. Also repeated points and scans, profilers, hundreds of stations, and many columns.
- 600 files of odd fields, long lines and wrong `--skip`s. Each was unpacked whole and with `--first`
  at its edges, and was refused once a bit was flipped, its end was cut off or a byte was added.
- Odd values of N, archives from the first release and the last, and an archive inside an archive.
- Links, named pipes, closed and full outputs, two runs with one output, a kill, and an input that's
  replaced or overwritten while it's read.
- 41 million points: 16 s to pack, 6.5 s to unpack, and 0.02 s for `--first 1000` from a pipe.

### Bugs
**1. A regular scan in fixed-width columns can have half its points kept as text.** This one has 250
beams in a sweep. The first of each is missed, as where the tripod blocks it, and is written as zeros.

    python3 test/tunnel.py --step 0.1 --elevation 0 25 --strays 0 --filler '0 0 0' |
      awk 'NR % 250 == 1 { $0 = "0 0 0" } { printf "%10.3f %10.3f %10.3f\n", $1, $2, $3 }' |
      ./sweep pack | ./sweep info

- Right: no other lines, and about 500,000 bytes. All 900,000 lines are points, and 98% of them need
  the same few places, so NOTES.md gives no ground for keeping them as text. README.md allows a
  missed beam to be written as one fixed point.
- Seen: `384,751 points on beams, 17,483 stored plainly, 497,766 other lines`, in 1,917,508 bytes.
- With the second beam missed instead (`NR % 250 == 2`), it's 0 other lines and 499,642 bytes. It
  takes a coincidence: similar scans with 251 and 500 beams in a sweep were fine.

**2. `info` miscounts lines of over 4,096 bytes, and can report points that aren't there.**

    python3 -c 'print("# " + "crown " * 1000); print("1 2 3")' | ./sweep pack | ./sweep info
    python3 -c 'print("1.000 2.000 3.000" + " 17" * 3000)' | ./sweep pack | ./sweep info

- Right: 1 point and 1 other line for the first, and 1 point and 12 further numbers for the second.
  NOTES.md says that a line ends with a line feed, however long it is, and that twelve of its numbers
  are stored as numbers. `--first` counts these lines correctly.
- Seen: `2 other lines` for the first, and `3 stored plainly` and `36 further numbers` for the second.

### For the owner to decide
1. **A pipe can cost you an archive.** `cat a.swp | sweep unpack --first 1 -o a.swp` exits with 0,
   and leaves one line of text in place of the archive. NOTES.md names this gap only for `pack`,
   where nothing is lost. Should `--first` and `info` replace an existing file, even an archive?
2. **`--first` is no check that an archive will unpack.** With a bit flipped in the third frame and
   the CRCs made to fit, `--first 5` exits with 0, while `unpack` and `info` exit with 1, as NOTES.md
   says. The other way around, a half-copied archive prints its good first lines and exits with 1,
   which is NOTES.md's open question.
3. **A plain point that's written differently makes the next good line dearer.** Does "doesn't
   disturb later predictions" cover that? `tunnel.py --step 0.4 --missed 0.1` packs to 194,090 bytes
   with `--filler '0.000 0.000 0.000'`, and to 261,123 with `--filler '0 0 0'`. If each good line also
   ends with the same name of 34 letters, it's 750,806, against 286,640 if the fillers have it too.
4. **`info` prints a scanner that never existed as firmly as a real one.** For
   `tunnel.py --step 0.018 --azimuth 88 91 --missed 0.1`, it lists two. The first is nearly 5 m from
   the real one, and is tilted 51° and not 0.4°. NOTES.md allows that for points this close together,
   but the output has no warning, and README.md has none beside its example.
5. **A scanner whose head keeps turning during a sweep shrinks much less.** With steps of 0.4°, from
   -60° over the top to 240°, it took 10.3 bits a point against 3.4, and `info` listed three scanners,
   one tilted 90°. Neither README.md nor NOTES.md names this limit.
6. **Very small stations are mostly not found.** Of 300 with 5,900 points each, 89% of the points
   were stored plainly. With 60 of 8,500 points each, it was 7%. NOTES.md's "some tens of thousands"
   of plain points understates that, since here it was 1.6 million.

## 2027-01-09, of commit 28de62e
A second review of the same code, which looked where the one above didn't. Two more bugs were found.
Neither loses data, and every file that was unpacked came back byte for byte.

### What was tried
- Some 110 shapes of scan: steps from 0.0004° to 30°, unequal steps, narrow windows, shafts, rooms and
  flat faces, 0 to 9 places, 32-bit floats, national grids, second returns, and other fillers.
- Some 440 files of two to five stations with different steps, near each other or far apart. Also
  three PTX scans in one file, and a station after up to 2.3 million shuffled points.
- Some 90 ways of writing coordinates and columns, and the edges of what counts as a number.
- Inputs of 36 to 274 MB that are hard to pack, such as blank lines, noise, grids, and sorted or
  shuffled scans. The worst took 20 s, and the most memory was 405 MB, for blank lines.
- Empty, very long and non-UTF-8 file names, folders, closed and partly read input, appending to
  standard output, file modes, and a limit on file size. Nothing went wrong there.

### Bugs
**1. A station that follows a fine scan from nearly the same place can be missed altogether.** Here a
fine strip is followed by a full scan, with the scanner set up again 10 cm away.

    python3 test/tunnel.py --step 0.018 --azimuth 80 81 > fine.xyz
    python3 test/tunnel.py --step 0.4 --origin 2041.4172 5310.8846 412.5031 > full.xyz
    cat fine.xyz full.xyz | ./sweep pack | ./sweep info

- Right: a scanner at `2041.417 5310.885 412.503` with steps of 0.4°, and about 420,000 bytes. Packed
  apart, the files take 254,607 and 164,925, and that scanner is found exactly. README.md lets the
  scanner move to a new station. NOTES.md excuses a poor estimate of the strip, whose points are
  about a unit apart, but the full scan's 334,000 points are centimeters apart.
- Seen: 910,763 bytes. The only scanners listed have steps of 0.0071° and 0.0180°, and yet `info`
  says that 773,746 of the 796,418 points are on beams, so nothing shows that a station is missing.
- It's also missed if it moved 20 cm, 5 cm or not at all. With `--step 0.2` it's listed, but the
  archive takes 1,981,251 bytes, against 857,100 apart. With `full.xyz` first, it's found.
- Of 100 random pairs, with a strip of 0.018° to 0.05° and a move of up to 10 cm, six missed the
  station. All six had a strip of 0.018°.

**2. A column's levels are lost when it's written to six significant digits.** That's what C's `%g`
and a C++ stream write by default. These are dark colours, as in a tunnel, divided by 255.

    python3 test/tunnel.py --step 0.4 --columns colour |
      awk '{ for (k = 4; k < 7; k++) $k = sprintf("%g", int($k / 4) / 255) } 1' |
      ./sweep pack | ./sweep info

- Right: about 400,000 bytes. NOTES.md says that a column's levels are found if they're multiples of
  one step, and these are, with no shift and no exponent. They aren't floats that are printed in
  full. The same levels take 400,826 bytes with `%.6f`, and 396,842 as whole numbers.
- Seen: 1,348,126 bytes, so the colours add 28.3 bits a point and not 5.6.
- It takes values on both sides of 0.1, such as `0.0784314 0.145098`. With `$k / 2` it's 744,955
  bytes against 497,307, and with the bright colours of `$k` alone there's no loss.

### For the owner to decide
The sizes are for `tunnel.py --step 0.4`, which packs to 164,925 bytes as it stands.
1. **Should a second return disturb the predictions?** If every tenth point is followed by another on
   its beam, 20% further off, it's 482,633 bytes. If those are moved 10 cm off their beams in each
   coordinate, and so are stored plainly, it's only 309,731. Rule 3 covers only points that are off
   their beams, but dust, mesh and cables give wild distances on them.
2. **Are these limits acceptable?** README.md and NOTES.md don't say that they cost so much.
   - Padded columns that drop their trailing zeros, as with `%10.12g`, take 437,090 bytes. With the
     zeros kept, it's 164,934.
   - Rounding only z to two places takes 355,225, which is more than keeping it.
   - Quoted CSV and UTF-16 are kept wholly as text, and take 1,155,000 each.
3. **Should Unix times to the microsecond be numbers?** They have 16 digits, so they stay text, as
   README.md says. A column of them makes 1,126,922 bytes, and as seconds of the week only 165,597.
4. **More for the question about `info` above.** It lists a scanner that never existed for points
   that are far more than a unit apart along their sweeps, too. One that swept in azimuth by 2° and
   turned by 0.05°, starting on a flat floor, is first listed 1.5 m too low, tilted 90° and turning by
   0.0000°. NOTES.md allows that only for close points, or if the scan is just a small flat patch.
