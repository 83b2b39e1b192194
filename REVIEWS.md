# Reviews

## 2027-01-09, of commit 2840486
Two bugs were found. Neither loses data: every file came back byte for byte.

### What was tried
- 300 random scanners, with any lean, either way of sweeping, 3 to 6 places and up to 19% missed.
  Each was found. Also repeated points and scans, profilers, hundreds of stations, and many columns.
- 600 files of odd fields, long lines and wrong `--skip`s. Each was unpacked whole and with `--first`
  at its edges, and was refused once a bit was flipped, its end was cut off or a byte was added.
- Odd values of N, archives from the first release and the last, and an archive inside an archive.
- Links, named pipes, closed and full outputs, two runs with one output, a kill, and an input that's
  replaced or overwritten while it's read.
- 41 million points: 16 s to pack, 6.5 s to unpack, and 0.02 s for `--first 1000` from a pipe.

### Bugs
**1. A regular scan in fixed-width columns can have half its points kept as text.** This one has 250
beams in a sweep. The first of each is missed, as where the tripod blocks it, and is written as zeros.

    python3 test/tunnel.py --step 0.1 --elevation 0 25 --strays 0 --filler '0 0 0' |
      awk 'NR % 250 == 1 { $0 = "0 0 0" } { printf "%10.3f %10.3f %10.3f\n", $1, $2, $3 }' |
      ./sweep pack | ./sweep info

- Right: no other lines, and about 500,000 bytes. All 900,000 lines are points, and 98% of them need
  the same few places, so NOTES.md gives no ground for keeping them as text. README.md allows a
  missed beam to be written as one fixed point.
- Seen: `384,751 points on beams, 17,483 stored plainly, 497,766 other lines`, in 1,917,508 bytes.
- With the second beam missed instead (`NR % 250 == 2`), it's 0 other lines and 499,642 bytes. It
  takes a coincidence: similar scans with 251 and 500 beams in a sweep were fine.

**2. `info` miscounts lines of over 4,096 bytes, and can report points that aren't there.**

    python3 -c 'print("# " + "crown " * 1000); print("1 2 3")' | ./sweep pack | ./sweep info
    python3 -c 'print("1.000 2.000 3.000" + " 17" * 3000)' | ./sweep pack | ./sweep info

- Right: 1 point and 1 other line for the first, and 1 point and 12 further numbers for the second.
  NOTES.md says that a line ends with a line feed, however long it is, and that twelve of its numbers
  are stored as numbers. `--first` counts these lines correctly.
- Seen: `2 other lines` for the first, and `3 stored plainly` and `36 further numbers` for the second.

### For the owner to decide
1. **A pipe can cost you an archive.** `cat a.swp | sweep unpack --first 1 -o a.swp` exits with 0,
   and leaves one line of text in place of the archive. NOTES.md names this gap only for `pack`,
   where nothing is lost. Should `--first` and `info` replace an existing file, even an archive?
2. **`--first` is no check that an archive will unpack.** With a bit flipped in the third frame and
   the CRCs made to fit, `--first 5` exits with 0, while `unpack` and `info` exit with 1, as NOTES.md
   says. The other way around, a half-copied archive prints its good first lines and exits with 1,
   which is NOTES.md's open question.
3. **A plain point that's written differently makes the next good line dearer.** Does "doesn't
   disturb later predictions" cover that? `tunnel.py --step 0.4 --missed 0.1` packs to 194,090 bytes
   with `--filler '0.000 0.000 0.000'`, and to 261,123 with `--filler '0 0 0'`. If each good line also
   ends with the same name of 34 letters, it's 750,806, against 286,640 if the fillers have it too.
4. **`info` prints a scanner that never existed as firmly as a real one.** For
   `tunnel.py --step 0.018 --azimuth 88 91 --missed 0.1`, it lists two. The first is nearly 5 m from
   the real one, and is tilted 51° and not 0.4°. NOTES.md allows that for points this close together,
   but the output has no warning, and README.md has none beside its example.
5. **A scanner whose head keeps turning during a sweep shrinks much less.** With steps of 0.4°, from
   -60° over the top to 240°, it took 10.3 bits a point against 3.4, and `info` listed three scanners,
   one tilted 90°. Neither README.md nor NOTES.md names this limit.
6. **Very small stations are mostly not found.** Of 300 with 5,900 points each, 89% of the points
   were stored plainly. With 60 of 8,500 points each, it was 7%. NOTES.md's "some tens of thousands"
   of plain points understates that, since here it was 1.6 million.
