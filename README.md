# sweep

A lossless coder for laser scans. A surveyor gets a long list of rounded x, y and z, but the
instrument only measured one distance at each regular angle. `sweep` works out where the scanner
stood and how it turned, and then stores little more than those distances.

    stet build -o sweep
    python3 test/tunnel.py > tunnel.xyz    # a simulated scan, if you have none at hand
    ./sweep pack tunnel.xyz -o tunnel.swp
    ./sweep unpack tunnel.swp | cmp - tunnel.xyz
    ./sweep unpack --first 5 tunnel.swp
    ./sweep info tunnel.swp

The last line prints this. For comparison, `xz -9` makes 1,269,552 bytes of the same file.

    scanner at 2041.317 5310.885 412.503, tilted 0.40°
      sweeps in elevation by 0.3600°, and turns by 0.3600° between sweeps
    412,284 points on beams, 432 stored plainly, 0 other lines
    10,730,616 bytes packed into 200,395, or 3.88 bits a point

If the lines have further numbers, it also prints a line such as `1,335,020 further numbers, at most
4 on a line`, just before the last.

`unpack --first N` writes only the file's first N lines, or all of it if it has no more, for an N
from 0 to 1,000,000,000,000. Every line counts, and only a line feed ends one. The rest of the
archive is checked without being decoded, so a damaged one is still refused.

With no file or no `-o`, a command uses standard input or output. `-o` replaces an existing file. A
command exits with 1 for a damaged archive, and with 2 for a file that it can't read or write. It
also exits with 2, and writes nothing, if the command line is wrong, if the output is the input, or
if `unpack --first` or `info` is given an `-o` that names an archive: any regular file that begins
with `SWP1`.

## What it takes
Any file comes back byte for byte. It shrinks well if each line has x, y and z, parted by spaces,
tabs, commas or semicolons, in the order that they were measured. If N fields come before x, such as
a point's number or name, say so with `pack --skip N`, from 0 to 9. The archive remembers N, so only
`pack` takes that option. The scanner may lean any way,
sweep in elevation or in azimuth, go back and forth, miss a fifth of its beams, and move to a new
station partway through the file. With up to 40% missed, it's usually still found. A missed beam may
be left out, or written as one fixed point such as `0 0 0`.

Up to twelve further numbers on a point's line are stored as numbers, with no option needed. Headers,
names and odd spellings such as `007` or `1e5` are kept as text. So is all of a column that mixes
the two, such as colours in hex, if that takes less. On a simulated scan of 334,000 points, which
takes 4.0 bits a point when it's bare:

| A column of | Adds bits a point |
|-|-|
| intensity, in 4,096 levels with noise of 25 | 7.3 |
| the same, divided by 4,095 and written to six places, as in PTX | 7.3 |
| red, green and blue together, each with noise of 2 | 10.7 |
| bands that are the same in every sweep | 0.02 |
| a class code, drawn from 2, 17 and 64 | 2.1 |
| a constant | 0.001 |
| running point numbers, with `--skip 1` | 0.02 |

A simulated scan of 41 million points (1.07 GB) became 17.5 MB. On one core, packing took 16 s and
70 MB of memory, and unpacking took 7 s and under 2 MB, or 0.02 s with `--first 1000`. One of
8 million points with five further numbers on each line (452 MB) became 21.5 MB, in 14 s and 79 MB,
and took 6 s and under 3 MB to unpack. No real instrument's scan has been tried.

An error in the angles is information that has to be stored. On a simulated scan of 334,000 points:

| The scanner | Bits a point | Seconds to pack |
|-|-|-|
| has perfect angles | 4.0 | 0.3 |
| is off by 8 arc seconds in each angle | 4.8 | 0.9 |
| is off by 30 arc seconds | 7.1 | 1.5 |
| is a profiler that moves 2 cm between sweeps | 14.4 | 6 |

## Limits
- A scan has to be text, from a standing scanner. Binary formats such as LAS, quoted CSV and UTF-16
  come back exactly, but their points aren't read.
- Decimal commas, lone carriage returns and floats that are printed in full needn't shrink well.
- These shrink less: a head that keeps turning during a sweep, stations of a few thousand points,
  padded columns without their trailing zeros, and a z with fewer places than x and y.
- A wild distance on a beam, from dust or a second return, makes later points dearer. So does a
  filler that's written unlike its neighbours. The rule that a point far from any beam doesn't
  disturb later predictions covers neither.
- `-0` and `-0.000` are numbers, but `+4`, `12.`, `.5` and numbers of over 15 digits stay text.
- `info` may list a scanner that never existed, and may count a line of over 4,096 bytes as several.

NOTES.md has the rest.

## How it works
| Step | In src/ |
|-|-|
| Split each line into a point, a row of further numbers and a pattern | fields, lines, rows, mixed |
| Estimate the origin, the lean and both steps, in floating point | resection, search, fit, grid |
| Assign points to beams, and search again when they stop fitting | tracker, planner |
| Turn a beam into a ray, with integer tables | angles, scanner |
| Predict its distance from the last two sweeps | sweeps |
| Store missed beams, the distance's error and two corrections | hit_coder |
| Turn each further number into a level, on a scale that suits its column | scales, styles |
| Predict the level from the last sweep and the points before | trends |
| Store its error, and anything unexpected in how it's written | column_coder, row_coder |
| Write it all down | records, scanner_coder, pattern_coder, change_coder, number_coder, range_coder, frames |

Only the estimate and the choice of scales use floating point. Both are stored as integers, and a
poor one only costs bytes.
src/proofs/ states each coder's format once, for the proofs of both its directions.

## What's proved, checked and tested
`pack` splits each line into a point, its further numbers and the text around them, and stores those
as a *record*. Records are grouped into *frames*, and each frame has a checksum (a CRC).

**Proved**
- A line's parts join up into exactly the line that was split, whatever `--skip` was. Which lines are
  taken as points, and which fields as numbers, is only tested.
- Records of every kind are read back from a frame just as they were written, whatever came before
  them (`records_come_back`, in src/proofs/records.stet).
- No input can crash packing, unless the packer's own check fails (see below). No archive, however it
  was made, can crash unpacking, with or without `--first`. That doesn't cover `info`, running out of
  memory, or a run that never ends.
- `--first N` keeps exactly the first N lines of the text that it's handed, or all of them if there
  are fewer (src/first_lines.stet). Handing it the text, stopping and writing the lines are only tested.
- A frame is only decoded if its CRC is right. The step by which `--first` skips a frame makes the
  same check. That `--first` takes this step for all the later frames is only tested.
- A point is never put on a beam that's far from it. Far means that a coordinate is off by more than
  three in the scan's last decimal place, such as 3 mm, plus a 256th of the point's distance. That the
  program works out a beam's direction correctly is only tested.
- Storing or reading a plain point doesn't change the predictions of later beams, their distances or
  their further numbers, or where the packer looks for the next beam. That strays don't sway the
  choice of a scanner or of a column's scale is only tested. How a line is written isn't covered: after
  `0 0 0`, a line with three decimal places costs more.
- The search for scanners is rationed. Beyond the attempts that it starts with, the packer gets 75 for
  each scanner that it adopts, and three for every 16 stretches of up to 2,048 points. Trying a mixed
  column both ways makes no search, but may count a batch's first stretch twice. How long an attempt
  takes, and how many scanners are adopted, is only tested.
- Decoding a point on a beam takes no new memory, and nor do further numbers once their columns are
  set up. The stored sweeps have one entry for each beam, and a line's parts are held in at most 21
  columns and 4,096 bytes of text. The memory for a whole run is only tested.
- Files are written in just one way, by the library's save, and only after asking whether the output
  is the input. `unpack --first` and `info` also ask whether it's an archive, and only write if it
  isn't. That the answers are right, and that standard output isn't the input, is only tested.

**Checked on every run**
- The whole round trip isn't proved: the loops that lead from lines to records to frames, and back,
  are left out. So is the limit on a frame's size. `pack` therefore unpacks each batch and compares
  it with the input before writing it, and stops if they differ or a frame is too large. It's proved
  that no batch skips that comparison.
- `unpack` checks the text's CRC after each frame that it decodes.

**Only tested**
- That the scanner is found, that good points are given their beams, and that strays nearer than the
  limit above are still told from them.
- How much a scan shrinks and how long it takes, with perfect angles (test/scan.py) and with wobbling
  ones, many stations, bursts of junk or a moving profiler (test/rough_scans.py).
- How long `--first` takes (test/first_lines.py), and that it refuses damage after its lines.
- What each kind of column adds to the size, with missed beams and strays too (test/columns.py).
- The size of columns that mix numbers and text or are written with `%g`, of a station just after a
  fine scan, and of lines that all have one width (test/sizes.py).
- That unpacking as a whole takes no more memory for a longer scan (test/scan.py), and takes it only
  for the columns that the file has (test/columns.py).
- That decoding doesn't vary. The tables, five stored archives (src/unpack.tests,
  test/old_archives.sh) and made-up records for the format's corners (src/format.tests) are pinned.
  Only one kind of machine has run those tests, though the last also passes as JavaScript and Wasm.
- That the CRCs notice damage, and that an output file is replaced whole or not at all. Standard
  output and pipes are written as the work goes on, so a run that fails may leave part of its output.

slow/full_scan.sh repeats the large run above.
