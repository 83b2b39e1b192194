# sweep

`sweep` shrinks laser scans that are written as text, and gives them back byte for byte. A surveyor
gets a long list of rounded x, y and z, but the instrument only measured one distance along each
beam, at regular angles. `sweep` works out where the scanner stood and how it turned, and then stores
little more than those distances.

## Packing a scan
Run these from the project's folder. They build the program, simulate a scan, pack it, check that it
comes back, print its first five lines and describe the archive.

    stet build -o sweep
    python3 test/tunnel.py > tunnel.xyz
    ./sweep pack tunnel.xyz -o tunnel.swp
    ./sweep unpack tunnel.swp | cmp - tunnel.xyz
    ./sweep unpack --first 5 tunnel.swp
    ./sweep info tunnel.swp

The last command prints this. For comparison, `xz -9` makes 1,269,552 bytes of the same file.

    scanner at 2041.317 5310.885 412.503, tilted 0.40°
      sweeps in elevation by 0.3600°, and turns by 0.3600° between sweeps
    412,284 points on beams, 432 stored plainly, 0 other lines
    10,730,616 bytes packed into 200,395, or 3.88 bits a point

A point that fits no beam is *stored plainly*, by its coordinates, which takes more room. An *other
line* is one with no point, such as a header. If the lines have *further numbers* besides x, y and z,
`info` also prints a line such as `1,335,020 further numbers, at most 4 on a line`, before the last.

## Is it safe to delete a scan once it's packed?
Yes, if `pack` exited with 0. It works through the scan in *batches* of up to 16 MB. Before it writes
a batch, it unpacks it again and compares the result with the scan, and it stops if they differ. It's
proved that no batch skips that comparison. So the round trip is checked on every run, though it
isn't proved as a whole.

- The comparison is made in memory. That all of the scan reaches it, and that the archive is then
  ended and saved correctly, is only tested. To check the saved file too, run the `cmp` line above
  before you delete the scan.
- `pack` can't tell if a program that pipes a scan to it stops early. That `cmp` shows this too.
- An archive that's damaged later is refused, and can't be repaired. Back it up as you would the scan.

## The commands
`pack` makes an archive, `unpack` restores its scan, and `info` checks and describes it.

`unpack --first N` writes only the file's first N lines, or all of it if it has no more, for an N
from 0 to 1,000,000,000,000. Every line counts, and only a line feed ends one. The rest of the
archive is checked without being decoded, so a damaged one is still refused.

With no file or no `-o`, a command uses standard input or output. `-o` replaces an existing file,
whole or not at all. Standard output and pipes are written as the work goes on, so a run that fails
may leave part of its output there.

A command exits with 1 for a damaged archive, and with 2 for a file that it can't read or write. It
also exits with 2, and writes nothing, if the command line is wrong, if the output is the input, or
if `unpack --first` or `info` is given an `-o` that names an archive: any regular file that begins
with `SWP1`.

## What shrinks, and by how much
Any file comes back byte for byte. It shrinks well if each line has x, y and z, parted by spaces,
tabs, commas or semicolons, in the order that they were measured. If N fields come before x, such as
a point's number or name, say so with `pack --skip N`, from 0 to 9. The archive remembers N, so only
`pack` takes that option.

The scanner may lean any way, sweep in elevation or in azimuth, go back and forth, miss a fifth of its
beams, and move to a new station partway through the file. With up to 40% missed, it's usually still
found. A missed beam may be left out, or written as a *filler*: one fixed point such as `0 0 0`.

Up to twelve further numbers on a point's line are stored as numbers, with no option needed. Headers,
names and odd spellings such as `007` or `1e5` are kept as text. So is all of a column that mixes
the two, such as colours in hex, if that takes less. On a simulated scan of 334,000 points, which
takes 4.0 bits a point when it's bare:

| A column of | Adds bits a point |
|-|-|
| intensity, in 4,096 levels with noise of 25 | 7.3 |
| the same, divided by 4,095 and written to six places, as in PTX | 7.3 |
| red, green and blue together, each with noise of 2 | 10.7 |
| bands that are the same in every sweep | 0.02 |
| a class code, drawn from 2, 17 and 64 | 2.1 |
| a constant | 0.001 |
| running point numbers, with `--skip 1` | 0.02 |

A simulated scan of 41 million points (1.07 GB) became 17.5 MB. On one core, packing took 16 s and
70 MB of memory, and unpacking took 7 s and under 2 MB, or 0.02 s with `--first 1000`. One of
8 million points with five further numbers on each line (452 MB) became 21.5 MB, in 14 s and 79 MB,
and took 6 s and under 3 MB to unpack. No real instrument's scan has been tried.

An error in the angles is information that has to be stored. On a simulated scan of 334,000 points:

| The scanner | Bits a point | Seconds to pack |
|-|-|-|
| has perfect angles | 4.0 | 0.3 |
| is off by 8 arc seconds in each angle | 4.8 | 0.9 |
| is off by 30 arc seconds | 7.1 | 1.5 |
| is a profiler that moves 2 cm between sweeps | 14.4 | 6 |

## Limits
- A scan has to be text, from a standing scanner. Binary formats such as LAS, quoted CSV and UTF-16
  come back exactly, but their points aren't read.
- Decimal commas, lone carriage returns and floats that are printed in full needn't shrink well.
- These shrink less: a head that keeps turning during a sweep, stations of a few thousand points,
  padded columns without their trailing zeros, and a z with fewer places than x and y.
- A wild distance on a beam, from dust or a second return, makes later points dearer. So does a
  filler that's written unlike its neighbours. The rule that a point far from any beam doesn't
  disturb later predictions covers neither.
- `-0` and `-0.000` are numbers, but `+4`, `12.`, `.5` and numbers of over 15 digits stay text.
- `info` may list a scanner that never existed, and may count a line of over 4,096 bytes as several.

NOTES.md has the finer rules.

## What's proved, and what's only tested
The compiler has checked what's proved for every possible input. What's tested has only been tried on
examples.

### Getting the scan back
- It's proved that a line can be put together exactly from its point, its further numbers and the
  text around them, whatever `--skip` was. Which lines are taken as points, and which fields as
  numbers, is only tested.
- Those parts are stored as *records*, and it's proved that each record is read back just as it was
  written, whatever came before it (`records_come_back`, in src/proofs/records.stet).
- The steps that lead from a file's lines to its records, and back, aren't proved. `pack` checks them
  on every run, as described above.
- It's only tested that decoding doesn't vary. The angle tables, five stored archives
  (src/unpack.tests, test/old_archives.sh) and made-up records for the format's corners
  (src/format.tests) are pinned. Only one kind of machine has run those tests, though the last also
  passes as JavaScript and Wasm.
- It's proved that `--first N` keeps exactly the first N lines of the text that it's handed, or all of
  them if there are fewer. Handing it the text, stopping and writing the lines are only tested.

### Damage, crashes and your other files
- An archive is a series of *frames*, each with some records and a checksum. It's proved that a frame
  is only decoded, or skipped by `--first`, if its checksum is right. `unpack` also checks a checksum
  of the text after each frame that it decodes. It's only tested that the checksums notice damage,
  and that `--first` goes through all the frames after its lines.
- It's proved that no input can crash packing, unless `pack` stops itself because a batch came back
  wrong or a frame came out too large. It's also proved that no archive, however it was made, can
  crash unpacking, with or without `--first`. That doesn't cover `info`, running out of memory, or a
  run that never ends.
- It's proved that files are written in just one way, and only after the program has asked whether the
  output is the input, and found that it isn't. `unpack --first` and `info` likewise ask whether it's
  an archive. It's only tested that the answers are right, that standard output isn't the input, and
  that a file is replaced whole or not at all.

### Stray points
- It's proved that a point is never put on a beam that's far from it. Far means that a coordinate is
  off by more than three in the scan's last decimal place, such as 3 mm, plus a 256th of the point's
  distance. It's only tested that a beam's direction is worked out correctly, that the scanner is
  found, that good points are given their beams, and that nearer strays are still told from them.
- It's proved that a point that's stored plainly doesn't change the predictions of later beams, their
  distances or their further numbers, or where `pack` looks for the next beam. That strays don't sway
  the choice of a scanner, or of how a column is stored, is only tested. How a line is written isn't
  covered: after `0 0 0`, a line with three decimal places costs more.

### Size, time and memory
- It's proved that the search for scanners is rationed. `pack` judges its scanner on a *stretch* of up
  to 2,048 points at a time, and if that fits poorly, it makes *attempts* at fitting a better one.
  Beyond the attempts that it starts with, it gets three for every 16 stretches, and 75 for each
  scanner that it adopts. Trying a column both as numbers and as text makes no attempt, but may count
  a batch's first stretch twice. How long an attempt takes, and how many scanners are adopted, is only
  tested.
- It's proved that decoding a point on a beam takes no new memory, and nor do further numbers once
  their columns are set up. The stored sweeps have one entry for each beam, and a line's parts are
  held in at most 21 columns and 4,096 bytes of text.
- The sizes, the times and the memory of a whole run are only tested, by these scripts.

| Script | What it measures |
|-|-|
| test/scan.py | The size of a perfect scan, and that a longer one takes no more memory to unpack |
| test/first_lines.py | How long `--first` takes |
| test/rough_scans.py | The size and time with wobbling angles, many stations, bursts of junk or a moving profiler |
| test/columns.py | What each kind of column adds to the size, and that only the file's own columns take memory |
| test/sizes.py | The size of mixed and `%g` columns, of a station just after a fine scan, and of lines of one width |
| slow/full_scan.sh | The run of 41 million points above |

## Finding your way in the code
| Step | In src/ |
|-|-|
| Read the command line, and open the files | main |
| Lead a batch through the steps below, and check the result | pack, batches, self_check |
| Split each line into a point, its further numbers and the text around them | fields, figures, lines, rows, mixed |
| Estimate the origin, the lean and both steps, in floating point | resection, search, fit, grid |
| Assign points to beams, and search again when they stop fitting | tracker, planner, fillers |
| Turn a beam into a ray, with integer tables | angles, scanner |
| Predict its distance from the last two sweeps | sweeps |
| Store missed beams, the distance's error and two corrections | hit_coder |
| Turn each further number into a level, on a scale that suits its column | scalings, scales, styles |
| Predict the level from the last sweep and the points before | trends |
| Store its error, and anything unexpected in how it's written | column_coder, row_coder |
| Write it all down | archive_writer, records, scanner_coder, pattern_coder, change_coder, number_coder, range_coder, frames |
| Read it back | unpack, first_lines, summary |

Only the estimate and the choice of scales use floating point. Both are stored as integers, and a
poor one only costs bytes. src/proofs/ states each format once, for the proofs of both its directions.
It's kept apart from the code that it checks, as the simulated scanners are, so that one slip can't
change both.

Before you commit a change, run `stet prove --thorough` and `stet test --thorough --scripts`.
