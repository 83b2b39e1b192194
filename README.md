# sweep

A lossless coder for laser scans. A surveyor gets a long list of rounded x, y and z, but the
instrument only measured one distance at each regular angle. `sweep` works out where the scanner
stood and how it turned, and then stores little more than those distances.

    stet build -o sweep
    python3 test/tunnel.py > tunnel.xyz    # a simulated scan, if you have none at hand
    ./sweep pack tunnel.xyz -o tunnel.swp
    ./sweep unpack tunnel.swp | cmp - tunnel.xyz
    ./sweep info tunnel.swp

The last line prints this. For comparison, `xz -9` makes 1,269,552 bytes of the same file.

    scanner at 2041.317 5310.885 412.503, tilted 0.40°
      sweeps in elevation by 0.3600°, and turns by 0.3600° between sweeps
    412,284 points on beams, 432 stored plainly, 0 other lines
    10,730,616 bytes packed into 200,395, or 3.88 bits a point

With no file or no `-o`, a command uses standard input or output. It exits with 1 for a damaged
archive, and with 2 for a wrong command line or a file that it can't read or write.

## What it takes
Any file comes back byte for byte. It shrinks well if each line begins with x, y and z, parted by
spaces, tabs, commas or semicolons, in the order that they were measured. The scanner may lean any
way, sweep in elevation or in azimuth, go back and forth, miss a fifth of its beams, and move to a
new station partway through the file. With up to 40% missed, it's usually still found. A missed beam
may be left out, or written as one fixed point such as `0 0 0`. Headers and further columns are kept,
as ordinary text.

A simulated scan of 41 million points (1.07 GB) became 17.5 MB. On one core, packing took 16 s and
77 MB of memory, and unpacking took 7 s and under 2 MB. No real instrument's scan has been tried.

An error in the angles is information that has to be stored. On a simulated scan of 334,000 points:

| The scanner | Bits a point | Seconds to pack |
|-|-|-|
| has perfect angles | 4.0 | 0.3 |
| is off by 8 arc seconds in each angle | 4.8 | 0.9 |
| is off by 30 arc seconds | 7.1 | 1.5 |
| is a profiler that moves 2 cm between sweeps | 14.4 | 6 |

## How it works
| Step | In src/ |
|-|-|
| Split each line into a point and a pattern | lines |
| Estimate the origin, the lean and both steps, in floating point | resection, search, fit, grid |
| Assign points to beams, and search again when they stop fitting | tracker, planner |
| Turn a beam into a ray, with integer tables | angles, scanner |
| Predict its distance from the last two sweeps | sweeps |
| Store missed beams, the distance's error and two corrections | hit_coder |
| Write it all down | records, scanner_coder, pattern_coder, number_coder, range_coder, frames |

Only the estimate uses floating point. It's stored as integers, and a poor one only costs bytes.
src/proofs/ states each coder's format once, for the proofs of both its directions.

## What's proved, checked and tested
**Proved**
- Joining a line's point and pattern gives back exactly the line that was split.
- Any run of records that the packer can write is read back from a frame's bytes as it was written:
  points on beams, plain points, patterns, other lines, units and scanners. That takes in the range,
  number, pattern, scanner and hit coders. It holds whatever the coders have learned, and leaves both
  sides having learned the same (`records_come_back`, in src/proofs/records.stet).
- No input can crash the loop that packs it, unless the packer's own check fails (see below). No
  archive, however it was made, can crash the loop that unpacks it. Neither proof covers running out
  of memory, or says that the loop ends. `info` isn't covered.
- However much the beams seem to wander, a point is never given a beam that it misses, on either of
  the two other axes, by more than three units and a 256th of its distance. The proof measures that
  from the program's own rays, and their geometry is only tested.
- Storing or reading a plain point leaves the sweeps, and all else that predicts points on beams, as
  they were. Nor does it move the place where the packer looks for the next beam.
- The attempts at finding a scanner are limited. Beyond those that it starts with, the packer gets 75
  for each scanner that it adopts, and three for every 16 stretches of up to 2,048 points. How long an
  attempt takes, and how many scanners are adopted, is only tested.
- Decoding a point on a beam allocates no memory. The sweeps have one entry for each of the scanner's
  beams, and the pattern that's held has at most 4,096 bytes.
- No frame is decoded unless its CRC, which carries on from the frames before it, is right.
- The program writes only to standard output or by the library's all-or-nothing save, and only after
  asking whether that output is the input. That the answer is right is only tested.

**Checked on every run**
- The whole round trip isn't proved: the loops that lead from lines to records to frames, and back,
  are left out. So is the limit on a frame's size. `pack` therefore unpacks each batch and compares
  it with the input before writing it, and stops if they differ or a frame is too large. It's proved
  that no batch skips that comparison.
- `unpack` checks the text's CRC after each frame.

**Only tested**
- That the scanner is found, that good points are given their beams, and that strays nearer than the
  limit above are still told from them.
- How much a scan shrinks and how long it takes, with perfect angles (test/scan.sh) and with wobbling
  ones, many stations, bursts of junk or a moving profiler (test/rough_scans.py).
- That unpacking as a whole takes no more memory for a longer scan (test/scan.sh).
- That decoding doesn't vary. The tables, four stored archives (src/unpack.tests,
  test/old_archives.sh) and made-up records for the format's corners (src/format.tests) are pinned.
  Only one kind of machine has run those tests, though the last also passes as JavaScript and Wasm.
- That the CRCs notice damage, and that an output file is replaced whole or not at all.

slow/full_scan.sh repeats the large run above.
