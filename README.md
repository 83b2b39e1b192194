# sweep

A lossless coder for laser scans. A surveyor gets a long list of rounded x, y and z, but the
instrument only measured one distance at each regular angle. `sweep` works out where the scanner
stood and how it turned, and then stores little more than those distances.

    stet build -o sweep
    python3 test/tunnel.py > tunnel.xyz    # a simulated scan, if you have none at hand
    ./sweep pack tunnel.xyz -o tunnel.swp
    ./sweep unpack tunnel.swp | cmp - tunnel.xyz
    ./sweep info tunnel.swp

The last line prints this. For comparison, `xz -9` makes 1,269,552 bytes of the same file.

    scanner at 2041.317 5310.885 412.503, tilted 0.40°
      sweeps in elevation by 0.3600°, and turns by 0.3600° between sweeps
    412,284 points on beams, 432 stored plainly, 0 other lines
    10,730,616 bytes packed into 200,395, or 3.88 bits a point

With no file or no `-o`, a command uses standard input or output. It exits with 1 for a damaged
archive, and with 2 for a wrong command line or a file that it can't read or write.

## What it takes
Any file comes back byte for byte. It shrinks well if each line begins with x, y and z, parted by
spaces, tabs, commas or semicolons, in the order that they were measured. The scanner may lean any
way, sweep in elevation or in azimuth, go back and forth, miss up to about 40% of its beams, and move
to a new station partway through the file. Headers and further columns are kept, as ordinary text.

A simulated scan of 41 million points (1.07 GB) became 17.5 MB. On one core, packing took 16 s and
77 MB of memory, and unpacking took 7 s and under 2 MB. No real instrument's scan has been tried.

## How it works
| Step | In src/ |
|-|-|
| Split each line into a point and a pattern | lines |
| Estimate the origin, the lean and both steps, in floating point | resection, search, fit, grid |
| Assign points to beams, and search again when they stop fitting | tracker, planner |
| Turn a beam into a ray, with integer tables | angles, scanner |
| Predict its distance from the last two sweeps | sweeps |
| Store missed beams, the distance's error and two corrections | hit_coder |
| Write it all down | records, pattern_coder, number_coder, range_coder, frames |

Only the estimate uses floating point. It's stored as integers, and a poor one only costs bytes.

## What's proved, checked and tested
**Proved**
- No archive, however it was made, can crash the loop that unpacks it.
- Decoding a point on a beam allocates no memory.
- Storing or reading a plain point leaves the sweeps, and all else that predicts points on beams, as
  they were. Nor does it move the place where the packer looks for the next beam.
- The packer's tracker never puts a point on a beam that it measures as further off than its tolerance.
- A coordinate's error, added to its guess, gives exactly that coordinate.

**Checked on every run**
- The whole round trip isn't proved. So `pack` unpacks each batch and compares it with the input
  before writing it, and stops if they differ.
- `unpack` checks each frame's CRC before decoding it, and the text's CRC afterward.

**Only tested**
- That the scanner is found, that strays are told from other points, and how much a scan shrinks.
- That unpacking as a whole takes no more memory for a longer scan (test/scan.sh).
- That decoding doesn't vary: the tables and one stored archive are pinned. Only one kind of machine
  has run those tests.
- That damage is noticed, and that an output file is replaced whole or not at all.

slow/full_scan.sh repeats the large run above.
