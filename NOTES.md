# Notes

## Open questions
- SPEC.md gives no file format. A scan is taken to be text, with a point's x, y and z at the start of each line. Binary formats such as LAS come back exactly, but their points aren't read.
- It speaks of one origin, so the scanner is taken to stand still. A profiler that's driven along the tunnel is stored exactly, but shrinks less, and only a limited effort goes into fitting scanners to it.
- It doesn't say how far is "too far from any beam". The rule that was chosen is below.
- A batch of 16 MB has one unit. If over 1% of its lines have more decimal places than the rest, all its points pay for them: 3% with six places took a millimeter scan from 4 to 34 bits a point. Should each station have its own unit?
- Some exports come back exactly but shrink only about as well as with `xz`, or worse: lines that end with a carriage return alone (2.8 times), decimal commas (6.5), and 32-bit floats printed to eight places (5.1). Are any of those needed?
- A scanner that misses over a fifth of its beams isn't always recovered, and a wrong one can cost more than plain points would. Is that share enough?
- Nothing limits the text that an archive stands for, and 172 bytes can unpack to 100 MB. Should archives from strangers have a limit?
- Two ways of writing over the input can't be stopped. In `cat a | sweep pack -o a`, the program can't tell which file the input is, so `a` becomes its own archive. In `sweep pack a > a`, the shell empties `a` before the program starts, and all it can do is fail. Should `-o` refuse any file that exists?

## Rules that must always hold
1. I get back exactly the file that I packed: every coordinate, in the same order.
2. An archive unpacks to the same bytes on every machine.
3. A point that's too far from any beam is stored plainly, and doesn't disturb later predictions.
4. Unpacking holds two sweeps in memory, however long the scan is.
5. A regular scan shrinks severalfold, and I don't have to say where the scanner stood.
6. A damaged archive is refused. It never gives me wrong points, and never costs me a file that I had.

## Other rules
- A unit is the last decimal place that the file's points need, such as a millimeter.
- A point is too far from a beam if it's more than two units outside what rounding explains. If all the scanner's beams are seen to wander, that widens by six standard deviations, and in proportion for points beyond the typical distance, but never by more than a 256th of the point's distance.
- A point is also stored plainly if it's at the origin, more than 2^36 units from it, or on a distant beam from which none of the next four points carries on.
- Searching for scanners is rationed. After a long run of points that no scanner explains, such as a profiler's, the next station may be found late, and about as many points again may be stored plainly, up to a million. After many short runs, it may be some tens of thousands.
- A line is kept as text, and not as a point, if x or y has an exponent, or if a coordinate has a leading zero as in 07, over 15 digits, or more decimal places than 9 or than 99% of the points around it need.
- Memory is set aside for two sweeps of a full turn, even if the scanner covered less. A turn may have up to 2^20 beams, and finer scans are stored plainly.
- It takes at least two sweeps to find a scanner. Where a station changes, a few thousand points may be stored plainly.
- What `info` prints is an estimate. It may be far from the real scanner if the points are only about a unit apart or closer, if they only cover a small flat patch, or if over a fifth of the beams are missed.
- `-o` replaces an existing file. An output that's the input is refused, whether the command line names them or the shell opens them.
- A run that's killed, even by Ctrl-C, leaves a hidden `.NAME.*.saving~` file beside its output. The next run that writes that output removes it.
- On standard output, `unpack` prints the frames before a damaged one, and then fails.
