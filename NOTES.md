# Notes

## Open questions
- SPEC.md gives no file format. A scan is taken to be text, with a point's x, y and z at the start of each line. Binary formats such as LAS come back exactly, but their points aren't read.
- It speaks of one origin, so the scanner is taken to stand still. A profiler that's driven along the tunnel is stored exactly, but shrinks less, and only a limited effort goes into fitting scanners to it.
- It doesn't say how far is "too far from any beam". The rule that was chosen is below.
- Two ways of writing over the input can't be stopped. In `cat a | sweep pack -o a`, the program can't tell which file the input is, so `a` becomes its own archive. In `sweep pack a > a`, the shell empties `a` before the program starts, and all it can do is fail. Should `-o` refuse any file that exists?

## Rules that must always hold
1. I get back exactly the file that I packed: every coordinate, in the same order.
2. An archive unpacks to the same bytes on every machine.
3. A point that's too far from any beam is stored plainly, and doesn't disturb later predictions.
4. Unpacking holds two sweeps in memory, however long the scan is.
5. A regular scan shrinks severalfold, and I don't have to say where the scanner stood.
6. A damaged archive is refused. It never gives me wrong points, and never costs me a file that I had.

## Other rules
- A unit is the last decimal place that the file's points need, such as a millimeter.
- A point is too far from a beam if it's more than two units outside what rounding explains. If all the scanner's beams are seen to wander, that widens by six standard deviations, and in proportion for points beyond the typical distance, but never by more than a 256th of the point's distance.
- A point is also stored plainly if it's at the origin, more than 2^36 units from it, or on a distant beam from which none of the next four points carries on.
- Searching for scanners is rationed. After a long run of points that no scanner explains, such as a profiler's, the next station may be found late, and about as many points again may be stored plainly, up to a million. After many short runs, it may be some tens of thousands.
- A line is kept as text, and not as a point, if a coordinate has an exponent, a leading zero as in 07, over 15 digits, or more decimal places than 9 or than 99% of the points around it need.
- Memory is set aside for two sweeps of a full turn, even if the scanner covered less. A turn may have up to 2^20 beams, and finer scans are stored plainly.
- It takes at least two sweeps to find a scanner. Where a station changes, a few thousand points may be stored plainly.
- What `info` prints is an estimate. It may be far from the real scanner if the points are only about a unit apart or closer, if they only cover a small flat patch, or if over a fifth of the beams are missed.
- `-o` replaces an existing file. An output that's the input is refused, whether the command line names them or the shell opens them.
- On standard output, `unpack` prints the frames before a damaged one, and then fails.
