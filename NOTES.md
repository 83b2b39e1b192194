# Notes

## Open questions
- SPEC.md gives no file format. A scan is taken to be text, with a point's x, y and z at the start of each line.
- It speaks of one origin, so the scanner is taken to stand still. A profiler that's driven along the tunnel is stored exactly, but shrinks less.

## Rules that must always hold
1. I get back exactly the file that I packed: every coordinate, in the same order.
2. An archive unpacks to the same bytes on every machine.
3. A point that's too far from any beam is stored plainly, and doesn't disturb later predictions.
4. Unpacking holds two sweeps in memory, however long the scan is.
5. A regular scan shrinks severalfold, and I don't have to say where the scanner stood.
6. A damaged archive is refused. It never gives me wrong points, and never costs me a file that I had.
