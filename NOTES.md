# Notes

## Open questions
None.

## Rules that must always hold
1. I get back exactly the file that I packed: every coordinate, in the same order.
2. An archive unpacks to the same bytes on every machine.
3. A point that's too far from any beam is stored plainly, and doesn't disturb later predictions.
4. Unpacking holds two sweeps in memory, however long the scan is, and sets memory aside only for the columns that the file has.
5. A regular scan shrinks severalfold, and I don't have to say where the scanner stood.
6. A damaged archive is refused. It never gives me wrong points, and never costs me a file that I had.
7. Every field comes back byte for byte, on every machine, whatever the columns hold and even if I give the wrong `--skip`.
8. The further numbers of a point that's stored plainly don't disturb the predictions for points on beams.
9. What `--first N` gives me is, byte for byte, the start of the file that I packed, and is never more or fewer lines than I asked for, unless the file has fewer.
10. `unpack --first` and `info` never replace an archive that `-o` names.

## Other rules
- A scan is text, from a scanner that stands still. Binary formats such as LAS come back exactly, but their points aren't read. A profiler that's driven along the tunnel shrinks less, and only a limited effort goes into fitting scanners to it.
- A line's fields are parted by runs of spaces, tabs, commas and semicolons. Besides x, y and z, the first twelve numbers of a point's line are stored as numbers. Names and odd spellings stay text, and don't count among the twelve.
- `-0` and `-0.000` are numbers. A further number stays text if it has a plus, a leading zero as in 007, an exponent, no digit on one side of its point, over 25 decimal places, or over 15 digits, not counting the zeros that end its decimals or come before its first other digit.
- A column that often changes between numbers and text, as hex colours and Unix times to the microsecond do, is kept wholly as text if that takes less. Then `info` doesn't count its numbers. This is judged from a sample of each batch, for a line's first 32 fields.
- With `--skip N`, a line that has no x, y and z after N fields is an other line. The archive remembers N. An N that isn't from 0 to 9, or `--skip` with another command, exits with 2 and writes nothing.
- `unpack --first N` counts every line. A line ends with a line feed, however long it is, and never with a carriage return alone. What follows the last line feed is a line too, and nothing is added to it. An N that isn't a whole number from 0 to 1,000,000,000,000, or `--first` with another command, exits with 2 and writes nothing.
- On a scan of 41 million points, `--first 1000` takes under a tenth of the time of a whole `unpack`, from a file or a pipe.
- `--first`, even with 0, reads the archive to its end and checks every frame's CRC, so damage anywhere is refused, a slow pipe is waited for, and a program that pipes it in is never cut off. It decodes only the frames that hold its lines, so it doesn't notice a later frame whose records are wrong and whose CRCs were made to fit.
- A column's levels are found if they're multiples of one step, as when whole numbers were divided by 4,095, and are written to a fixed number of places or to up to ten significant digits, as by `%g`. If they were shifted too, as in 0.1 + 0.8 × level / 4,095, every decimal place is paid for.
- A field that stays text keeps its column, for up to nine on a line, so the numbers after it are still predicted from their own.
- An archive with no further numbers and no `--skip` can be unpacked by the first release. That release refuses any other as damaged. An archive whose levels are written to significant digits needs this release or a later one.
- A unit is the last decimal place that the file's points need, such as a millimeter. A batch of 16 MB has one unit, so if over 1% of its lines have more places than the rest, all its points pay for them.
- Decimal commas, lines that end with a carriage return alone, and floats that are printed in full come back exactly, but needn't shrink well.
- A scanner that misses over a fifth of its beams isn't always recovered, and a wrong one can cost more than plain points would.
- Nothing limits the text that an archive stands for, and 172 bytes can unpack to 100 MB.
- A point is too far from a beam if it's more than two units outside what rounding explains. If all the scanner's beams are seen to wander, that widens by six standard deviations, and in proportion for points beyond the typical distance, but never by more than a 256th of the point's distance.
- A point is also stored plainly if it's at the origin, more than 2^36 units from it, or on a distant beam from which none of the next four points carries on.
- Searching for scanners is rationed. After a long run of points that no scanner explains, such as a profiler's, the next station may be found late, and about as many points again may be stored plainly, up to a million. After many short runs, it may be some tens of thousands.
- A line is kept as text, and not as a point, if x or y has an exponent, or if a coordinate has a leading zero as in 07, over 15 digits, or more decimal places than 9 or than 99% of the points around it need.
- Memory is set aside for two sweeps of a full turn, even if the scanner covered less. A turn may have up to 2^20 beams, and finer scans are stored plainly.
- It takes at least two sweeps to find a scanner. Where a station changes, a few thousand points may be stored plainly.
- After a scan whose points are a few units apart, a station within some 20 cm whose steps are nearly the same may be found late, or taken for the same one.
- What `info` prints is an estimate. It may be far from the real scanner if the points are only about a unit apart or closer, if they only cover a small flat patch, or if over a fifth of the beams are missed.
- `-o` replaces an existing file, apart from rule 10. An output that's the input is refused, whether the command line names them or the shell opens them. Two cases can't be stopped: `cat a | sweep pack -o a` makes `a` its own archive, and in `sweep pack a > a` the shell has emptied `a` before the program fails.
- `unpack --first` and `info` look at the file that `-o` names once, before they open their input. If it's the input too, that's what they say. If it's a regular file that they can't read, it may be an archive, so they exit with 2 and leave it.
- A run that's killed, even by Ctrl-C, leaves a hidden `.NAME.*.saving~` file beside its output. The next run that writes that output removes it.
- On standard output, `unpack` prints the frames before a damaged one, or their first N lines with `--first N`, and then fails.
