# Notes

## Open questions
None.

## Rules that must always hold
1. I get back exactly the file that I packed, byte for byte and in the same order, whatever its columns hold and even if I give the wrong `--skip`.
2. An archive unpacks to the same bytes on every machine.
3. A point that's too far from any beam is stored plainly. Neither it nor its further numbers disturb the predictions for points on beams.
4. Unpacking holds two sweeps in memory, however long the scan is, and sets memory aside only for the columns that the file has.
5. A regular scan shrinks severalfold, and I don't have to say where the scanner stood.
6. A damaged archive is refused. It never gives me wrong points, and never costs me a file that I had.
7. What `--first N` gives me is, byte for byte, the start of the file that I packed, and is never more or fewer lines than I asked for, unless the file has fewer.
8. `unpack --first` and `info` never replace an archive that `-o` names.

## Other rules
These are the ones that neither SPEC.md nor README.md gives.

### Points and numbers
- A run of separators parts two fields, so there are no empty ones. With `--skip N`, a line that has no x, y and z after N fields is an other line.
- A unit is the last decimal place that the file's points need, such as a millimeter. A batch of 16 MB has one unit, so if over 1% of its lines have more places than the rest, all its points pay for them.
- A line is kept as text, and not as a point, if x or y has an exponent, or if a coordinate has a leading zero as in 07, over 15 digits, or more decimal places than 9 or than 99% of the points around it need.
- A number with over 25 decimal places stays text. Its limit of 15 digits doesn't count the zeros that end its decimals or come before its first other digit.
- The twelve further numbers are a line's first twelve. A field that stays text doesn't count among them, and keeps its column, for up to nine on a line, so the numbers after it are still predicted from their own.
- Whether a column that mixes numbers and text takes less as text is judged from a sample of each batch, for a line's first 32 fields. If it's kept as text, `info` doesn't count its numbers.
- A column's levels are found if they're multiples of one step, as when whole numbers were divided by 4,095, and are written to a fixed number of places or to up to ten significant digits, as by `%g`. If they were shifted too, as in 0.1 + 0.8 × level / 4,095, every decimal place is paid for.

### Scanners and beams
- A point is too far from a beam if it's more than two units outside what rounding explains. If all the scanner's beams are seen to wander, that widens by six standard deviations, and in proportion for points beyond the typical distance, but never by more than a 256th of the point's distance.
- A point is also stored plainly if it's at the origin, more than 2^36 units from it, or on a distant beam from which none of the next four points carries on.
- It takes at least two sweeps to find a scanner. Where a station changes, a few thousand points may be stored plainly.
- Since searching is rationed, a station may be found late after a long run of points that no scanner explains, such as a profiler's. About as many points again may then be stored plainly, up to a million. After many short runs, it may be some tens of thousands.
- After a scan whose points are a few units apart, a station within some 20 cm whose steps are nearly the same may be found late, or taken for the same one.
- The scanner that's found, and that `info` prints, may be far from the real one if the points are only about a unit apart or closer, if they only cover a small flat patch, or if over a fifth of the beams are missed. A wrong one can cost more than plain points would.
- Memory is set aside for two sweeps of a full turn, even if the scanner covered less. A turn may have up to 2^20 beams, and finer scans are stored plainly.

### Archives
- An archive with no further numbers and no `--skip` can be unpacked by the first release, which refuses any other as damaged. One whose levels are written to significant digits is refused by every release from before they were added.
- Nothing limits the text that an archive stands for, and 172 bytes can unpack to 100 MB.
- For `--first`, what follows the last line feed is a line too, and nothing is added to it.
- On a scan of 41 million points, `--first 1000` takes under a tenth of the time of a whole `unpack`, from a file or a pipe.
- `--first`, even with 0, waits for the end of a pipe, so the program that feeds it is never cut off. It doesn't notice a frame after its lines whose records are wrong and whose CRCs were made to fit.

### Output
- An output that's the input is refused even if the shell opened them, but two cases can't be stopped: `cat a | sweep pack -o a` makes `a` its own archive, and in `sweep pack a > a` the shell has emptied `a` before the program fails.
- `unpack --first` and `info` look at the file that `-o` names once, before they open their input. If it's the input too, that's what they say. If it's a regular file that they can't read, it may be an archive, so they exit with 2 and leave it.
- A run that's killed, even by Ctrl-C, leaves a hidden `.NAME.*.saving~` file beside its output. The next run that writes that output removes it.
- On standard output, `unpack` prints the frames before a damaged one, or their first N lines with `--first N`, and then fails.
