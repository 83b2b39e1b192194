#!/bin/sh
# Unpacks archives that the first release wrote, and compares each with the SHA-256 of its scan.
# If this fails, archives that people already have can't be read. Don't make them again to mend it.
set -eu

expect_scan() {
  "$PROGRAM" unpack "$(dirname "$0")/$1" -o scan.xyz
  digest=$(python3 -c 'import hashlib; print(hashlib.sha256(open("scan.xyz", "rb").read()).hexdigest())')
  [ "$digest" = "$2" ] || { echo "$1 unpacks to other bytes than it used to"; exit 1; }

  for count in 1 1000 1000000; do
    "$PROGRAM" unpack --first $count "$(dirname "$0")/$1" -o start.xyz
    head -n $count scan.xyz | cmp - start.xyz
  done
}

# Steps of 0.009°, in tenths of a millimeter, some 2,700 km from the grid's origin.
expect_scan fine_steps.swp 363541fe906e0074013f7176a7ab5ca18673e2eb488909bf399c98d208703935

# A tilted cone with steps of 0.05°. Its eastings have a zone in front, and its heights are negative.
expect_scan national_grid.swp 2e00f9119ded301d56d5080d52908d7e092029bc5e7c3c9a29d048cf0191926f

# Lines that are padded to fill three batches. One scanner carries on from the first batch into the
# second, and the next has another unit.
expect_scan three_batches.swp 33c1607d616d6f176d69e967ab9058034cb54edeecdc8dd8d6738906f5d631dd

# Further columns were text then, so `info` counts no further numbers.
expect_scan columns_as_text.swp 9b62a9d0f1b60c1683cab7dd13b415c02e7b2e43314c19c415c51e2629f4ca90
"$PROGRAM" info "$(dirname "$0")/columns_as_text.swp" > info
diff - info <<'END'
scanner at 2041.317 5310.885 412.503, tilted 0.40°
  sweeps in elevation by 2.0000°, and turns by 2.0000° between sweeps
1,476 points on beams, 2 stored plainly, 0 other lines
67,784 bytes packed into 10,777, or 58.33 bits a point
END
