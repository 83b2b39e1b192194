#!/bin/sh
# Packs simulated scans with the built program, and checks their size, the memory to unpack them,
# and the time to unpack their first lines.
set -eu
tunnel="python3 $(dirname "$0")/tunnel.py"

fail() {
  echo "$1"
  exit 1
}

# Prints the peak memory of unpacking an archive, in KB. It's read once nearly all of the text has
# come out, while the program is still running.
peak_memory() {
  python3 - "$1" "$(wc -c < "$2")" <<'END'
import os, re, subprocess, sys
with subprocess.Popen([os.environ["PROGRAM"], "unpack", sys.argv[1]], stdout=subprocess.PIPE) as child:
    child.stdout.read(int(sys.argv[2]) - 2_000_000)
    with open(f"/proc/{child.pid}/status") as status:
        print(re.search(r"VmHWM:\s*(\d+)", status.read()).group(1))
    child.stdout.read()
END
}

# The long scan takes several batches.
$tunnel --step 0.15 --azimuth 0 18 > short.xyz
$tunnel --step 0.15 > long.xyz
for scan in short long; do
  "$PROGRAM" pack $scan.xyz -o $scan.swp
  "$PROGRAM" unpack $scan.swp | cmp - $scan.xyz
  [ $((8 * $(wc -c < $scan.swp))) -lt $((5 * $(wc -l < $scan.xyz))) ] || fail "$scan is over 5 bits a point"
done

"$PROGRAM" info long.swp > info
grep -qF "scanner at 2041.317 5310.885 412.503, tilted 0.40°" info || fail "$(cat info)"
grep -qF "by 0.1500°, and turns by 0.1500°" info || fail "$(cat info)"

python3 "$(dirname "$0")/first_lines.py" "$PROGRAM" long.xyz long.swp
"$PROGRAM" unpack --first 2000000 long.swp -o start.xyz
head -n 2000000 long.xyz | cmp - start.xyz

if [ -e /proc/self/status ]; then
  short=$(peak_memory short.swp short.xyz)
  long=$(peak_memory long.swp long.xyz)
  [ "$long" -lt $((short + 1024)) ] || fail "20 times the points took $long KB, against $short KB"
fi
