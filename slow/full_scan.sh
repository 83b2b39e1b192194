#!/bin/sh
# Times a whole scan at a real instrument's fine setting: 41 million points, in about 1 GB of text.
# It takes a few minutes. Usage: slow/full_scan.sh PROGRAM
set -eu
folder=$(mktemp -d)
trap 'rm -r "$folder"' EXIT

python3 "$(dirname "$0")/../test/tunnel.py" --step 0.036 > "$folder/scan.xyz"
/usr/bin/time -f 'pack: %e s, %M KB' "$1" pack "$folder/scan.xyz" -o "$folder/scan.swp"
/usr/bin/time -f 'unpack: %e s, %M KB' "$1" unpack "$folder/scan.swp" | cmp - "$folder/scan.xyz"
python3 "$(dirname "$0")/../test/first_lines.py" "$1" "$folder/scan.xyz" "$folder/scan.swp"
"$1" info "$folder/scan.swp" | tail -n 2
[ $((8 * $(wc -c < "$folder/scan.swp"))) -lt $((4 * $(wc -l < "$folder/scan.xyz"))) ]
