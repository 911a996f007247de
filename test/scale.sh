#!/bin/sh
# Runs a million keys, a shifting load of lookups and a very large value through the built program.
set -eu

fail() { echo "$1"; cat stats; exit 1; }

# Prints one field of the line of `stats` that starts with the given word.
field() { tr -d , < stats | awk -v word="$1" -v n="$2" '$1 == word { print $n }'; }

# Asks for 200,000 absent keys between the held ones with this prefix.
miss() {
  awk -v prefix="$1" 'BEGIN { for (i = 0; i < 200000; i++) printf "get %s%07d-\n", prefix, i }' |
    "$PROGRAM" regions run > answers
  "$PROGRAM" regions stats > stats
  [ "$(grep -c '^missing$' answers)" = 200000 ] || fail "an absent key was found"
}

# A million keys in a scattered order, through many merges. Then a third of them are deleted.
"$PROGRAM" db init --memory 1M --buffer 256K
awk 'BEGIN {
  for (i = 0; i < 1000000; i++) printf "put key%d value%d\n", i * 7919 % 1000000, i * 7919 % 1000000
  for (i = 0; i < 1000000; i += 3) printf "delete key%d\n", i
}' | "$PROGRAM" db run
[ "$(ls db | wc -l)" -le 15 ] || { echo "merged files were left behind"; exit 1; }
awk 'BEGIN { for (i = 0; i < 1500000; i++) printf "get key%d\n", i }' | "$PROGRAM" db run > answers
awk 'BEGIN {
  for (i = 0; i < 1500000; i++) print (i < 1000000 && i % 3 ? "found value" i : "missing")
}' | cmp - answers
"$PROGRAM" db stats > stats
[ "$(field filter 3)" -le 1048576 ] || fail "the allowance was exceeded"
[ "$(grep -c '\.run' stats)" -le 12 ] || fail "there are more than three files for each tier"

# Three files of one section each, with memory for nine slices. An even split would waste 1,250 reads
# in each period, and giving all nine to the file that's being asked wastes about 20.
"$PROGRAM" regions init --memory 330000 --buffer 64M --section 200000
awk 'BEGIN {
  for (file = 0; file < 3; file++) {
    for (i = 0; i < 200000; i++) printf "put %c%07d v\n", 97 + file, i
    print "flush"
  }
}' | "$PROGRAM" regions run

miss a
[ "$(field 000002.run 4)" = 9/16 ] || fail "the memory didn't go to the first file"
[ "$(field 20 4)" -lt 50 ] || fail "too many reads were wasted in the first file"
miss c
[ "$(field 000006.run 4)" = 9/16 ] || fail "the memory didn't move to the last file"
[ "$(field 40 4)" -lt 50 ] || fail "too many reads were wasted in the last file"

# A value of 50 MB, far larger than a block or the write buffer.
head -c 50000000 /dev/zero | tr '\0' x > value
echo >> value
{ printf 'put large '; cat value; } | "$PROGRAM" db run
"$PROGRAM" db get large | cmp - value
