#!/bin/sh
# Tests the output and exit codes of the built program, $PROGRAM. It runs in an empty folder.
set -eu

# Runs a command, saves what it prints in the files out and err, and checks its exit code.
expect_exit() {
  expected_code=$1
  shift
  code=0
  "$@" > out 2> err || code=$?
  if [ "$code" != "$expected_code" ]; then
    echo "$*: expected exit code $expected_code, but got $code: $(cat err)"
    exit 1
  fi
}

expect_text() {
  grep -qF -- "$2" "$1" || { echo "expected '$2' in $1, but got: $(cat "$1")"; exit 1; }
}

expect_exit 0 "$PROGRAM" db init --buffer 1K
expect_exit 0 "$PROGRAM" db put color 'deep blue'
expect_exit 0 "$PROGRAM" db flush
expect_exit 0 "$PROGRAM" db get color
expect_text out 'deep blue'

expect_exit 0 "$PROGRAM" db delete color
expect_exit 1 "$PROGRAM" db get color

# A script in a file, of many chunks, with a bad line in the middle.
{ seq -f 'get key%g' 300000; echo nonsense; seq -f 'get key%g' 300000; } > script
expect_exit 2 "$PROGRAM" db run < script
expect_text err 'line 300001: '
[ "$(grep -c '^missing$' out)" = 300000 ]

# The memory moves within one file.
"$PROGRAM" one init --memory 110K --section 50000
{ for region in a b c; do seq -f "put $region%05g x" 0 49999; done; echo flush; } | "$PROGRAM" one run
"$PROGRAM" one sections > out
seq 0 39999 | awk '{ printf "get %s%05d?\n", $1 % 10 ? "b" : "c", $1 }' | "$PROGRAM" one run > /dev/null
"$PROGRAM" one sections >> out
diff - out <<'END'
000002.run 50000 4 36104 0 0 0 a00000
000002.run 50000 4 36104 0 0 0 b00000
000002.run 50000 4 36104 0 0 0 c00000
end
000002.run 50000 3 27078 0 208 0 a00000
000002.run 50000 6 54156 36000 604 920 b00000
000002.run 50000 3 27078 4000 552 426 c00000
end
END

expect_exit 2 "$PROGRAM" missing get color
expect_text err 'no store'

expect_exit 0 "$PROGRAM" --help
expect_text out usage
