#!/bin/sh
# Tests the output and exit codes of the built program, $PROGRAM. It runs in an empty folder.
set -eu

# Runs a command, saves what it prints in the files out and err, and checks its exit code.
expect_exit() {
  expected_code=$1
  shift
  code=0
  "$@" > out 2> err || code=$?
  if [ "$code" != "$expected_code" ]; then
    echo "$*: expected exit code $expected_code, but got $code: $(cat err)"
    exit 1
  fi
}

expect_text() {
  grep -qF -- "$2" "$1" || { echo "expected '$2' in $1, but got: $(cat "$1")"; exit 1; }
}

echo '((Samoan,Tuvaluan)Nuclear,Tongan)Polynesian;' > in
expect_exit 0 "$PROGRAM" store init
expect_exit 0 "$PROGRAM" store add in
expect_exit 0 "$PROGRAM" store print
diff in out

# A store can be piped into itself, even when the text is far larger than a pipe holds.
for _ in $(seq 13); do
  "$PROGRAM" store print | "$PROGRAM" store add - > out
done
expect_text out 'added trees 4097 to 8192'

# What find prints can drive changes, even while find has more to print.
yes 'Rotuman;' | head -n 30000 | "$PROGRAM" store add - > out
"$PROGRAM" store find Rotuman | {
  read -r node
  timeout 60 "$PROGRAM" store change rename "$node" Fäeag_Rotuam > out
  cat > /dev/null
}
expect_text out 'renamed 8193:1'

expect_exit 2 "$PROGRAM" store change rename 1 "$(printf 'F\344eag')"
expect_text err 'has to be UTF-8'

# The runtime passes on a stray byte 0x80 as U+10FE80, which is also a character that names may have.
private_use=$(printf '\364\217\272\200')
echo "($private_use,Lau);" > private
expect_exit 0 "$PROGRAM" odd init
expect_exit 0 "$PROGRAM" odd add private
expect_exit 2 "$PROGRAM" odd change delete "1/$(printf '\200')"
expect_exit 0 "$PROGRAM" odd find "$private_use"
expect_text out 1:1

# A change that was made succeeds even if it can't say so, or a script would make it again.
expect_exit 0 sh -c '"$0" store change rename 1 Oceanic > /dev/full' "$PROGRAM"
expect_text err 'the change is saved'
expect_exit 0 "$PROGRAM" store show 1/Oceanic

expect_exit 3 "$PROGRAM" missing print
expect_text err 'no such file or folder'

expect_exit 0 "$PROGRAM" --help
expect_text out usage
