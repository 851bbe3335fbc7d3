#!/bin/sh
# Tests the output and exit codes of the built program, $PROGRAM. It runs in an empty folder.
set -eu

# Runs a command, saves what it prints in the files out and err, and checks its exit code.
expect_exit() {
  expected_code=$1
  shift
  code=0
  "$@" > out 2> err || code=$?
  if [ "$code" != "$expected_code" ]; then
    echo "$*: expected exit code $expected_code, but got $code: $(cat err)"
    exit 1
  fi
}

expect_text() {
  grep -qF -- "$2" "$1" || { echo "expected '$2' in $1, but got: $(cat "$1")"; exit 1; }
}

# Silence is the same in every episode, and still isn't an intro.
for name in 1 2 3; do head -c 960000 /dev/zero > $name; done
printf 'Episode %s: %s\n  no markers\n' 1 1 2 2 3 3 > expected
expect_exit 0 "$PROGRAM" --rate 8000 --channels 1 1 2 3
diff expected out

expect_exit 2 "$PROGRAM" --rate 8000 --channels 1 1 missing
expect_text err 'no such file or folder'

# Two readers of one pipe would each get part of the audio, and put its markers at the wrong times.
expect_exit 2 sh -c 'cat 1 | "$PROGRAM" --rate 8000 --channels 1 /dev/stdin /dev/stdin 2'
expect_text err 'the same pipe as episode 1'

# That holds under any of its names. Different pipes are fine, and so is a plain file twice.
ln -s /dev/stdin link
for first in /dev/stdin /dev/fd/0 link; do
  for second in /dev/stdin /dev/fd/0 link; do
    cat 1 | expect_exit 2 "$PROGRAM" --rate 8000 --channels 1 2 $first 3 $second
    expect_text err 'the same pipe as episode 2'
  done
done
cat 1 | { cat 2 | expect_exit 0 "$PROGRAM" --rate 8000 --channels 1 /dev/fd/3 /dev/stdin 3 3; } 3<&0

# The names may come from a pipe, if it isn't an episode's.
printf 'a\nb\n' | expect_exit 0 "$PROGRAM" --rate 8000 --channels 1 --names /dev/stdin 1 2
expect_text out 'Episode 2: b'
printf 'a\nb\n' | expect_exit 2 "$PROGRAM" --rate 8000 --channels 1 --names /dev/stdin 1 link
expect_text err 'the same pipe as an episode'

# A pipe has no name for its skip files. It's refused unread, so this one needs no writer.
mkdir tv elsewhere
mkfifo fifo
expect_exit 2 "$PROGRAM" --rate 8000 --channels 1 --edl tv 1 fifo
expect_text err '"fifo": it'"'"'s a pipe, so skip files need --names'
echo a | { cat 1 | expect_exit 0 "$PROGRAM" --rate 8000 --channels 1 --edl tv --names /dev/fd/3 /dev/stdin; } 3<&0

# An episode, or the other folder, may be a link inside a folder of skip files.
ln -s ../1 tv/linked.raw
ln -s ../elsewhere tv/chapters
echo mine > elsewhere/linked.chapters.txt
expect_exit 0 "$PROGRAM" --rate 8000 --channels 1 --edl tv --chapters tv/chapters tv/linked.raw
expect_text out 'kept linked.chapters.txt'

# Pruning says nothing about where an episode's link leads, and doesn't wait on a pipe.
ln -s ../elsewhere/linked.chapters.txt tv/1.edl
mkfifo tv/pipe.edl
printf 'Episode %s: %s\n  no markers\n' 1 1 2 2 3 3 > expected
printf 'kept %s\n' 1.edl pipe.edl >> expected
expect_exit 0 "$PROGRAM" --rate 8000 --channels 1 --edl tv --prune 1 2 3
diff expected out
diff /dev/null err

# A full disk mustn't pass for a complete list of markers.
if [ -e /dev/full ]; then
  expect_exit 3 sh -c '"$PROGRAM" --rate 8000 --channels 1 1 2 3 > /dev/full'
  expect_text err 'the output is incomplete'
fi

expect_exit 0 "$PROGRAM" --help
expect_text out usage
