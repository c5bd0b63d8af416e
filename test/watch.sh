#!/bin/sh
# Tries the built program's watch with real signals, a real terminal and many files.
set -eu

watcher=
trap 'test -z "$watcher" || kill -KILL "$watcher"' EXIT

# Waits for a command to succeed. The limit is generous, since the simulated tests check the times.
eventually() {
  for _ in $(seq 600); do
    if "$@"; then return; fi
    sleep 0.1
  done
  echo "never happened: $*, after: $(tail out)"
  exit 1
}

printed() { eventually grep -qxF -- "$1" out; }

start() {
  : > out
  "$PROGRAM" watch "$@" >> out 2>&1 &
  watcher=$!
  printed watching
}

stop() {
  kill "-$1" "$watcher"
  wait "$watcher"
  watcher=
}

# It sees a rename, and a write that keeps the size and the time. Each signal gets a last keep.
seq 30 > doc
start doc
sed -i 4,30d doc
printed 'doc: large deletion: 27 of 30 lines vanished, so backup 1 is protected'
seq 2 4 > same_size
touch -r doc same_size
cp -p same_size doc
printed 'doc: kept the file as backup 3'
stop TERM
for signal in INT TERM HUP; do
  start doc
  echo "$signal" >> doc
  stop "$signal"
  cmp doc "doc.backups/$(awk 'END { print $NF }' out)"
done

# Its terminal goes away. The shell that `script` runs ignores that, and reports its exit code.
if command -v script > /dev/null; then
  SHELL=/bin/sh script -qfc '
    trap : HUP
    "$PROGRAM" watch doc &
    wait $!
    kill -HUP $!
    wait $!
    echo $? > code' /dev/null < /dev/null > terminal &
  watcher=$!
  eventually grep -qs watching terminal
  echo 'last words' >> doc
  kill -KILL "$watcher"
  watcher=
  eventually test -s code
  test "$(cat code)" = 0
  cmp doc doc.backups/7
fi

# Its backups are removed, and the file is then cut.
seq 100 > cleaned
start cleaned
: > out
rm -rf cleaned.backups
printed 'cleaned: kept the file as backup 1'
seq 3 > cleaned
stop TERM
printed 'cleaned: large deletion: 97 of 100 lines vanished, so backup 1 is protected'

# A small file is kept while a large one that changed before it is still being measured.
seq 8000000 > large
start large doc
echo more >> large
sleep 0.5
echo more >> doc
printed 'large: kept the file as backup 2'
grep -x -A1 watching out | grep -q '^doc: kept'
stop TERM

# Four hundred files that change at once don't use up its file descriptors.
ulimit -n 512
for number in $(seq 400); do echo one > "file$number"; done
start $(seq -f 'file%g' 400)
for number in $(seq 400); do echo two >> "file$number"; done
stop TERM
test "$(grep -c 'kept the file as backup 2$' out)" = 400
