#!/bin/sh
# Tries the built program, $PROGRAM, with real races, real kills and large inputs.
set -eu

numbers() { "$PROGRAM" list "$1" | awk '$1 ~ /^[0-9]+$/ { print $1 }'; }

# Twenty saves at once each keep what the one before left.
echo 0 > raced
for writer in $(seq 20); do echo "$writer" | "$PROGRAM" save raced > /dev/null & done
wait
test "$(numbers raced)" = "$(seq 20)"
test "$(cat raced raced.backups/[0-9]* | sort -n)" = "$(seq 0 20)"

# One command can be piped into another, with more than a pipe holds.
seq 100000 > piped
echo short | "$PROGRAM" save piped > /dev/null
"$PROGRAM" show piped 1 | "$PROGRAM" save piped > /dev/null
seq 100000 | cmp - piped

# Saves of a 15 MB file are killed at different times. The text is never lost or torn.
seq 2000000 > long
seq 1000000 > half
cp long doc
for delay in 0.005 0.01 0.02 0.03 0.05 0.08 0.12 0.2 0.4; do
  timeout -s KILL "$delay" "$PROGRAM" save doc --from half > /dev/null 2>&1 || test $? = 137
  cmp -s doc long || cmp doc half
done
"$PROGRAM" save doc --from half > /dev/null
"$PROGRAM" budget doc 0 > /dev/null
kept=$(numbers doc)
"$PROGRAM" show doc "$kept" | cmp - long
"$PROGRAM" list doc | grep -qF '1,000,000 of 2,000,000 lines vanished (protected)'

# What the killed saves left in the folder has been cleared away.
test "$(ls -A doc.backups)" = "$(printf '%s\nindex.json' "$kept")"

# Two thousand backups are thinned to the ten that fit.
mkdir -m 700 many.backups
for number in $(seq 1000 2999); do echo "$number" > "many.backups/$number"; done
echo 3000 > many
"$PROGRAM" release many $(seq 1000 2999) > /dev/null
cp -a many pruned
cp -a many.backups pruned.backups
"$PROGRAM" budget many 50 > /dev/null
test "$(numbers many | wc -l)" = 10
test "$(numbers many | tail -n 1)" = 2999

# The same two thousand are pruned to the last ten.
"$PROGRAM" prune pruned 2990 > out
seq -f 'removed backup %g' 1000 2989 | cmp - out
test "$(numbers pruned)" = "$(seq 2990 2999)"
