#!/bin/sh
# Tests the output and exit codes of the built program, $PROGRAM. It runs in an empty folder.
set -eu

# Runs a command, saves what it prints in the files out and err, and checks its exit code.
expect_exit() {
  expected_code=$1
  shift
  code=0
  "$@" > out 2> err || code=$?
  if [ "$code" != "$expected_code" ]; then
    echo "$*: expected exit code $expected_code, but got $code: $(cat err)"
    exit 1
  fi
}

expect_text() {
  grep -qF -- "$2" "$1" || { echo "expected '$2' in $1, but got: $(cat "$1")"; exit 1; }
}

# Any bytes come back exactly, the file keeps its mode, and its backups are private.
printf 'a\0\377\r\nb' > doc
cp doc original
chmod 640 doc
echo new | expect_exit 0 "$PROGRAM" save doc
expect_exit 0 "$PROGRAM" show doc 1
cmp out original
test "$(stat --printf '%a ' doc doc.backups doc.backups/1)" = '640 700 400 '

# A link stays a link, and shares its target's backups.
mkdir links
ln -s ../doc links/doc
echo newer | expect_exit 0 "$PROGRAM" save links/doc
expect_text out 'backup 2'
expect_text doc newer
test -L links/doc
test ! -e links/doc.backups

# A copy can't be saved over from inside its folder, or where that folder is a link.
(cd doc.backups && "$PROGRAM" save 1 --from ../doc) 2> err && exit 1
expect_text err "another file's backups"
mkdir -m 700 elsewhere
ln -s elsewhere moved.backups
expect_exit 1 "$PROGRAM" save moved.backups/1 --from doc
expect_text err "another file's backups"

# A file that was removed comes back private.
rm doc
expect_exit 0 "$PROGRAM" restore doc 1
cmp doc original
test "$(stat -c %a doc)" = 600

# A copy that has become a named pipe is damaged, and nothing waits for its writer.
rm -f doc.backups/2
mkfifo doc.backups/2
echo newest | expect_exit 0 "$PROGRAM" save doc
expect_exit 1 "$PROGRAM" list doc
expect_text out damaged
expect_text err doc.backups/2

# Root can read another user's backups, but not change them, even through a link.
if chown 1234 doc.backups 2> /dev/null; then
  ln -s doc.backups alias.backups
  for file in doc alias; do
    expect_exit 1 "$PROGRAM" save "$file" --from original
    expect_text err 'belongs to another user'
  done
  expect_exit 0 "$PROGRAM" show doc 1
fi

# A named pipe is refused without waiting for its writer.
mkfifo pipe
expect_exit 1 "$PROGRAM" save pipe --from original
test ! -e pipe.backups

expect_exit 0 "$PROGRAM" --help
expect_text out usage
expect_text out prune
