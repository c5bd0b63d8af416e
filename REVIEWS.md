# Reviews

## 2027-01-06, at d0226ee
Tried on the built program: odd names, links, pipes, sizes and time zones; real kills and a failed write; damaged, moved and put-back copies; a lost index; `watch` beside `prune`, under `nohup`, and with its output closed, full or stalled; up to 100,000 backups; and 9,000 random commands and outside edits, checked for a lost protection, a lost undo, a reused number and what `prune` removes and prints. The random commands found nothing, and no bug was found in `prune`. A second user, a really full disk, a power cut and an unreadable copy weren't tried.

### Bugs, worst first
**1. `watch` stops keeping every file once it has a complaint that nobody reads.**

    seq 30 > a; seq 30 > b; mkfifo out; exec 3<> out
    keepsave watch a b >&3 2>&3 &
    sleep 1; timeout 1 cat /dev/zero >&3    # the reader has fallen behind
    rm a; mkdir a; sleep 3                  # a failure to report
    seq 100 > b; sleep 40; seq 3 > b
    timeout 3 cat <&3 > /dev/null; kill $!; keepsave list b

- Right: b's 100 lines, which rested for 40 seconds, are kept and then protected. NOTES.md says that "`watch` goes on if nobody reads its output".
- Seen: nothing was kept until the pipe was read. b's backups have 30 lines and 3, so the 100-line version is lost, and nothing says so.
- The same happened in a terminal paused with Ctrl-S, when a's newest copy was damaged. With no complaint to print, the paused watch kept everything.

**2. Overwriting a 30 KB line of repetitive data with other data isn't a large deletion.**

    for n in 1 2; do
      python3 -c "import random; random.seed($n); print([random.randrange(2) for _ in range(10000)])" > v$n
    done
    cp v1 m; keepsave save m --from v2
    sed s/0/1/ v2 | keepsave save m; keepsave budget m 40K

- Right: backup 1 is protected. The two lists are unrelated, and 4,941 of their 10,000 values differ. NOTES.md says that "overwriting a document with another is a large deletion, unless it has under 5 lines and under about 200 bytes". A mask or a tile map in one line of JSON looks like this.
- Seen: the save reported no deletion, and `budget` printed `dropped backup 1 to meet the budget`. That was the only copy of v1.

**3. Lowering the budget takes minutes when there are very many backups.**

Take a file of six lines and 90 bytes, in which one line changes each time, with 100,000 backups. They fit the default budget, and `watch` would make them in five weeks for a status file that never rests. (The copies and their index were generated.) Run `keepsave budget FILE 1K`.

- Right: seconds, as for `prune`, which removed 50,000 in 1 second. Every other command on that file has to wait meanwhile.
- Seen: 270 seconds, 167 of them computing. With a 165-byte file, 50,000 took 96 seconds (43 computing), and 5,000 took 2.6 (0.4).

### For the owner to decide
README.md or NOTES.md allows each of these, but each could hurt. All were seen, except the last.

- **Following the advice about a damaged copy can lose the last good one.** Save 100, 101, 10, 11 and 12 lines in turn, and damage backup 2. `list` marks backup 1 "not protected yet", and says of 2 to "put it back or move it away". Once it's moved away, the mark is gone, and `prune FILE 4` removes backup 1 without a warning.
- **`prune` usually exits with 1 while `watch` runs,** which is the ticket's own case. It leaves the backup before the finished draft, and `release` doesn't help. This is an open question in NOTES.md.
- **Small deletions never add up.** Going from 300 lines to 60, 15 at a time, marks and protects nothing.
- **Some sorts aren't scrambles.** Sorting 19 paragraphs (10 KB), or 100 lines that each appear twice, protects nothing. The first was listed as `+0 -0`, like an exact duplicate, and the budget dropped the only unsorted copy of the second.
- **Text that only the file has can vanish unremarked.** Save 500 lines over 30, let another program put the 30 back, and `list` shows `+0 -0`. Under `watch`, a version that lasted 0.7 seconds was missed too.
- **A slow writer causes a false alarm.** A pause of 2 seconds made `watch` keep a half-written file and protect the one before.
- **Rebuilding the index forgets a lot.** The listing no longer says which backups came before a large deletion, so it's easy to release the wrong one. `show` gave out a copy with altered text of the same size. If the newest copy is gone too, its number is used again.
- **The budget isn't the space on the disk.** 50,000 small backups "use 7.9 MiB", and took 208 MiB.
- **A save clears the setuid and setgid bits,** without a word: 2755 became 755. That's safe, but NOTES.md says that the file keeps its permissions.
- **A newest copy that can't be read stops every save and keep,** by NOTES.md. So one bad sector does what rule 8 says that damage mustn't.
