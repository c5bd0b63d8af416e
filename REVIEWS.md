# Reviews
Fixed since these reviews: bugs 1, 4 and 5, the advice about a damaged copy, and `watch` not noticing that the backups are gone.

## 2027-01-06, at d0226ee
Tried on the built program: odd names, links, pipes, sizes and time zones; real kills and a failed write; damaged, moved and put-back copies; a lost index; `watch` beside `prune`, under `nohup`, and with its output closed, full or stalled; up to 100,000 backups; and 9,000 random commands and outside edits, checked for a lost protection, a lost undo, a reused number and what `prune` removes and prints. The random commands found nothing, and no bug was found in `prune`. A second user, a really full disk, a power cut and an unreadable copy weren't tried.

### Bugs, worst first
**1. `watch` stops keeping every file once it has a complaint that nobody reads.**

    seq 30 > a; seq 30 > b; mkfifo out; exec 3<> out
    keepsave watch a b >&3 2>&3 &
    sleep 1; timeout 1 cat /dev/zero >&3    # the reader has fallen behind
    rm a; mkdir a; sleep 3                  # a failure to report
    seq 100 > b; sleep 40; seq 3 > b
    timeout 3 cat <&3 > /dev/null; kill $!; keepsave list b

- Right: b's 100 lines, which rested for 40 seconds, are kept and then protected. NOTES.md says that "`watch` goes on if nobody reads its output".
- Seen: nothing was kept until the pipe was read. b's backups have 30 lines and 3, so the 100-line version is lost, and nothing says so.
- The same happened in a terminal paused with Ctrl-S, when a's newest copy was damaged. With no complaint to print, the paused watch kept everything.

**2. Overwriting a 30 KB line of repetitive data with other data isn't a large deletion.**

    for n in 1 2; do
      python3 -c "import random; random.seed($n); print([random.randrange(2) for _ in range(10000)])" > v$n
    done
    cp v1 m; keepsave save m --from v2
    sed s/0/1/ v2 | keepsave save m; keepsave budget m 40K

- Right: backup 1 is protected. The two lists are unrelated, and 4,941 of their 10,000 values differ. NOTES.md says that "overwriting a document with another is a large deletion, unless it has under 5 lines and under about 200 bytes". A mask or a tile map in one line of JSON looks like this.
- Seen: the save reported no deletion, and `budget` printed `dropped backup 1 to meet the budget`. That was the only copy of v1.

**3. Lowering the budget takes minutes when there are very many backups.**

Take a file of six lines and 90 bytes, in which one line changes each time, with 100,000 backups. They fit the default budget, and `watch` would make them in five weeks for a status file that never rests. (The copies and their index were generated.) Run `keepsave budget FILE 1K`.

- Right: seconds, as for `prune`, which removed 50,000 in 1 second. Every other command on that file has to wait meanwhile.
- Seen: 270 seconds, 167 of them computing. With a 165-byte file, 50,000 took 96 seconds (43 computing), and 5,000 took 2.6 (0.4).

### For the owner to decide
README.md or NOTES.md allows each of these, but each could hurt. All were seen, except the last.

- **Following the advice about a damaged copy can lose the last good one.** Save 100, 101, 10, 11 and 12 lines in turn, and damage backup 2. `list` marks backup 1 "not protected yet", and says of 2 to "put it back or move it away". Once it's moved away, the mark is gone, and `prune FILE 4` removes backup 1 without a warning.
- **`prune` usually exits with 1 while `watch` runs,** which is the ticket's own case. It leaves the backup before the finished draft, and `release` doesn't help. This is an open question in NOTES.md.
- **Small deletions never add up.** Going from 300 lines to 60, 15 at a time, marks and protects nothing.
- **Some sorts aren't scrambles.** Sorting 19 paragraphs (10 KB), or 100 lines that each appear twice, protects nothing. The first was listed as `+0 -0`, like an exact duplicate, and the budget dropped the only unsorted copy of the second.
- **Text that only the file has can vanish unremarked.** Save 500 lines over 30, let another program put the 30 back, and `list` shows `+0 -0`. Under `watch`, a version that lasted 0.7 seconds was missed too.
- **A slow writer causes a false alarm.** A pause of 2 seconds made `watch` keep a half-written file and protect the one before.
- **Rebuilding the index forgets a lot.** The listing no longer says which backups came before a large deletion, so it's easy to release the wrong one. `show` gave out a copy with altered text of the same size. If the newest copy is gone too, its number is used again.
- **The budget isn't the space on the disk.** 50,000 small backups "use 7.9 MiB", and took 208 MiB.
- **A save clears the setuid and setgid bits,** without a word: 2755 became 755. That's safe, but NOTES.md says that the file keeps its permissions.
- **A newest copy that can't be read stops every save and keep,** by NOTES.md. So one bad sector does what rule 8 says that damage mustn't.

## 2027-01-06, second review, at d85b573
The code is the same, so the bugs above still stand. Tried on the built program: failed and repeated restores; unreadable copies; a full disk; a folder of backups that another user owns; ACLs and attributes; `..` through linked folders; a closed standard input; a growing log; up to 30,000 damaged copies; and `watch` with vim, with its own log, with locked or removed backups, and with 2,000 files that vanish at once. In 1,193 runs of `save`, `keep`, `restore`, `prune` and `budget`, each with a disk error or a kill at a different system call, no file was torn and no copy from before a deletion was lost.

Disk errors, refusals and the full disk were injected with strace. Running as a second user, a really full disk and a power cut still weren't tried.

### Bugs, worst first
**4. A `restore` that fails can destroy the backup that it was asked to restore.**

    seq 900000 > n; keepsave keep n          # 6 MB, with the default budget
    sed -i 1,15d n; keepsave keep n          # only backup 1 has these 15 lines
    echo more >> n
    (ulimit -f 1000; keepsave restore n 1)   # stands in for a full disk
    keepsave restore n 1

- Right: the first restore fails and leaves backup 1, and the second brings the lines back. The budget could drop that copy in another command, but no owner would want a request to get it back to be what loses it.
- Seen: the first printed `dropped backup 1 to meet the budget`, and then failed without changing the file. The second printed `there is no backup 1`. The 15 lines are now in neither the file nor a backup.
- The same happened with "the disk is full".
- It also happens to backups that start within the budget. Take `seq 600000`, save it without its first 15 lines, and save again with 30 lines added. With writing to the file denied, as for a read-only one, run `restore n 1` twice. Both failed, and the second dropped backup 1.

**5. While standard output is stalled, `watch` ignores a file for over a minute after a keep that drops many backups.**

    for i in $(seq 200 300); do seq $i | keepsave save n; done
    keepsave budget n 100K; mkfifo out; exec 3<> out
    keepsave watch n >&3 2> err &
    sleep 1; timeout 1 cat /dev/zero >&3     # the reader has fallen behind
    seq 15000 > n; sleep 3                   # a big paste, so 75 backups are dropped
    seq 15100 > n; sleep 60; seq 3 > n
    timeout 3 cat <&3 > /dev/null; kill $!; wait $!; keepsave list n

- Right: the 15,100 lines, which rested for a minute, are kept and then protected. NOTES.md says that "`watch` goes on if nobody reads its output". With a budget of 10M, where nothing is dropped, that's what happens.
- Seen: the last two backups have 15,000 lines and 3. The version from just before the deletion is lost, nothing says so, and `watch` exits with 0.
- Unlike bug 1, this needs no complaint. Standard error was a plain file, and stayed empty.

### For the owner to decide
README.md or NOTES.md allows each of these, or says nothing against it, but each could hurt. All were seen.

- **The budget can drop the only copy of a paragraph, and keep two identical copies.** Add a paragraph of 1,850 bytes on one line to a 5 KB file, delete it in the next save, and fix typos before and after. Its copy went first, since a paragraph counts as one line and a typo as two.
- **`watch` doesn't notice that the backups are gone.** Remove FILE.backups, as `git clean` would, and it makes no new copy and says nothing. A deletion of 97 of 100 lines, four seconds later, was lost.
- **`sed -i` over a whole project damages the backups too,** although they're read-only. So the mistake that hurts the file can take every copy with it.
- **As `watch` starts, one file's locked backups hold up the files after it.** With a.backups locked for 10 seconds, `watch a b` missed b's contents from before a deletion. SIGTERM had to wait for the lock too.
- **Files that vanish together hold up the others.** Removing 200 watched files from a folder of 50,000 delayed another file's keep by over 7 seconds. Removing 2,000 made it miss a version that lasted 3 seconds. With a limit of 1,024 open files, that run also reported "too many files are open", and then recovered.
- **On a disk that's completely full, a protected backup can't be given up.** `release` fails, so `prune` and `budget` leave it. It has to be removed by hand.
- **One old copy that can't be read can stop all the thinning.** Every save then printed `saved` and exited with 1, and 40 copies piled up in a budget that holds about five. `list` printed no rows, so it couldn't help to find a good one.
- **A link that replaces the file hides its backups.** After a mistaken `ln -sf other n`, `list n` shows other's backups without saying so, and `restore n 1` overwrites other.
- **Two files can share one folder of backups unawares.** With a.backups and b.backups both linked to it, `restore b 1` gave b the contents of a.
- **A save can replace the file, and report only a failure.** That happens if the sync after the rename fails. The old contents are safe, but someone who repeats an edit will apply it twice.
