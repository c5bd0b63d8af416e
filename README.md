# keepsave

keepsave is a save command for Linux. Whenever it saves a file, it first keeps the old contents as a numbered backup, so that you can undo a mistake long after you made it. When the backups outgrow their budget of space, it drops near duplicates. It never drops the copy from just before a large deletion or a scramble, such as an accidental sort, until you release that copy. It can also watch files, and back up what your editor saves.

## Saving a file and getting it back
Build it with `stet build`, and copy tmp/main to a folder on your PATH as `keepsave`. Then try this in an empty folder. `save` takes the new contents from standard input.

    seq 100 > notes
    seq 101 | keepsave save notes    # keeps the old contents as backup 1
    seq 10 | keepsave save notes     # a large deletion, so backup 2 is protected
    seq 11 | keepsave save notes
    keepsave list notes

```text
backup  kept at               size  lines  added  lost
     1  2027-01-06 09:00:00  292 B    100     +1    -0
     2  2027-01-06 09:00:05  296 B    101     +0   -91  large deletion: 91 of 101 lines vanished (protected)
     3  2027-01-06 09:00:09   21 B     10     +1    -0
  file                        24 B     11
backups use 609 B, within the budget of 10.0 MiB
```

Each row shows the lines that were added and lost after that backup. The 91 lines that vanished are still in backup 2, and you can get them back however small the budget is.

    keepsave budget notes 100        # drops backup 1, and keeps 2 although it's over budget
    keepsave show notes 2            # prints it
    keepsave restore notes 2         # saves it as notes, and keeps what that replaces
    keepsave release notes 2         # now the budget may drop it, and does

If you save from an editor, use [`keep` or `watch`](#with-an-editor). To remove old backups yourself, use [`prune`](#clearing-out-a-finished-draft).

## What's proved and what's only tested
These are the main things that Stet's compiler proves of each command, for every input. It trusts the standard library to write, sync and lock files as it says, and it knows nothing of other programs.

- Your file is replaced only after the contents that were read from it are safely on the disk. A save that succeeds is on the disk too, and so is a backup that `keep` or `watch` reports.
- A new backup's number is above every number in the index, which is keepsave's record of the backups.
- Before any backup is added or removed, the file is compared with the newest good one. If the counts show a large deletion or a scramble that you haven't released, that backup is protected.
- Only the budget and `prune` remove backups, and neither removes a protected one. Only `release` ends a protection, as long as the copy is there.
- The budget drops nothing while the backups fit, and `prune` never removes the backup that you name or a later one.
- A restore that doesn't replace your file leaves the backup that you asked for.
- `keep`, `watch` and `prune` never write to your file.

The proofs rely on some jobs that are only tested: counting what vanished and whether that's a large deletion, ranking the near duplicates, telling a damaged copy from a good one, and reading the index back. Surviving a crash, running several commands at once, when `watch` keeps a file, and everything that's printed are also only tested. [The last section](#the-proofs-and-tests-in-detail) says just where each proof stops.

To check all of this, run `stet prove --thorough` and then `stet test --thorough --scripts`. The test scripts need python3.

## More about the commands
`save` reads the file that `--from` names, if you give one. A budget is a size such as `500K` or `2G`, and starts at 10 MiB for each file. `save`, `keep`, `restore`, `release` and `budget` all meet it before they succeed. A save or a keep also meets it before it adds a backup, so saves that keep failing don't pile up copies.

`list` and `show` change nothing. In a listing, each row's added and lost lines lead to the next good row. A deletion or a scramble that another program made is marked "not protected yet" until you run `keep`, `watch`, `save`, `restore`, `release`, `budget` or `prune`.

The backups of FILE are plain files in the folder FILE.backups, beside their index, index.json. Only the user who owns that folder may run the commands that change it, though root may use `list` and `show`.

The exit code is 0 for success, and 2 for a mistake in the command line. It's 1 for a failure, a listing with a damaged copy, or a prune that left an older backup.

## With an editor
`keepsave keep notes` backs up the file as it stands. `watch` does that for one or more files, and again whenever they change. Neither writes to your file. Here `echo` and `sed` stand in for your editor.

    seq 30 > essay
    echo milk > todo
    keepsave watch essay todo > watch.log 2>&1 &    # or in another terminal, without the log
    sleep 3; echo 31 >> essay
    sleep 3; sed -i 4,31d essay                     # a large deletion
    kill $!; wait $!                                # keeps each file a last time
    cat watch.log

```text
essay: kept the file as backup 1
todo: kept the file as backup 1
watching
essay: kept the file as backup 2
essay: large deletion: 28 of 31 lines vanished, so backup 2 is protected
essay: kept the file as backup 3
```

`keepsave restore essay 2` then undoes that deletion. It can run while the watch does, as any command can. If the newest backup is good and already has the file's contents, no command makes a second copy.

A file is kept once it has changed and then been still for a second, or every 30 seconds if it never rests. One that's empty, half written or missing for under a second on the way isn't a deletion. A failure after `watching` is reported once, and tried again until it passes. Ctrl-C, SIGTERM or SIGHUP stops the watch, and it exits with 1 if a last keep failed.

If FILE.backups or its newest copy goes, as after `git clean`, the file is kept again within 3 seconds. Files are also kept while nobody reads the output, as in a paused terminal. The lines wait for the reader, though some may be left out after a long stall or as the watch stops.

`watch` has these limits:
- **A short-lived version can be missed.** If you save again within about a second, or while a large file is still being kept, only the later version may be kept.
- **A slow writer's file can be kept half written,** if it pauses for a second, or is still writing after 30 seconds or as the watch starts or stops. That can count as a large deletion.
- It sees a change by the file's size, times and identity. A write that leaves those alone, as one through a memory map or on a FAT disk can, waits for the next change or the last keep.
- It's held up by locked backups as it starts, and by many files that vanish together.

## Clearing out a finished draft
`prune` removes the backups before a number, oldest first, whatever the budget.

    seq 100 > draft
    for n in 101 102 103 104 105; do seq $n | keepsave save draft; done
    keepsave prune draft 5

```text
removed backup 1
removed backup 2
removed backup 3
removed backup 4
```

Backup 5 and the later ones stay, with their numbers. If backup 5 doesn't exist or is damaged, `prune` fails as `show` does, and removes nothing.

If it has to leave an older backup, it names that one on standard error, goes on, and exits with 1. It leaves these:
- **A protected backup,** even if `prune` is the first to notice its deletion or scramble. Release it, and prune again.
- **The one that undoes the latest save.** If `keep` or `watch` has just kept your draft as backup 5, that's backup 4. Prune again once the file has changed.
- **A damaged copy,** or one that the disk won't remove.
- **A copy that can't be read,** and the good one on each side of it. If that copy has to be compared, as the newest does, `prune` fails before it removes anything.

## What stays and what goes
- **A large deletion** is a save that does any of the following. A changed line counts as one lost and one added. A line that only moved counts as neither.
  - It loses 20 lines or more, or at least 5 that are a quarter of the file.
  - It loses about 2,000 bytes of text, or 200 that are half of the file, however much it adds. Text that lives on in an edited line isn't lost.
  - It loses any line, and shrinks the file by 2,000 bytes or by half.
- **A scramble** is a save in which 20 lines or more change order, and it protects the copy as a large deletion does. Only lines that appear exactly once in each of the two copies are followed, so repeated lines aren't. A line has changed order if the next such line after it is a different one, so moving one block is never a scramble. A save that's both is called a large deletion.
- **Protected backups and the newest one always stay,** even over budget. So does the one that undoes the latest save, which is the good one before the newest if a keep or an unfinished save added that. It stays until the file changes again.
- **A backup that you're restoring stays until the file has been replaced,** however often the restore fails. Afterwards, or in another command, it may go as usual.
- **Of the rest, the least distinctive goes first.** That's the one with the fewest lines added and lost between it and its nearer neighbor. In a tie it's the one that's closer to its other neighbor, and then the older. The copies that this brings together are measured again before the next is chosen.
- **A damaged copy,** one that has changed since it was kept, is never shown, restored or dropped. It keeps its protection and counts toward the budget at its recorded size, until you put it back or move it away. Other commands work around it, and name it on standard error if they meet it. They compare the good copies on either side of it, and protect the earlier one if that shows a large deletion or a scramble. `list` marks it `damaged`, with `?` for its counts, and exits with 1.
- **If you move a copy away or remove it,** damaged or not, the good copies on either side are compared in the same way. That's done once, so a release lasts. It isn't done for what `prune` or the budget removes, unless that command was interrupted.

## Limits
- Lowering the budget takes minutes with 100,000 backups.
- The ranking counts lines, so the only copy of a one-line paragraph can go before one of two identical copies.
- Running `sed -i` over a whole project damages the copies too, although they're read-only.
- A link that replaces the file hides its backups, and two files can share a linked folder of backups unawares.
- `release` fails on a completely full disk.
- A save whose last sync fails has replaced the file, but reports only the failure.
- Files are held in memory. Saving one of 200 MB takes about 3 seconds and 1.1 GB. If its lines are very short, or it's all one line, that grows to about 15 seconds and 3 GB. Keeping a changed file costs about the same, and `watch` needs that memory for each file that it's keeping at the time.

NOTES.md has the remaining rules.

## The proofs and tests in detail
### What's proved
Each proof is about one command, or one of the keeps that `watch` makes. It takes the standard library at its word that a durable write, a sync or a lock does its job, and it says nothing of other programs. The proofs also rely on three jobs that are only tested: running the right code for the command that you typed, reading the index and the list of copies back as they were left, and telling a damaged copy from a good one.

- **The old contents come first.** The file is replaced only after the contents that were read from it are safely on the disk, in its own folder of backups. If it was missing, the index has recorded that first. Following a link to the file, and the folder's name, are only tested.
- **A save that succeeds is on the disk,** even if the file already had those contents. That the new contents are the ones that you supplied is only tested.
- **A backup that `keep` or `watch` reports is on the disk,** with the contents that were read from the file. Printing the report is only tested. Nothing is proved about when `watch` keeps a file, or that it goes on doing so.
- **`keep`, `watch` and `prune` never write to your file.** They save and remove files only in its folder of backups.
- **`prune` never removes the backup that you name, or a later one.** It removes none until that one has passed its check and is safely on the disk. That it removes all the older ones that may go, and what it prints, are only tested.
- **A restore that doesn't replace your file leaves the backup that you asked for.** It never removes that copy until the new file is safely on the disk.
- **Numbers rise.** A new backup's number is above every number in the index, and is recorded there before the copy is written. If you remove the index, a number whose copy is gone may be used again.
- **It looks for a deletion or a scramble first.** Before a backup is added, dropped or pruned, the file is compared with the newest good copy. If the counts show a large deletion or a scramble, that backup is protected. The counting, and a large deletion's exact thresholds, are only tested, so it isn't proved that every real one is found.
- **Only a release makes an exception to that.** If you've released that backup, it's protected again when the deletion or the scramble grows, or comes again after the file has matched the backup. Noticing that match is only tested.
- **A protection lasts.** It stays in the index until you give its number to `release`, or its copy has gone from the disk.
- **Only the budget and `prune` remove backups.** Neither removes one that's protected, one that's known to be damaged, the newest good one, or the one that's marked as undoing the latest save. Marking the right one is only tested, and so it isn't proved that you can always undo a save.
- **No copy goes for resembling a damaged one.** The budget drops a copy only after it and its neighbors have passed their check.
- **A copy that's found to have changed doesn't stop** a save, a keep, `release`, `budget` or `list`. What they then print is only tested. A copy that the disk can't read is different, and can stop them. If it's the newest, you can't save until it can be read or you move it away.
- **The budget drops what it must, and no more.** It drops nothing while the backups fit. Otherwise it drops the lowest ranked of those that may go, until they fit or nothing more may go. A restore passes over its own backup, and that this ends once the file is replaced is only tested. The budget is also met before a backup is added, unless the disk gives an error. The ranking itself, and that `save`, `keep`, `restore`, `release` and `budget` meet it as they finish, are only tested.
- **The code that keeps watched files never writes to an output itself.** It queues its lines. That delivering them holds nothing up is only tested.
- **Only its owner changes a folder of backups,** and locks it first. No command opens one until it has passed the library's test for a folder that another user planted.

### What's checked on each run
- The index's form is checked each time it's read, and one that fails stops the command before it changes the file or a backup. It has no checksum, so an edit that leaves it well formed is believed.
- A copy is checked each time it's read, against the size and the CRC-32C in the index. That's meant for accidents, and not for forgery.

### What's only tested
The tests check each of these, and no proof does.
- The proved steps survive a kill, a power cut or a failing disk. Those are simulated at each file operation, and the built program is also killed for real.
- The index and the list of copies read back as they were left, which carries the numbers and protections from one command to the next.
- Commands that run at once act as if they took turns, and a save notices another program's write.
- `list` checks every copy, `prune` checks every older one, and a save refuses to overwrite a copy or an index.
- A deletion or a scramble is found across a damaged copy. Each such copy that's met is named once, and one that's put back is an ordinary backup again.
- A deletion or a scramble is also found across a copy that went by hand, and not across one that `prune` or the budget removed.
- `watch` notices when its backups go, and goes on while an output is stalled. The built program is tried with stalled pipes, terminals and sockets.
- A backup is called protected only once the index says so.
- `watch` keeps files, prints, retries and stops as described above, and is idle while nothing changes. That's tested in simulated time, and the built program is also tried with real signals and a terminal that goes away.
- The newest backup is used again when it can be.
- `list` and `show` change nothing, and `release` ends each protection that it's asked to.
- The line counts, the thresholds, the ranking and the listing agree with examples and a plain model. The model's runs include keeps, prunes, killed saves, damaged copies, and edits, reorderings and removals by other programs.
