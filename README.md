# keepsave

A save command for Linux that keeps a file's old contents as numbered backups. When they outgrow their budget it drops near duplicates, but never the copy from just before a large deletion or a scramble, such as an accidental sort. It can also watch files, and back up what your editor saves.

Build it with `stet build`, and copy tmp/main to a folder on your PATH as `keepsave`.

    seq 100 > notes
    seq 101 | keepsave save notes    # keeps the old contents as backup 1
    seq 10 | keepsave save notes     # a large deletion, so backup 2 is protected
    seq 11 | keepsave save notes
    keepsave list notes

```text
backup  kept at               size  lines  added  lost
     1  2027-01-06 09:00:00  292 B    100     +1    -0
     2  2027-01-06 09:00:05  296 B    101     +0   -91  large deletion: 91 of 101 lines vanished (protected)
     3  2027-01-06 09:00:09   21 B     10     +1    -0
  file                        24 B     11
backups use 609 B, within the budget of 10.0 MiB
```

Each row's added and lost lines lead to the next good row. A deletion or a scramble that another program made is marked "not protected yet" until you run `keep`, `watch`, `save`, `restore`, `release`, `budget` or `prune`.

    keepsave budget notes 100        # drops backup 1, and keeps 2 although it's over budget
    keepsave show notes 2            # prints it
    keepsave restore notes 2         # saves it as notes, and keeps what that replaces
    keepsave release notes 2         # now the budget may drop it, and does

`save` reads standard input, or the file that `--from` names. A budget is a size such as `500K` or `2G`, and starts at 10 MiB for each file. The exit code is 0 for success, 1 for a failure, a listing with a damaged copy or a prune that left an older backup, and 2 for a mistake in the command line. The backups of FILE are plain files in the folder FILE.backups. Only the user who owns that folder may run `keep`, `watch`, `save`, `restore`, `release`, `budget` or `prune` on it, though root may use `list` and `show`.

## With an editor
`keepsave keep notes` backs up the file as it stands. `watch` does that for one or more files, and again whenever they change. Neither writes to your file.

    keepsave watch notes todo >> watch.log 2>&1 &    # or in another terminal, without the log
    vim notes todo
    kill $!                                          # keeps each file a last time

```text
notes: kept the file as backup 4
todo: kept the file as backup 1
watching
notes: kept the file as backup 5
notes: large deletion: 28 of 31 lines vanished, so backup 5 is protected
notes: kept the file as backup 6
```

`keepsave restore notes 5` then undoes that deletion. It can run while the watch does, as any command can. If the newest backup is good and already has the file's contents, no command makes a second copy.

A file is kept once it has changed and then been still for a second, or every 30 seconds if it never rests. One that's empty, half written or missing for under a second on the way isn't a deletion. A failure after `watching` is reported once, and tried again until it passes. Ctrl-C, SIGTERM or SIGHUP stops the watch, and it exits with 1 if a last keep failed.

If FILE.backups or its newest copy goes, as after `git clean`, the file is kept again within 3 seconds. Files are also kept while nobody reads the output, as in a paused terminal. The lines wait for the reader, though some may be left out after a long stall or as the watch stops.

It has limits:
- **A short-lived version can be missed.** If you save again within about a second, or while a large file is still being kept, only the later version may be kept.
- **A slow writer's file can be kept half written,** if it pauses for a second, or is still writing after 30 seconds or as the watch starts or stops. That can count as a large deletion.
- It sees a change by the file's size, times and identity. A write that leaves those alone, as one through a memory map or on a FAT disk can, waits for the next change or the last keep.

## Clearing out a finished draft
`keepsave prune draft 5` removes the backups before number 5, oldest first, whatever the budget. Backup 5 and the later ones stay, with their numbers. If backup 5 doesn't exist or is damaged, it fails as `show` does, and removes nothing.

```text
removed backup 1
keepsave: left backup 2: it's protected until you release it
removed backup 3
removed backup 4
```

It names each older backup that it leaves on standard error, and then exits with 1. It leaves:
- **A protected backup,** even if `prune` is the first to notice its deletion or scramble. Release it, and prune again.
- **The one that undoes the latest save.** If `keep` or `watch` has just kept your draft as backup 5, that's backup 4. Prune again once the file has changed.
- **A damaged copy,** or one that the disk won't remove.
- **A copy that can't be read,** and the good one on each side of it. If that copy has to be compared, as the newest does, `prune` fails before it removes anything.

## What stays and what goes
- **A large deletion** is a save that does any of the following. A changed line counts as one lost and one added. A line that only moved counts as neither.
  - It loses 20 lines or more, or at least 5 that are a quarter of the file.
  - It loses about 2,000 bytes of text, or 200 that are half of the file, however much it adds. Text that lives on in an edited line isn't lost.
  - It loses any line, and shrinks the file by 2,000 bytes or by half.
- **A scramble** is a save in which 20 lines or more change order, and it protects the copy as a large deletion does. Only lines that appear exactly once in each of the two copies are followed, so repeated lines aren't. A line has changed order if the next such line after it is a different one, so moving one block is never a scramble. A save that's both is called a large deletion.
- **Protected backups and the newest one always stay,** even over budget. So does the one that undoes the latest save, which is the good one before the newest if a keep or an unfinished save added that. It stays until the file changes again.
- **A backup that you're restoring stays until the file has been replaced,** however often the restore fails. Afterwards, or in another command, it may go as usual.
- **Of the rest, the least distinctive goes first.** That's the one with the fewest lines added and lost between it and its nearer neighbor. In a tie it's the one that's closer to its other neighbor, and then the older. The copies that this brings together are measured again before the next is chosen.
- **A damaged copy,** one that has changed since it was kept, is never shown, restored or dropped. It keeps its protection and counts toward the budget at its recorded size, until you put it back or move it away. Other commands work around it, and name it on standard error if they meet it. They compare the good copies on either side of it, and protect the earlier one if that shows a large deletion or a scramble. `list` marks it `damaged`, with `?` for its counts, and exits with 1.
- **If you move a copy away or remove it,** damaged or not, the good copies on either side are compared in the same way. That's done once, so a release lasts. It isn't done for what `prune` or the budget removes, unless that command was interrupted.

## What's proved
Each proof is about one command, or one of the keeps that `watch` makes. It takes the standard library at its word that a durable write, a sync or a lock does its job, and it says nothing of other programs. The proofs also rely on three jobs that are only tested: running the right code for the command that you typed, reading the index and the list of copies back as they were left, and telling a damaged copy from a good one.

- **The old contents come first.** The file is replaced only after the contents that were read from it are safely on the disk, in its own folder of backups. If it was missing, the index has recorded that first. Following a link to the file, and the folder's name, are only tested.
- **A save that succeeds is on the disk,** even if the file already had those contents. That the new contents are the ones that you supplied is only tested.
- **A backup that `keep` or `watch` reports is on the disk,** with the contents that were read from the file. Printing the report is only tested. Nothing is proved about when `watch` keeps a file, or that it goes on doing so.
- **`keep`, `watch` and `prune` never write to your file.** They save and remove files only in its folder of backups.
- **`prune` never removes the backup that you name, or a later one.** It removes none until that one has passed its check and is safely on the disk. That it removes all the older ones that may go, and what it prints, are only tested.
- **A restore that doesn't replace your file leaves the backup that you asked for.** It never removes that copy until the new file is safely on the disk.
- **Numbers rise.** A new backup's number is above every number in the index, and is recorded there before the copy is written. If you remove the index, a number whose copy is gone may be used again.
- **It looks for a deletion or a scramble first.** Before a backup is added, dropped or pruned, the file is compared with the newest good copy. If the counts show a large deletion or a scramble, that backup is protected. The counting, and a large deletion's exact thresholds, are only tested, so it isn't proved that every real one is found.
- **Only a release makes an exception to that.** If you've released that backup, it's protected again when the deletion or the scramble grows, or comes again after the file has matched the backup. Noticing that match is only tested.
- **A protection lasts.** It stays in the index until you give its number to `release`, or its copy has gone from the disk.
- **Only the budget and `prune` remove backups.** Neither removes one that's protected, one that's known to be damaged, the newest good one, or the one that's marked as undoing the latest save. Marking the right one is only tested, and so it isn't proved that you can always undo a save.
- **No copy goes for resembling a damaged one.** The budget drops a copy only after it and its neighbors have passed their check.
- **A copy that's found to have changed doesn't stop** a save, a keep, `release`, `budget` or `list`. What they then print is only tested. A copy that the disk can't read is different, and can stop them. If it's the newest, you can't save until it can be read or you move it away.
- **The budget drops what it must, and no more.** It drops nothing while the backups fit. Otherwise it drops the lowest ranked of those that may go, until they fit or nothing more may go. A restore passes over its own backup, and that this ends once the file is replaced is only tested. The budget is also met before a backup is added, unless the disk gives an error. The ranking itself, and that `save`, `keep`, `restore`, `release` and `budget` meet it as they finish, are only tested.
- **The code that keeps watched files never writes to an output itself.** It queues its lines. That delivering them holds nothing up is only tested.
- **Only its owner changes a folder of backups,** and locks it first. No command opens one until it has passed the library's test for a folder that another user planted.

## What's checked on each run
- The index's form is checked each time it's read, and one that fails stops the command before it changes the file or a backup. It has no checksum, so an edit that leaves it well formed is believed.
- A copy is checked each time it's read, against the size and the CRC-32C in the index. That's meant for accidents, and not for forgery.

## What's only tested
- That those steps survive a kill, a power cut or a failing disk. Those are simulated at each file operation, and the built program is also killed for real.
- That the index and the list of copies read back as they were left, which carries the numbers and protections from one command to the next.
- That commands which run at once act as if they took turns, and that a save notices another program's write.
- That `list` checks every copy and `prune` every older one, and that a save refuses to overwrite a copy or an index.
- That a deletion or a scramble is found across a damaged copy, that each one that's met is named once, and that one that's put back is an ordinary backup again.
- That one is found across a copy that went by hand, and not across one that `prune` or the budget removed.
- That `watch` notices when its backups go, and goes on while an output is stalled. The built program is tried with stalled pipes, terminals and sockets.
- That a backup is called protected only once the index says so.
- When `watch` keeps a file, what it prints, how it retries and stops, and that it's idle while nothing changes. That's in simulated time, and the built program is also tried with real signals and a terminal that goes away.
- That the newest backup is used again when it can be.
- That `list` and `show` change nothing, and that `release` ends each protection that it's asked to.
- The line counts, the thresholds, the ranking and the listing, against examples and a plain model. The model's runs include keeps, prunes, killed saves, damaged copies, and edits, reorderings and removals by other programs.

Files are held in memory. Saving one of 200 MB takes about 3 seconds and 1.1 GB. If its lines are very short, or it's all one line, that grows to about 15 seconds and 3 GB. Keeping a changed file costs about the same, and `watch` needs that memory for each file that it's keeping at the time.
