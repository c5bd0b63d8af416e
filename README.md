# keepsave

A save command for Linux that keeps a file's old contents as numbered backups. When they outgrow their budget it drops near duplicates, but never the copy from just before a large deletion.

Build it with `stet build`, and copy tmp/main to a folder on your PATH as `keepsave`.

    seq 100 > notes
    seq 101 | keepsave save notes    # keeps the old contents as backup 1
    seq 10 | keepsave save notes     # a large deletion, so backup 2 is protected
    seq 11 | keepsave save notes
    keepsave list notes

```text
backup  replaced at           size  lines  added  lost
     1  2027-01-06 09:00:00  292 B    100     +1    -0
     2  2027-01-06 09:00:05  296 B    101     +0   -91  large deletion: 91 of 101 lines vanished (protected)
     3  2027-01-06 09:00:09   21 B     10     +1    -0
  file                        24 B     11
backups use 609 B, within the budget of 10.0 MiB
```

Each row's added and lost lines lead to the row below it.

    keepsave budget notes 100        # drops backup 1, and keeps 2 although it's over budget
    keepsave show notes 2            # prints it
    keepsave restore notes 2         # saves it as notes, and keeps what that replaces
    keepsave release notes 2         # now the budget may drop it, and does

`save` reads standard input, or the file that `--from` names. A budget is a size such as `500K` or `2G`, and starts at 10 MiB for each file. The exit code is 0 for success, 1 for a failure and 2 for a mistake in the command line. The backups of FILE are plain files in the folder FILE.backups.

## What stays and what goes
- **A large deletion** is a save that loses 20 lines or more, or at least 5 that are a quarter of the file, or that loses any line and shrinks the file by 2,000 bytes or by half. A changed line counts as one lost and one added. A line that only moved counts as neither.
- **Protected backups and the newest one always stay,** even over budget.
- **Of the rest, the least distinctive goes first.** That's the one with the fewest lines added and lost between it and its nearer neighbor. In a tie it's the one that's closer to its other neighbor, and then the older. The copies that this brings together are measured again before the next is chosen.

## What's proved
- The file is replaced only after a durable save of the contents that were read from it has succeeded.
- A new backup's number is above every number that the index has recorded, and the index is saved with that number before the copy is written.
- Once a backup is marked as protected, only `release` of that number ends that, unless its copy has gone from the disk. The budget never chooses a protected backup or the newest one, and no backup is removed that the budget didn't choose.
- The budget chooses nothing while the recorded sizes fit, and while they don't it chooses one as long as any may go. Its choice ranks lowest among those. The ranking itself, and that each command keeps choosing until it's done, are only tested.
- A change that's measured as a large deletion protects the newest backup, unless one was already recorded for it. Measuring, and that each save is measured, are only tested.

## What's only tested
- That those steps survive a kill, a power cut or a failing disk. Those are simulated at each file operation, and the built program is also killed for real.
- That the index and the list of copies read back as they were left, which carries the numbers and protections from one command to the next.
- That commands which run at once act as if they took turns, and that a save notices another program's write.
- The line counts, the thresholds, the ranking and the listing, against examples and a plain model.

The index is checked each time it's read, and a damaged one stops the command before it changes the file or a backup.

Files are held in memory. Saving one of 200 MB takes about 3 seconds and 1.1 GB.
