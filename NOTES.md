# Notes

## Rules that must always hold
1. My file is never replaced until its old contents are safely on the disk.
2. Backup numbers only rise. No number is ever used twice, even after a crash.
3. The copy from just before a large deletion or a scramble stays until I release it, even over budget, whether a save or my editor made it. So does any backup that I'm told is protected. Moving a damaged copy away never costs a good one the protection that it was due.
4. I can always undo my latest save.
5. Nothing is dropped while my backups fit the budget. When they don't, the least distinctive goes first, until they fit or nothing more may go.
6. After a crash, my file is the old one or the new one, and each backup is whole.
7. When I'm told that a backup has my contents, they are whole and safely on the disk. A backup gives back what was kept, or says that it can't.
8. A damaged copy never keeps me from saving, or from finding and restoring a good one.
9. No other user's command changes my backups, not even root's.
10. `keep`, `watch` and `prune` never write to my file.
11. `prune` never removes backup NUMBER or a later one.
12. A restore that doesn't replace my file leaves the backup that I asked for, even over budget. That includes a restore that finds the file already has those contents.
13. `watch` keeps my files whether or not anyone reads what it says.

## Other rules
These are the ones that neither SPEC.md nor README.md gives.

### Saving and keeping
- A save keeps only the old contents, so text that was never in a backup can't be recovered. If another program wipes what the latest save added before `keep` or `watch` has kept it, the listing doesn't show that it vanished.
- Saving the contents that the file already has makes no backup. Nor does saving a file that doesn't exist yet.
- If the newest backup is damaged, `keep`, `watch`, `save` and `restore` add one, even if the good one before it has the same contents.
- If another program writes to the file during a save, the save fails and leaves that program's work in place. But a write in the instant between the last check and the rename can't be seen, and is lost.
- A save that fails or is interrupted may leave a spare backup, or a gap in the numbers. If a command prints `saved` and then fails, the file was replaced, and the next one finishes the thinning.
- Commands on the same file wait for each other, with no time limit.
- The listing's times are local. Each is when the copy was made, and doesn't change when a later command uses that copy.

### Large deletions, scrambles and releases
- Each save is judged alone, so small deletions don't add up to a large one. A missing file counts as an empty one.
- Lost text is counted by cutting the lost lines into pieces of 16 bytes, and looking for each in the added lines. So overwriting a document with another is usually a large deletion, unless it has under 5 lines and under about 200 bytes, and rewrapping long paragraphs can count as one. But overwriting one long line of repetitive data may not count, since its pieces turn up in the new line.
- If a save is killed just after it replaces the file, the next command finds its large deletion or scramble, as it would another program's, and protects the newest backup. If enough has been put back by hand by then, it no longer counts.
- Of the saves from before scrambles were counted, only the latest is searched for one, when the newest copy is next compared with the file. An earlier sort stays unprotected.
- `release` takes several numbers, and releases none if one doesn't exist.
- A release covers the deletion or the scramble as it stood. It has grown if, before the next save, the file shows a large deletion of more lines or more bytes than that, or a scramble of more lines. Only `keep`, `watch`, `save` and `restore` notice that the file matches the newest good backup again, which makes any later one new.

### The budget and `prune`
- The budget counts the bytes in the copies, and not the index or the disk's overhead. A full disk isn't a reason to drop any, so a save or a keep then fails.
- A `budget` that fails after dropping a backup has still set the budget.
- The backup that undoes the latest save is never a mere duplicate of the one that a keep or an unfinished save added. If it's damaged or removed, the good one before it stays instead, as the newest good one does while the newest is damaged.
- A `prune` that refuses its NUMBER notices and records nothing. A damaged copy after NUMBER is named if it's met, and doesn't change the exit code.
- A `prune` that's interrupted may leave any of the older backups, and running it again finishes the job, apart from any that this has protected.

### Damaged and missing copies
- A copy that has become a folder, a link or a pipe is damaged. One that was taken in without an index entry, or kept before there were checksums, has only its size checked, until a keep or a save finds that it matches the file.
- A copy that can't be read isn't damaged, since it may not have changed and the trouble may pass. A disk error or "access is denied" stops `list`, and any command that needs that copy. The budget needs it to drop either neighbor. So a copy that root has left in a user's folder has to be given to them or moved away.
- Only `list` reads every copy. The other commands that compare them meet the newest good one, those with a new neighbor, one that's about to be dropped and its neighbors, the one after a backup that's being released, those up to the NUMBER that `prune` is given, and those already known to be damaged. So a deletion or a scramble that `list` finds across a damaged copy stays "not protected yet" until a command meets that copy, which it does before dropping either neighbor.
- A damaged copy's remark goes on with its usual one, as in `damaged; large deletion: 40 of 46 lines vanished (protected)`.
- The good copies on either side of a damaged one are judged once, when a command other than `list` or `show` finds the damage. They aren't judged again as their neighbors are dropped, or when that copy is moved away, even if they've changed since. A protection that this gives lasts until it's released, even if the damaged copy is put back.
- A copy that's put back is judged against the next good one if it was the newest good one when its damage was found, or if other damaged copies lie between them. It's also judged across a neighbor that was removed by hand meanwhile.
- A copy that's moved away or removed by hand is forgotten, and its number stays used. One that `prune` or the budget removed can seem to have gone that way if the command was killed or couldn't write the index, which may cost an extra protection.
- A copy that isn't in index.json is taken in and protected, so removing a damaged index rebuilds it, with the default budget and numbers that carry on from the highest copy.

### Links, permissions and owners
- A symbolic link is followed, and its target has the backups. Folders, pipes and devices are refused, and so is a number or index.json in a folder whose name ends in .backups.
- The file keeps its permissions, except that a save clears the setuid and setgid bits. Its other hard links keep the old contents.
- FILE.backups is private to the user who made it, and the copies are read-only. A missing file that's restored is private too.
- In a folder that other users can write to, every command refuses a FILE.backups that's a link or belongs to another user. That includes root's `list` and `show`. Elsewhere, a FILE.backups that's a link belongs to whoever owns its target.
- Root may make the first backup of another user's file. FILE.backups is then root's, so the user's commands are refused until it's given to them.

### Watching
- `watch` tries every file before it exits for a failure at the start. It follows a link afresh at each keep.
- `watch` may have to keep a file in the middle of an editor's save: as it starts or stops, and every 30 seconds for a file that never rests. If the file is then missing, or shows a large deletion or a scramble, it gets one more second to come right, and is then kept as it stands.
- When `watch` keeps a file again because FILE.backups has gone, the numbers and the budget start afresh. It creates nothing if the file is gone too. It only looks at names, so it doesn't notice a copy that's damaged in place until the next keep.
- `watch` tries a failed keep again every 2 seconds, and reports each kind of failure once, until a keep of that file passes. A keep fails if the file changes during every read, so one that's overwritten that fast may wait more than 30 seconds.
- After `watching`, a keep that finds its contents already kept says nothing of the budget or of damaged copies. It still says so if it drops or protects a backup.
- However either output stalls, `watch` keeps every file, and stops on a signal, at most 3 seconds later than it otherwise would. A reader that keeps up gets every line, in order, even while the other output is stalled.
- Once 1,000 lines are waiting and their reader has taken none for 10 seconds, later ones are left out, except a complaint that isn't already waiting. So a failure is reported once the reader is back, even if it has since passed. As `watch` exits, it leaves out whatever isn't taken within 2 seconds. None of that changes its exit code.
