# Notes

## Open questions
Each has the answer that the program uses for now.

- **Should moving away a copy that's already known to be damaged judge its neighbors again?** It doesn't, even if they've changed since, because they were judged when the damage was found. The alternative could protect a backup for a deletion that has been released.
- **May a restore drop its backup if the file already has those contents?** It doesn't, by rule 13, so it can end over budget. The alternative is to count that as having replaced the file.

## Rules that must always hold
1. My file is never replaced until its old contents are safely on the disk.
2. Backup numbers only rise. No number is ever used twice, even after a crash.
3. The copy from just before a large deletion or a scramble stays until I release it, even over budget, whether a save or my editor made it. So does any backup that I'm told is protected.
4. I can always undo my latest save.
5. Nothing is dropped while my backups fit the budget. When they don't, the least distinctive goes first, until they fit or nothing more may go.
6. After a crash, my file is the old one or the new one, and each backup is whole.
7. A backup gives back what was kept, or says that it can't.
8. A damaged copy never keeps me from saving, or from finding and restoring a good one.
9. No other user's command changes my backups, not even root's.
10. `keep`, `watch` and `prune` never write to my file.
11. When I'm told that a backup has my contents, they are whole and safely on the disk.
12. `prune` never removes backup NUMBER or a later one.
13. A restore that doesn't replace my file leaves the backup that I asked for.
14. Moving a damaged copy away never costs a good one the protection that it was due.
15. `watch` keeps my files whether or not anyone reads what it says.

## Other rules
- Each save is judged alone, so small deletions don't add up to a large one.
- Text that was replaced counts as lost, so overwriting a document with another is a large deletion, unless it has under 5 lines and under about 200 bytes.
- A save keeps only the old contents. If another program wipes what the latest save added before `keep` or `watch` has kept it, that text is in no backup, and the listing doesn't show that it vanished.
- If a save is killed just after it replaces the file, the next command finds its large deletion or scramble. If enough has been put back by hand by then, it no longer counts.
- Space runs short when a file's backups are over their budget. On a full disk a save or a keep fails, and drops nothing to make room.
- If another program writes to the file during a save, the save fails and leaves that program's work in place. But a write in the instant between the last check and the rename can't be seen, and is lost.
- Saving the contents that the file already has makes no backup. Nor does saving a file that doesn't exist yet.
- Lost text is counted by cutting the lost lines into pieces of 16 bytes, and looking for each in the added lines. So rewrapping long paragraphs can count as a large deletion.
- A deletion or a scramble that another program made is noticed by the next `keep`, `watch`, `save`, `restore`, `release`, `budget` or `prune`, which protects the newest backup. Until then, `list` marks it "not protected yet". A missing file counts as an empty one. Text that was never in a backup can't be recovered.
- A release covers the deletion or the scramble as it stood. The backup is protected again if, before the next save, the file shows a large deletion of more lines or more bytes than that, or a scramble of more lines. Once `keep`, `watch`, `save` or `restore` has found that the file matches the newest good backup again, any large deletion or scramble is a new one. `release`, `budget`, `prune` and `list` don't look for that.
- `keep`, `watch`, `save` and `restore` make no second copy of the newest backup if it's good. If it's damaged they add one, even if the good one before it has the same contents.
- When a keep adds a backup, the good one before it stays, even over budget, until the file changes again. That's the one that undoes the latest save, so a mere duplicate of the new backup is passed over. If it's damaged or removed meanwhile, the good one before it stays instead.
- `release` takes several numbers, and releases none if one doesn't exist.
- `prune` isn't a release. It names a protected backup, leaves it, goes on, and exits with 1.
- `prune` leaves the backup that undoes the latest save. So when `keep` or `watch` has just kept the finished draft as backup NUMBER, the one before it stays until the file has changed again, and `prune` exits with 1.
- `prune` leaves an older copy that it can't read, and the good one on each side of it, as the budget does. The copy may be damaged, so the one before it may be due a protection.
- A `prune` that refuses its NUMBER notices and records nothing. A damaged copy after NUMBER is named if it's met, and doesn't change the exit code.
- A `prune` that's interrupted may leave any of the older backups, and running it again finishes the job, apart from any that this has protected.
- `keep`, `save`, `restore`, `release` and `budget` all meet the budget before they succeed. A save or a keep also meets it before it adds a backup, so saves that keep failing don't pile up copies. `list` and `show` change nothing.
- Until a restore has safely replaced the file, its budget passes over that backup as over a protected one. That includes a restore that finds the file already has those contents. Afterwards, or in another command, the backup may go as usual.
- A `budget` that fails after dropping a backup has still set the budget.
- The budget counts the bytes in the copies, and not the index or the disk's overhead.
- A save that fails or is interrupted may leave a spare backup, or a gap in the numbers. A spare doesn't take the place of the backup that undoes the last finished save, so both stay, as after a keep, until the file changes again. If a command prints `saved` and then fails, the file was replaced, and the next one finishes the thinning.
- A symbolic link is followed, and its target has the backups. The file keeps its permissions, but its other hard links keep the old contents. Folders, pipes and devices are refused, and so is a number or index.json in a folder whose name ends in .backups.
- FILE.backups is private to the user who made it, and the copies are read-only. A missing file that's restored is private too.
- In a folder that other users can write to, every command refuses a FILE.backups that's a link or belongs to another user. That includes root's `list` and `show`. Elsewhere, a FILE.backups that's a link belongs to whoever owns its target.
- A copy that was taken in without an index entry, or kept before there were checksums, has only its size checked, until a keep or a save finds that it matches the file. One that has become a folder, a link or a pipe is damaged.
- A copy that can't be read isn't damaged, since it may not have changed and the trouble may pass. A disk error or "access is denied" stops `list`, and any command that needs that copy, which for the newest is even `save` or `keep`. So a copy that root has left in a user's folder has to be given to them or moved away.
- Root may make the first backup of another user's file. FILE.backups is then root's, so the user's commands are refused until it's given to them.
- Of the saves from before scrambles were counted, only the latest is searched for one, when the newest copy is next compared with the file. An earlier sort stays unprotected.
- Only `list` reads every copy. The other commands that compare them meet the newest good one, those with a new neighbor, one that's about to be dropped and its neighbors, the one after a backup that's being released, those up to the NUMBER that `prune` is given, and those already known to be damaged. So a deletion or a scramble that `list` finds across a damaged copy stays "not protected yet" until a command meets that copy, which it does before dropping either neighbor.
- While the newest backup is damaged, the newest good one stays too, even over budget.
- The good copies on either side of a damaged one are judged when the damage is found, and not again as their neighbors are dropped. A protection that this gives lasts until it's released, even if the damaged copy is put back.
- A copy that's put back is judged against the next good one if it was the newest good one when its damage was found, or if other damaged copies lie between them. It's also judged across a neighbor that was removed by hand meanwhile.
- A damaged copy's remark goes on with its usual one, as in `damaged; large deletion: 40 of 46 lines vanished (protected)`.
- A copy that's moved away or removed by hand is forgotten, and its number stays used. The good copies on either side are judged as across a damaged one, with the same messages and marks. They're judged once, so not again if a command other than `list` or `show` had already found that copy damaged and judged its neighbors.
- What `prune` or the budget removes causes no judging. But a command that's killed, or can't write the index, may leave a copy that seems to have been removed by hand, and so an extra protection.
- A copy that isn't in index.json is taken in and protected, so removing a damaged index rebuilds it, with the default budget and numbers that carry on from the highest copy.
- Commands on the same file wait for each other, with no time limit.
- The listing's times are local. Each is when the copy was made, and doesn't change when a later command uses that copy.
- `watch` tries every file before it exits for a failure at the start. It follows a link afresh at each keep.
- `watch` may have to keep a file in the middle of an editor's save: as it starts or stops, and every 30 seconds for a file that never rests. If the file is then missing, or shows a large deletion or a scramble, it gets one more second to come right, and is then kept as it stands.
- If FILE.backups or its newest copy goes, `watch` keeps the file again within 3 seconds, whether or not it has changed. Without the folder, the numbers and the budget start afresh. It creates nothing if the file is gone too. It only looks at names, so it doesn't notice a copy that's damaged in place until the next keep.
- However either output stalls, `watch` keeps every file, and stops on a signal, at most 3 seconds later than it otherwise would. A reader that keeps up gets every line, in order, even while the other output is stalled.
- Lines wait for a stalled reader. Once 1,000 are waiting and it has taken none for 10 seconds, later ones are left out, except a complaint that isn't already waiting. So a failure is reported once the reader is back, even if it has since passed. As `watch` exits, it leaves out whatever isn't taken within 2 seconds. None of that changes its exit code.
- If a file is overwritten so fast that it changes during every read, `keep` fails. `watch` reports that and tries again, so it may take more than 30 seconds.
- `watch` tries a failed keep again every 2 seconds. It reports each kind of failure once, until a keep of that file passes.
- After `watching`, a keep that finds its contents already kept says nothing of the budget or of damaged copies. It still says so if it drops or protects a backup.
