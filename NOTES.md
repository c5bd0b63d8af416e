# Notes

## Open questions
SPEC.md leaves these open. Each has the answer that the program uses for now.

- **How large is a large deletion?** A save that loses 20 lines or more, or at least 5 lines that are a quarter of the file. So that files with few, long lines are covered too, it's also one that loses any line and shrinks the file by 2,000 bytes or by half. Lines that were replaced count as lost, so overwriting a document with another is a large deletion.
- **Do many small deletions add up to a large one?** No, each save is judged alone. Otherwise every old copy would end up protected as a document drifts, and the budget would mean nothing.
- **What does "when space runs short" mean?** That a file's backups are over their budget. On a full disk a save fails, and drops nothing to make room.
- **May the budget drop the backup that a save has just made?** No, the newest backup always stays, even over budget.

## Rules that must always hold
1. My file is never replaced until its old contents are safely on the disk.
2. Backup numbers only rise. No number is ever used twice, even after a crash.
3. The copy from just before a large deletion stays until I release it, even over budget.
4. I can always undo my latest save.
5. Nothing is dropped while my backups fit the budget. When they don't, the least distinctive goes first, until they fit or nothing more may go.
6. After a crash, my file is the old one or the new one, and each backup is whole.
