# Notes

## Open questions about the spec
- **Is `EINVAL` from a folder's sync a failed sync?** The ticket says that any other failed sync is
  "still" exit code 3, but this one never was. It's how a disk says that it can't sync folders, and
  refusing would rule such disks out. So every command goes on, and a new name lasts only as that disk
  makes it.

## Rules that must always hold
1. An identifier returns the last value that I committed under it, whatever was killed, and when.
2. No cell ever belongs to two records, so writing one record never changes another.
3. No other set of sizes, of the number that I allow, would pad my values less than the chosen one.
4. An identifier is never given out twice, and a deleted record never comes back.
5. Retuning changes no identifier and no value. Once it's done, each record is in the smallest
   chosen size that holds it.
6. The waste that's reported is the waste that's there, to the very end of the file of pages.
7. If the files are damaged, I get an error and not a wrong value. The one exception is damage to a
   last commit whose mark a crash has taken, which undoes that commit.
8. Each line that I send a batch gets exactly one reply, in order, and a refused line changes nothing.
9. A backup restores exactly the records that were committed at one moment, under their identifiers,
   or nothing at all. A restored folder is a new record file, and rules 1 and 4 start from its backup.
10. Backing up or restoring never changes a record. A backup is replaced only when I ask for that,
    and is never changed otherwise.
11. At every moment of a replacement, its name holds the whole old file or the whole new backup.
12. Using a hard-linked copy never changes the original's records.
13. A backup never takes the name `journal`, `pages`, `.restored-journal` or `.restored-pages`.
14. Private records stay private through a backup and a restore.

## Other rules that a user would notice
- Identifiers count up from 1. One whose `put` was never committed is given out again.
- A tuning goes by the lengths of the records that exist at the time. Deleted and replaced values
  don't count, so the sizes follow the drift.
- Padding is a cell's size less its value's length. The tuner weighs no other kind of waste.
- A value that's longer than every chosen size gets a cell of the next power of two, or a whole page,
  until a later tuning. So the file may hold more sizes than the number that's allowed.
- Only the caller starts a tuning or a migration.
- A new file has no chosen sizes, and nor has one that was tuned while empty. Its cells are powers
  of two, or a whole page.
- An empty value takes a cell, and no cell is smaller than one byte.
- `tune --sizes N` also sets the number for later tunings. Fewer are chosen if more wouldn't help.
- Tuning again in the middle of a migration is fine. The migration then aims for the new sizes.
- A migration also closes the gaps that deletes left. It may move a record more than once, and counts
  each move. The file of pages can grow for a while, and only shrinks at a checkpoint.
- A migration with no limit ends with a checkpoint if that would shrink the file. One with a limit
  does so only to gain more than half the size of the saved directory.
- A migration stops at a damaged value, until that record is replaced or deleted.
- A batch's first input is its first byte, even if that isn't a whole line. It doesn't look at the
  folder until then, so an idle batch doesn't yet report one that's missing or damaged.
- A checkpoint that's due may come before a refused request. It changes no record, but it can lower
  the report's `free` row.
- A batch isn't a transaction. After a kill, it has made its changes up to some line, which is at
  least the last that it answered.
- A batch whose input is a file reads only as much as the file had when it started.
- A batch refuses a last line that has no newline, since it may have been cut short. That's its one
  reply even if the line is too long. A carriage return is part of the value.
- After a crash, the first command that can change the file may save the whole journal again, and
  needs room for that copy. That marks its last commit. The same goes for a file that an older build
  changed last, since those left their last commit unmarked.
- A journal in the first format, `scrf v1`, has no marks, so damage to its end can undo several
  commits. It's still read, and any command that can change the file first saves it as `scrf v2`,
  which older builds refuse.
- A damaged journal stops every command, and nothing salvages it. Damage to just the newer mark is
  taken for a crash, if a whole commit follows the other.
- Commands that only read can run together, and one that can change the file runs alone. Commands that
  wait together may take their turns in any order, but readers can't keep a change waiting forever.
- If the folder or one of its files is moved or replaced while a command has it open, the command's
  next write stops it with exit code 3, and leaves what's now there alone. Until then, a batch
  answers from the files that it opened. Writing over `pages` in place, as `cp` does, isn't noticed.
- A batch's backup counts as such a write. It looks before it judges whether the name is kept or
  taken, and again just before it takes the name. A bad NAME or a missing `--backups` is still only
  refused. The `backup` command doesn't look: it saves the records that it found when its turn came.
- Hard links are counted once, when a command's turn comes and before it looks for damage. A batch is
  refused even if it would only read, and one that's already open goes on. `create` and `restore` open
  no record file, and don't count them.
- On a disk like NFS, a restore that's killed may leave `.restored-journal` as a second name for the
  journal. That one doesn't count as another hard link.
- Every command treats a folder spelled `db/.` as `db`.
- `create` and `restore` refuse a folder that has a journal, or pages that aren't empty, unless a
  restore that was stopped left those pages.
- A restore drafts its files as `.restored-pages` and `.restored-journal`. The next `create` or
  `restore` that accepts the folder removes whatever has those names.
- A restore reads its backup twice, so that has to be a file and not a pipe. It judges the backup
  before it looks at the folder, and a backup that's refused makes no folder.
- A `--skip` that takes `next` past the last identifier is refused, with exit code 1.
- A backup that's spelled in a way that `backup` never writes, as with `%0a`, a raw tab or `007`, is
  damaged, even if its checksum is right.
- A backup makes no folder for its file. If another backup to that name is under way, it waits for
  that one to end. It names the lowest damaged record, but a name that's taken is reported first.
- A new backup and a restore's files are never executable, and their owner can read and write them
  unless the umask says otherwise. A folder that the group or others can't enter denies them everything.
- If a restore's folder has empty pages already, the new ones share no more than those did.
- A kept name is refused even if its folder is missing, or a slash follows it.
- A replacement keeps the old file's permissions, or warns that it has fewer. A read-only file gives
  way too, but a pipe, a socket or a device is refused, as a folder is. Another hard link to the old
  file keeps the old bytes.
- A batch answers its earlier lines before it starts a backup, even one that's then refused. A bad
  NAME isn't a request, with or without `--backups`. If the record file itself can't be read or
  written, the batch stops with exit code 3, as it does for any other request.
- A deleted value's bytes stay in the files until their space is used again.
