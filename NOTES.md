# Notes

## Rules that must always hold
1. An identifier returns the last value that I committed under it, whatever was killed, and when.
2. No cell ever belongs to two records, so writing one record never changes another.
3. No other set of sizes, of the number that I allow, would pad my values less than the chosen one.
4. An identifier is never given out twice, and a deleted record never comes back.
5. Retuning changes no identifier and no value. Once it's done, each record is in the smallest
   chosen size that holds it.
6. The waste that's reported is the waste that's there, to the very end of the file of pages.
7. If the files are damaged, I get an error and not a wrong value. The one exception is damage to a
   last commit whose mark a crash has taken, which undoes that commit.
8. Each line that I send a batch gets exactly one reply, in order, and a refused line changes nothing.
9. A backup restores exactly the records that were committed at one moment, under their identifiers,
   or nothing at all. A restored folder is a new record file, and rules 1 and 4 start from its backup.
10. Backing up or restoring never changes a record. A backup is replaced only when I ask for that,
    and is never changed otherwise.
11. At every moment of a replacement, its name holds the whole old file or the whole new backup.
12. Using a hard-linked copy never changes the original's records.
13. A backup never takes the name `journal`, `pages`, `.restored-journal` or `.restored-pages`.
14. Private records stay private through a backup and a restore.

## Other rules that a user would notice

### Records and sizes
- Identifiers count up from 1. One whose `put` was never committed is given out again.
- A deleted value's bytes stay in the files until their space is used again.
- An empty value takes a cell, and no cell is smaller than one byte.
- A value that no chosen size holds gets a cell of the next power of two, or a whole page, so the file
  may hold more sizes than are allowed. A new file has no chosen sizes, and nor has one that was tuned
  while empty.
- Only the caller starts a tuning or a migration.
- A tuning goes by the lengths of the records that exist at the time, and not by deleted or replaced
  values. It weighs no waste but padding, which is a cell's size less its value's length.
- `tune --sizes N` also sets the number for later tunings. Fewer are chosen if more wouldn't help.

### Migrations and checkpoints
- A migration aims for the latest sizes, even if they were chosen in the middle of it. It also closes
  the gaps that deletes left. It may move a record more than once, and counts each move.
- A migration stops at a damaged value, until that record is replaced or deleted.
- The file of pages can grow during a migration, and only shrinks at a checkpoint. A migration with no
  limit ends with one if that would shrink the file. One with a limit does so only to gain more than
  half the size of the saved directory.
- A checkpoint that's due may come before a refused request, and so lower the report's `free` row.

### Batches
- A batch's first input is its first byte, even if that isn't a whole line. It doesn't look at the
  folder until then, so an idle batch doesn't yet report one that's missing or damaged.
- A batch isn't a transaction. After a kill, it has made its changes up to some line, which is at
  least the last that it answered.
- A batch whose input is a file reads only as much as the file had when it started.
- A batch refuses a last line that has no newline, since it may have been cut short. That's its one
  reply even if the line is too long. A carriage return is part of the value.
- A batch judges `backup NAME` in this order. A bad NAME isn't a request. Otherwise it answers the
  earlier lines, refuses if it has no `--backups`, stops if its files have moved, and only then asks
  whether the name is kept or taken. A record file that can't be read or written also stops it, with
  exit code 3.

### The folder and its journal
- Every command treats a folder spelled `db/.` as `db`.
- Commands that only read can run together, and one that can change the file runs alone. Commands that
  wait together may take their turns in any order, but readers can't keep a change waiting forever.
- If the folder or one of its files is moved or replaced while a command has it open, the command's
  next write stops it with exit code 3, and leaves what's now there alone. Until then, it reads the
  files that it opened. So the `backup` command saves the records that it found when its turn came,
  while a batch's backup counts as a write, both at its start and just before it takes its name.
- Hard links are counted once, when a command's turn comes and before it looks for damage. A batch is
  refused even if it would only read.
- `EINVAL` from a folder's sync isn't a failure, since it's how a disk says that it can't sync folders.
  Every command goes on, and a new name lasts only as that disk makes it.
- If the journal's last commit has no mark, the first command that can change the file saves the whole
  journal again, and needs room for that copy. A crash can leave it so, and older builds did.
- A journal in the first format, `scrf v1`, has no marks, so damage to its end can undo several
  commits. It can be read, and any command that can change the file first saves it as `scrf v2`, which
  older builds refuse.
- A damaged journal stops every command, and nothing salvages it. Damage to just the newer mark is
  taken for a crash, if a whole commit follows the other.

### Backups and restores
- A backup makes no folder for its file. If another backup to that name is under way, it waits for
  that one to end.
- A backup names the lowest damaged record, but a name that's taken is reported first. A kept name is
  refused even if its folder is missing, or a slash follows it.
- A read-only file gives way to a replacement, but a pipe, a socket or a device doesn't. Another hard
  link to the old file keeps the old bytes. A replacement warns if it has fewer permissions than the
  old file had.
- A new backup and a restore's files are never executable, and their owner can read and write them
  unless the umask says otherwise. A folder that the group or others can't enter denies them everything.
  If a restore's folder has empty pages already, the new ones share no more than those did.
- A restore reads its backup twice, so that has to be a file and not a pipe. It judges the backup
  before it looks at the folder, and a backup that's refused makes no folder.
- A backup that's spelled in a way that `backup` never writes, as with `%0a`, a raw tab or `007`, is
  damaged, even if its checksum is right.
- A `--skip` that takes `next` past the last identifier is refused, with exit code 1.
- `create` and `restore` refuse a folder that has a journal, or pages that aren't empty, unless a
  stopped restore left those pages. In a folder that they accept, they remove whatever has the names of
  a restore's drafts, `.restored-pages` and `.restored-journal`. On a disk like NFS, a killed restore
  may leave the second as another name for the journal, and that doesn't count as a hard link.
