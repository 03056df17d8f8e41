# scrf, a size class record file

scrf stores millions of small values for a service, each under an identifier that never changes. It's
for values whose typical length drifts over time, so that any fixed layout would come to waste space.

A record file is a folder. Its values lie in pages, and each page is cut into equal cells of one size.
When the lengths drift, `tune` computes the cell sizes that pad them least, and `migrate` moves the
records into those sizes, as gradually as you like.

It's proved that the chosen sizes are the best, and that no cell belongs to two records. It's only
tested that the records survive a crash. [What's proved](#whats-proved) and the two sections after it
give the details.

## An example

Build the program with `stet build -o tmp/scrf`, and put the full path of tmp/ on your PATH. Then run
these commands in an empty folder. The first ones make a record file, `db`, and store some values.
```sh
scrf db create --sizes 2
scrf db put hello                         # prints 1
printf 'any bytes' | scrf db put          # prints 2
scrf db replace 1 goodbye
scrf db get 1                             # prints goodbye
scrf db delete 2
scrf db put 'ten bytes!'                  # prints 3
echo 'put tiny' | scrf db batch           # prints ok 4
```
These choose the two best cell sizes, move the records into them, and report the waste that's left.
```sh
scrf db tune                              # prints 4 10
scrf db migrate --pages 1                 # prints moved 1 record from 1 page, more to do
scrf db migrate                           # prints moved 3 records from 3 pages, done
scrf db report
```
```text
size   state  pages  records  values  padding  vacant  ends  wasted
   4  chosen      1        1       4        0    4092     0    4092
  10  chosen      1        2      17        3    4070     6    4079
 all       -      2        3      21        3    8162     6    8171
```
These back up the three records, replace that backup as a nightly job would, and restore it as `copy`.
```sh
mkdir safe
scrf db backup safe/night                 # prints 3
scrf db put later                         # prints 5
scrf db backup safe/night --replace       # prints 4
scrf copy restore safe/night              # prints 4
scrf copy get 5                           # prints later
scrf copy check
```

## Everyday use

### Storing values

`create` makes a record file, whose pages have 4,096 bytes unless you give `--page-size`. `put` stores a
value and prints its identifier, `replace` changes it, and `delete` removes it. If you give no value,
`put` and `replace` read standard input. `get` prints the value exactly, and adds no newline. `check`
reads every value, and names any that are damaged.

A change is first saved in `db/journal`, and its value reaches its cell in `db/pages` at a checkpoint.
Those happen by themselves, and `checkpoint` makes one now.

**Put `--` before a value** that you don't control, as in `scrf db replace 1 -- "$value"`. Otherwise one
that starts with `-` may be taken for an option: `-h` prints the help and stores nothing, with exit
code 0, and a value of `--` makes the command read standard input.

### Serving requests in a batch

**A service should keep `batch` open,** since every other command loads the whole directory first.
It reads a request from each line: `put VALUE`, `get ID`, `replace ID VALUE`, `delete ID`,
`tune [SIZES]`, `migrate [PAGES]` or `backup NAME [replace]`. It answers each with a line, `ok [ANSWER]`
or `error REASON`, once the change is on the disk. In values, `%XX` stands for a byte, and a newline or
a `%` has to be written that way. A line of more than 100,000 bytes, not counting its newline, is
refused with `error the line is too long`, and the batch's memory doesn't grow with it.

### Tuning, migrating and the report

`tune` chooses the cell sizes and prints them, and `--sizes N` says how many it may choose. New values
get those sizes at once. `migrate` moves the older records, and shrinks the file. With `--pages N` it
empties at most N pages, and says whether there's more to do.

`report` has a row for each cell size. From `values` on, its columns are bytes. `padding` follows values
in their cells, `vacant` is in unused cells, `ends` follows each page's last cell, and `wasted` adds up
those three. A size that isn't in the current set is `other`, and pages with no records are `free`.

The report counts every page up to the last that has a record, or to the end of `db/pages` if that's
further, and part of a page counts as a whole one. It doesn't count the journal. A checkpoint gives
back the free pages at the end, which lowers the `free` row and the totals, and no other row.

### Backing up

`scrf db backup FILE` saves every record and prints their number. It only reads the record file, like
`report`. The file appears only when it's whole and on the disk, before the answer. A backup leaves
no new file if something has that name (exit code 1), if the file can't be written (3) or if a value
is damaged (4). One that's killed may leave a hidden draft, which the next to that name removes.

That command waits for an open batch, so **a running service asks its batch.** Start it as
`scrf db batch --backups DIR`, where DIR exists, and send `backup NAME`. That writes `DIR/NAME`, and
replies `ok` and the number of records. It holds what earlier lines did, committed first, and nothing
of later lines. NAME has only ASCII letters, digits, `-`, `_` and `.`, and doesn't start with `.`. A
backup that fails gets `error` and the reason, and the batch goes on. A file that can't be written
counts as a refusal there.

**The batch pauses for the whole backup.** Earlier lines get their replies first, and later ones wait.
That took 2 to 3.5 s for 3 million values of about 40 bytes, or 1.5 s for 1 GB of the largest values,
with the pages in the system's cache. It's longer if they have to come from a slow disk. Restoring
those took 2 to 4 s, and 6 s. Neither command holds all the values in memory, and each took about
130 MB for the 3 million, as any command does.

**A nightly job can keep one name,** by asking for tonight's backup to replace last night's. The command
takes `--replace` for that, as in the example, and a service sends its batch `backup NAME replace`.
The old file needn't be a sound backup, or be there at all. It stays as it was until the new one is
whole and on the disk, so a damaged value or a full disk leaves you last night's, and you need room
for both. A kill, or a failure at the very last step, leaves the old file or the whole new one, and
you can run it again. A restore that's already reading the old one finishes with that.

### Restoring

`scrf new restore FILE` makes a record file from a backup, and prints the number of records. Each has
its identifier and its value. A backup also notes `next`, the identifier that the next `put` would get,
and other identifiers below that stay deleted. The file is tuned and packed, as `tune` and a whole
`migrate` would leave it. A restore refuses the folders that `create` refuses, and a backup that's cut
short, altered, extended or impossible (exit code 4). One that fails or is killed leaves the whole record
file or none. If it leaves none, just run it again.

`--page-size N` and `--sizes N` override the backup's, so this is also how to change the page size and
keep the identifiers. If a value doesn't fit, the restore exits with 1 and names the lowest such record.

**A restored folder is a new record file.** It knows nothing of what happened after its backup: a value
that was replaced since is the old one again, a record that was deleted since is back, and identifiers
are issued from the backup's `next`. So a client that holds a later identifier could be given a
stranger's record. `--skip N` (up to 10,000,000) adds N to `next`, so that those identifiers find no
record. Make N at least the number of `put`s since the backup. A skipped identifier takes as much
memory as a deleted one, in every later command.

### Exit codes

| Exit code | Meaning |
|-|-|
| 1 | A request was refused: there's no such record, a value or a line is too long, a line made no sense, or a backup's name is taken or kept |
| 2 | The command line is wrong |
| 3 | A file or a stream failed, or a file has another hard link. A change that wasn't acknowledged may or may not have been made |
| 4 | The files are damaged, or the backup is |
| 102 | Memory ran out. What that leaves is what a kill would leave |

### Limits and speed

A value is at most a page long, and a page has 16 to 32,768 bytes. A tuning chooses up to 256 sizes
(16 by default). There are 2^32 - 1 identifiers. Each one that was ever issued keeps a place in memory,
even after its record is deleted. So a restore needs about 16 bytes for each one below `next`, however
few records the backup has.

With 3 million values of about 40 bytes, a batch stored them all in 4.5 s and read a million at random
in 1.5 s. Migrating them all took 5 s. A single command took 0.15 s and 130 MB.

## Rarer cases

### Piping another command into a batch

A batch keeps no other command waiting until its first input arrives, or its input ends, so you can
pipe a command on the same folder into it. From then on it has the folder to itself until it ends.
A command that starts after the batch's first input, or hasn't had its turn by then, waits for the
batch. So both hang if the batch is also waiting for that command, to write the rest of its input or
to read its replies. Put a file between them instead of a pipe.

### Names that a backup can't take

A replacement refuses a folder or a symbolic link with `the backup's file exists` (exit code 1). It
also refuses this record file's own journal and pages, under any other name.

**Four names are kept for record files:** `journal`, `pages`, `.restored-journal` and `.restored-pages`.
A backup never takes one, in any folder, whether or not a file has it or you ask to replace. It says
`that name is kept for a record file` (exit code 1), ahead of `the backup's file exists`. In a batch, a
bad NAME or a missing `--backups` comes first. A backup that already has such a name still restores.

That goes by the exact name alone. `--replace` can still destroy another record file's journal or pages
that you reach by another name: one that was renamed, the target of its symbolic link, or `PAGES` on a
disk that ignores case. And if a backup already has a kept name, or you give it one, a `create` or a
`restore` in its folder may delete it. So rename it.

### Permissions

**Private records stay private.** A backup to a free name gives the group and others no permission that
the record file's folder, journal or pages denies them. A restore's files give them none that the backup
denies. That goes for drafts too, and the umask still applies. A replacement keeps the old file's
permissions, so `chmod` the old backup too when you make a record file private. Only these modes count:
not the folders further up, the folder that a backup is in, access lists, or which user and group own
a file. A new file belongs to whoever ran the command, and a restore's new folder follows the umask.

**Another owner's private file can block a backup.** That may be a draft which that owner's killed
backup left, or an old backup that you ask to replace. Each try exits with 3 and says why, until someone
removes that file.

### Moving or copying a record file

If an open batch's folder or either of its files is moved or replaced, its next write or backup stops
it with exit code 3, and makes or changes no backup.

**Don't copy over a record file that's open.** End its batch first. A batch doesn't notice a `cp` over
`db/pages`, and goes on to write into those pages or cut them short, which loses records.

**A hard-linked copy isn't a snapshot.** After `cp -al db snap` the two folders share their files, so
a change in one would spoil the other. While `journal` or `pages` has another hard link, a command that
can change the record file changes nothing, says `has another hard link` and exits with 3. That goes
for both folders. `get`, `check`, `report` and `backup` still work.

To part them, end any batch on either. Then remove the copy, or give it files of its own:
```sh
cp -a snap parted && rm -r snap && mv parted snap
```
A batch that was open when the links were made goes on, and may leave the copy damaged.

### Read-only disks

`get`, `check`, `report` and `backup` sync the journal before they show what's in it. If that answers
`EROFS` or `EINVAL`, as a read-only disk may, they go on as usual, so you can back up to another disk.
A last commit that was never acknowledged may then be shown, and yet be gone after a power cut. Any other
failed sync is exit code 3, including the backup's own, and any by a command that can change the file.
NOTES.md has the one exception, which is a disk that can't sync folders.

### A file of pages that's cut short

If `db/pages` is shorter than the journal says, every command that opens it exits with 4. Even the
records that are intact can't be read then, and no record can be deleted.

### Tiny values in the largest pages

One-byte values in pages of 32,768 bytes are slow to replace, and the file is then slow to open until
its next checkpoint. With 3 million of them, 530,000 replacements took 7.5 s. A single `get` then took
6.8 s, where it had taken 0.14 s.

## How it's stored

`db/pages` holds only cells. `db/journal` holds a snapshot of the directory, and then each commit
since, with its values. A move is a commit like any other. When the journal has grown, or on
`scrf db checkpoint`, its values are written to their cells and synced, and a new journal replaces
it. Opening the file replays the journal.

A restore drafts both files under hidden names, and renames the pages and then the journal.

Against a power cut, this assumes that a write which is cut off doesn't spoil the bytes beside it.
Damage to the journal is an error, even if the file was cut short, because each commit notes where
it ends in one of two marks at the journal's head. A commit makes one sync, and its mark is written
after that, so a power cut can lose the mark. Until the file is next opened for a change, damage to
that one commit then undoes it without an error. Putting back an older copy of the whole journal
isn't noticed: it can give older values, which `check` passes.

A backup is text, and is the same wherever the records lie, even in mid-migration:
```text
scrf backup 1
page-size 16
sizes 2
next 8
1 abc
3 a%0Ab%25
end 5bac0e1f
```
`sizes` is the number that's allowed, and `next` is the identifier that the next `put` would get. Each
record has its identifier, a space, and its value escaped as in a batch's reply. The last line has the
CRC-32 (gzip's) of all the others.

## What's proved

These rules are about one run of the program. That a later run finds the same records, after a crash
or not, is only tested. So is reading a command or a batch's line, and carrying out the request that
it names. And unless a rule says when something is refused, the proof doesn't promise that it
succeeds: that sound files can be read, migrated, backed up and restored is only tested.

- **The chosen sizes are optimal, and they're used.** `tune` counts the records of each length exactly.
  No other set of at most the allowed number of sizes holds them with less padding than the set that
  it chooses. Only a tuning changes that set. Each later value gets the smallest chosen size that
  holds it, if one does.
- **No cell belongs to two records.** In any directory, even one read from a damaged file, two
  records' cells share no byte, and each value fits its cell. Placing or removing one record leaves
  the others where they were.
- **A change does what it says, and nothing else.** `put` and `replace` leave the record with the new
  value, and `delete` removes it. Other records keep their values and their cells. These three are only
  refused if there's no such record, the value is too long or the identifiers have run out, and then
  nothing changes. `put` uses a new identifier, and no deleted record comes back. This is about the
  records in memory, and the changes that the next commit hands to the journal.
- **`get` looks in the right place.** It returns the value that's waiting in the journal, if there is
  one, and otherwise reads at the start of the record's own cell.
- **A checkpoint writes each waiting value to its own cell,** before it replaces the journal. It asks
  the disk for nothing that would write over another record's value, or cut one off.
- **A saved directory reads back.** If the journal's snapshot is intact, it's never refused. It gives
  the same tuning, the same number of pages, and the same cell, length and checksum for each identifier.
- **A migration keeps every record.** A move writes the value that it has just read from that record.
  When a migration says that it's done, each record is in the smallest chosen size that holds it, if
  one does.
- **A journal that has lost any of a marked commit is refused.** What a crash in mid-commit could
  leave isn't taken for such a loss. This is about comparing the marks with where the commits end.
  Finding both in the file's bytes is only tested.
- **Writes come in a safe order.** A commit is added to the journal, synced and then marked. A
  checkpoint syncs the pages before it replaces the journal, and shrinks them only after that. A batch
  commits before it prints replies. That a single command does so too is only tested.
- **A batch's refused line changes no record,** and a line of more than 100,000 bytes is always refused.
  An error about damage isn't a refusal: a `migrate` may have moved records before it met the damage.
  Cutting the input into lines is only tested.
- **A batch keeps at most 100,001 bytes of an unfinished line** from one read of its input to the next.
- **A backup has exactly the open file's records.** After its header, it has one line for each record,
  in rising order, with the value that `get` returned, and then the CRC-32 of all that. A batch commits
  its earlier lines first, and the backup changes no record. The file is synced before it's named, and
  its name is synced before the answer. The header's numbers are only tested. They include `next`,
  which keeps a restored file from giving out old identifiers again.
- **A backup only writes over a file when you ask,** by the option `--replace` or by the exact line
  `backup NAME replace`. Just before it does, it has checked that the name is still free or a plain
  file's. It's only tested that this is the name that you gave, and that a backup which fails removes
  no file but its own.
- **A backup never takes one of the four kept names,** whatever path you give it. What it says
  instead is only tested.
- **A record's line in a backup reads back** as the same identifier and value, whatever bytes that
  has. No other line is taken for that record.
- **A restore stores each record that it reads, and no others,** under its identifier and in its own
  cell. The sizes are optimal for those records, and each is in the smallest that holds it. It finishes
  one reading of the backup before it touches the folder, and a second before it names the files. The
  reading itself is only tested: that it finds every record as it was written, goes on to the end of
  the file, and refuses a damaged backup.

## What's checked at run time

- Checksums are checked on the journal when it's opened, and on each value that's read from a page. It's
  proved that `get` returns nothing that fails this check, but damage that keeps the same CRC-32C passes it.
- A command checks that the folder and its files are still those that it opened, before each commit,
  before a checkpoint writes either file, and before and after a batch writes a backup. It's proved that
  a checkpoint makes this check, and that a batch makes it between syncing a backup and naming it. What
  it notices is only tested.
- When a restore reads its backup again, it checks for the same header and the same lengths, as well as
  a right checksum. The proof that the sizes are optimal relies on this.
- The cell that's picked for a value is checked to be free. A wrong pick would stop the program before
  that change is committed.

## What's only tested

- **An identifier returns its latest committed value in a later run.** Simulations try kills, power
  cuts and disk faults during commands, migrations and checkpoints, and run two commands at once. A
  script kills the real program among two million records, and checks that each kill fell in mid-move.
- **Damage gives an error, and not an older or a wrong value.** Ranges of either file are flipped,
  zeroed, cut off or copied over, after generated histories. The journal's own tests also spoil a mark.
- **A backup or a restore happens whole or not at all, and replaces nothing unasked.** Simulations try
  kills, power cuts and disk faults in each, run it again, and run it beside other commands. A script
  kills both among three million records, and checks their memory with 200 MB of values.
- **During a replacement, the name always holds the whole old file or the whole new backup.** A test
  looks after every file operation, with a fault at each step. Simulations try kills and power cuts, and
  run it beside a restore or another backup. A script kills one among three million records, and makes
  one while a restore is reading the old file.
- **Using a hard-linked copy never changes the original's records.** Every command is tried from both
  folders, with either file or both linked, and links are made under an open batch. A restore is killed
  at each step, on a disk that renames by linking, and what it leaves is never refused.
- **Private records stay private through a backup and a restore.** Every file's mode is looked at before
  each step, drafts included, for generated modes and umasks.
- Only a read-only disk's failed syncs let reading go on. A script injects the errors into the real
  program, if `strace` is there. No read-only disk was mounted.
- A replacement knows the record file's own journal and pages under another name. It's proved that it
  makes this check before it writes over a file.
- A restored file is packed, and reports what `tune` and `migrate` would have left, over generated
  histories. Its options and the record that it names for not fitting are tried on examples.
- Commits replay to the state that made them, and a migration ends, with as few pages of each size as it
  can. Both are compared with a plain list of values, over generated histories.
- The report's numbers match a count of every byte, after each step of those histories, and with the
  file of pages left at any length.
- A command that has had no input yet keeps no other waiting, and readers don't keep a writer waiting.
- A small request, or a step of a migration, costs about the same in a large file as in a small one.
- The command line and a batch's requests are read correctly, and the answers are printed correctly. That
  each line gets one reply, in order, is tried with lines around the limit that arrive in pieces.
- A journal in the first format is read, and is saved in the current one.

## Working on it

A change has to pass `stet prove --thorough`, and then `stet test --thorough --scripts`. NOTES.md has the
rules that it has to keep. Each module in src/ has its tests beside it, and those in src/scenes/ run
whole commands on a simulated machine. They share src/samples.tests, src/model.tests and
src/mishaps.tests. The scripts in test/ run the built program, and one of them runs the example above.
