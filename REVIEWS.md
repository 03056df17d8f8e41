# Reviews

## 2027-01-07, of c794061

One minor bug, about the order of commands that wait. Records were lost only through gaps that
README.md or NOTES.md already names, and those are listed for the owner.

### What I tried, on the built program
- About 1,400 random histories against a plain model, with pages of 16 to 32,768 bytes. They compared
  each reply, each backup's bytes, the report's totals, a restored file's report, and the padding of
  each tuning against a separate search.
- A kill, a SIGTERM, an I/O error and a full disk at each file call of a backup, a replacement, a
  batch, a restore, a migration, a `replace` and a `create`: about 4,600 runs. I tried no power cuts.
- Both files cut, flipped, zeroed and shortened at every byte. Each gave exit 4 or the right records.
- Replacements from two record files to one name, with kills, beside restores and plain backups.
- Links, odd spellings of paths, long names, names that aren't UTF-8, one record file inside another,
  values that look like options or backups, closed streams, and up to eight commands at once.
- 3 million records, the smallest and the largest pages, 256 sizes, and a `next` of 100 million.
  Nothing took more than 14 s.

### Bug 1 (minor): later commands overtake a change that's waiting
```sh
scrf db create; scrf db put old
(echo 'get 1'; sleep 4) | scrf db batch > /dev/null &
sleep 1; scrf db get 1 > /dev/null &
sleep 1; scrf db replace 1 first &
sleep 1; scrf db get 1
```
**Right answer:** the last line prints `first`. NOTES.md says of commands, "One that changes the file
waits for those that are under way, and later ones wait for it."

**What it did:** it printed `old`, in 20 of 20 runs. Without the third line, it printed `first` in all 20.

Changes overtake each other too. With `scrf db replace 1 second` in place of the last `get`, the record
should end as `second`. Both commands exited with 0, and it ended as `first` in 10 of 20 runs, or in 11
of 20 if the third line was a `put`. It's minor since the overtaken change hadn't been acknowledged yet.

### For the owner to decide
I saw each of these. The first six are gaps that README.md or NOTES.md names.
1. **`--replace` can destroy another record file.** Store a backup as the first value of `b`, store a
   second value, and checkpoint. `scrf a backup b/pages --replace` then exits with 0, and `scrf b get 2`
   says that the file of pages is too short. The pages of a record file that has had no checkpoint
   give way too. That loses nothing, but stops its open batch at the next change. The guess also errs
   the other way: an old backup that's named `pages` and has been zeroed can't be replaced.
2. **A batch whose folder was swapped can replace a newer backup with its own older records.** With a
   batch open, move `db` away, make a new `db`, and back that up to `safe/night`. The old batch answers
   `backup night replace` with `ok`, and `safe/night` then has the old folder's records. NOTES.md lets it
   answer from the files that it opened until its "next write", and a backup doesn't count as one.
3. **An older journal that's put back isn't noticed.** `get` gave an older value, `check` passed, and
   `put` gave out an identifier for the second time.
4. **Nor is damage to a last commit that has lost its mark.** With the mark put back as it was and one
   byte cut off the journal, an acknowledged `replace` was undone, and `check` passed.
5. **One damaged value stops every backup,** until its record is replaced or deleted. If the file of pages is
   cut short, even records that are intact can't be read, and no record can be deleted.
6. **A batch hangs if it's waiting for input from a later command on its folder.**
7. **A private record file's first backup isn't private.** With a umask of 022, a record file of mode
   600 gave a backup of mode 644. A backup of mode 600 was likewise restored to files of mode 644.
8. **Three values are taken for options, with exit 0.** `scrf db replace 1 "$value"` prints the help and
   changes nothing if the value is `-h` or `--help`. If it's `--`, the record gets standard input
   instead, and so was emptied under `< /dev/null`. That's usual for a command line, and a `--` before
   the value avoids it, but README.md doesn't say so.

## 2027-01-07, second review, of 40a5f17

No new bug. The code hasn't changed since the review above, so its bug and its list still stand.

### What I tried, on the built program
- Power cuts, by replaying the program's traced file calls on a model of a disk that drops, tears and
  garbles what wasn't synced. That made about 136,000 crashed folders from 1,000 histories of creates,
  restores, batches, migrations and replacements, some with kills before the cut. Each opened with all
  that had been acknowledged, and any backup was whole. With the model ignoring the syncs of the pages,
  23 of 24 histories failed, so it can see a loss. I cut no real power.
- Without root's power over permissions: read-only record files, write-only folders, other owners'
  files, odd umasks, and leftover drafts that are read-only, somebody else's, or not plain files.
- Disks that lack `renameat2`, hard links, locks or syncs, by injected errors. Limits on the size of a
  file, on open files and on memory.
- One batch through 5,000 backups, 15,000 refused ones and 5,000 rounds of `migrate` and `tune`, and
  another through 10,000 backups of a damaged value. Neither leaked open files, nor the first memory.
- Changing a link or a folder under an open batch, for the record file and for `--backups`. Input from
  sockets, a terminal, /proc and a file that was partly read. Signals in mid-value, and odd numbers
  and options.
- 4.9 GB of pages, backed up, restored and migrated. 3 million records with 256 sizes in pages of 256
  bytes, where a migration took 41 s. Nothing took longer.

### For the owner to decide
I saw each of these. Only the first two harm records.
1. **An open batch doesn't notice a `cp` over `db/pages`, and can spoil a copy that's being put back.**
   ```sh
   scrf db create; scrf db put a; scrf db put bb; scrf db checkpoint; cp -R db copy
   scrf db delete 2
   (echo 'get 1'; sleep 2; echo 'put c'; echo migrate) | scrf db batch &
   sleep 1; cp copy/pages db/pages; wait; cp copy/journal db/journal
   scrf db get 1
   ```
   The batch answered `ok` throughout and cut the copied pages short, so `get` exited with 4. With `mv`,
   or with the journal copied first, the batch stops with 3 and `get` prints `a`. NOTES.md promises that
   for a file that's "replaced", with no exception. I haven't counted it as a bug, since a test leaves
   this case out on purpose, as damage, and no wrong value was given.
2. **A checkpoint in a hard-linked copy destroys the original's records.** After `scrf db create`,
   `scrf db put a` and `cp -al db snap`, checkpoint `db`, put `bb` in it, and checkpoint it again.
   `scrf snap checkpoint` then exits with 0, and `scrf db get 1` says that the file of pages is too short.
   The two folders share one file of pages, and nothing warns against such a copy.
3. **Records can't be rescued from a disk that refuses to sync.** With `EROFS` or `EINVAL` injected
   into the journal's sync, `get`, `check` and `backup` exit with 3, though README.md says that a backup
   only reads. A disk that has gone read-only, or a read-only image, may answer so. I mounted neither.
4. **Another owner's private file can block every nightly backup.** A leftover draft of mode 600 did,
   as root's killed backup could leave, and so did an old backup of mode 400 with another owner and
   group. Each try exits with 3 and says why, until someone removes that file.
5. **One-byte values in the largest pages are slow to replace, and then to open.** With 3 million of them
   in pages of 32,768 bytes, 530,000 lines of `replace 1 y` took 7.5 s. A single `get` then took 6.8 s, as
   against 0.14 s before. The cost goes at the next checkpoint.
6. **A restore that runs out of memory exits with 102,** which README.md doesn't list, and leaves its
   draft. I gave it a `next` of 4294967296 and 8 GB. `create` accepted the folder afterward.
