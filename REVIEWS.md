# Reviews

## 2027-01-07, of c794061

One minor bug, about the order of commands that wait. Records were lost only through gaps that
README.md or NOTES.md already names, and those are listed for the owner.

### What I tried, on the built program
- About 1,400 random histories against a plain model, with pages of 16 to 32,768 bytes. They compared
  each reply, each backup's bytes, the report's totals, a restored file's report, and the padding of
  each tuning against a separate search.
- A kill, a SIGTERM, an I/O error and a full disk at each file call of a backup, a replacement, a
  batch, a restore, a migration, a `replace` and a `create`: about 4,600 runs. I tried no power cuts.
- Both files cut, flipped, zeroed and shortened at every byte. Each gave exit 4 or the right records.
- Replacements from two record files to one name, with kills, beside restores and plain backups.
- Links, odd spellings of paths, long names, names that aren't UTF-8, one record file inside another,
  values that look like options or backups, closed streams, and up to eight commands at once.
- 3 million records, the smallest and the largest pages, 256 sizes, and a `next` of 100 million.
  Nothing took more than 14 s.

### Bug 1 (minor): later commands overtake a change that's waiting
```sh
scrf db create; scrf db put old
(echo 'get 1'; sleep 4) | scrf db batch > /dev/null &
sleep 1; scrf db get 1 > /dev/null &
sleep 1; scrf db replace 1 first &
sleep 1; scrf db get 1
```
**Right answer:** the last line prints `first`. NOTES.md says of commands, "One that changes the file
waits for those that are under way, and later ones wait for it."

**What it did:** it printed `old`, in 20 of 20 runs. Without the third line, it printed `first` in all 20.

Changes overtake each other too. With `scrf db replace 1 second` in place of the last `get`, the record
should end as `second`. Both commands exited with 0, and it ended as `first` in 10 of 20 runs, or in 11
of 20 if the third line was a `put`. It's minor since the overtaken change hadn't been acknowledged yet.

### For the owner to decide
I saw each of these. The first six are gaps that README.md or NOTES.md names.
1. **`--replace` can destroy another record file.** Store a backup as the first value of `b`, store a
   second value, and checkpoint. `scrf a backup b/pages --replace` then exits with 0, and `scrf b get 2`
   says that the file of pages is too short. The pages of a record file that has had no checkpoint
   give way too. That loses nothing, but stops its open batch at the next change. The guess also errs
   the other way: an old backup that's named `pages` and has been zeroed can't be replaced.
2. **A batch whose folder was swapped can replace a newer backup with its own older records.** With a
   batch open, move `db` away, make a new `db`, and back that up to `safe/night`. The old batch answers
   `backup night replace` with `ok`, and `safe/night` then has the old folder's records. NOTES.md lets it
   answer from the files that it opened until its "next write", and a backup doesn't count as one.
3. **An older journal that's put back isn't noticed.** `get` gave an older value, `check` passed, and
   `put` gave out an identifier for the second time.
4. **Nor is damage to a last commit that has lost its mark.** With the mark put back as it was and one
   byte cut off the journal, an acknowledged `replace` was undone, and `check` passed.
5. **One damaged value stops every backup,** until its record is replaced or deleted. If the file of pages is
   cut short, even records that are intact can't be read, and no record can be deleted.
6. **A batch hangs if it's waiting for input from a later command on its folder.**
7. **A private record file's first backup isn't private.** With a umask of 022, a record file of mode
   600 gave a backup of mode 644. A backup of mode 600 was likewise restored to files of mode 644.
8. **Three values are taken for options, with exit 0.** `scrf db replace 1 "$value"` prints the help and
   changes nothing if the value is `-h` or `--help`. If it's `--`, the record gets standard input
   instead, and so was emptied under `< /dev/null`. That's usual for a command line, and a `--` before
   the value avoids it, but README.md doesn't say so.
