#!/bin/sh
# Tests the built program, $PROGRAM, with what a simulated machine can't show.
set -eu

exit_code() { "$@" 2> /dev/null && echo 0 || echo $?; }

"$PROGRAM" db create

# Any bytes can be a value, from an argument or from a pipe.
printf 'a\377\000\n' > value
test "$("$PROGRAM" db put < value)" = 1
test "$("$PROGRAM" db get 1 | "$PROGRAM" db put)" = 2
"$PROGRAM" db get 2 | cmp - value
"$PROGRAM" db replace 1 "$(printf 'b\377')"
printf 'b\377' > value
"$PROGRAM" db get 1 | cmp - value

# A folder can be spelled with a dot at its end, even before it exists.
test "$(exit_code "$PROGRAM" dotted/. get 1)" = 3
test ! -e dotted
"$PROGRAM" dotted/. create
test "$("$PROGRAM" dotted/. put dot)" = 1
test "$("$PROGRAM" dotted get 1)" = dot

# Runs that start together each get an identifier of their own.
for n in $(seq 20); do "$PROGRAM" db put "value $n" > "id$n" & done
wait
for n in $(seq 20); do test "$("$PROGRAM" db get "$(cat "id$n")")" = "value $n"; done

# A command that starts after a batch can still give it its first input.
copied=$( (sleep 1; "$PROGRAM" db get 1; echo) | LC_ALL=C sed 's/^/put /' | timeout 60 "$PROGRAM" db batch)
test "$copied" = "ok 23"
"$PROGRAM" db get 23 | cmp - value

# Input that can't be read is a failure, but a damaged folder is reported first.
cp -R db damaged
echo "something else" > damaged/journal
test "$(exit_code "$PROGRAM" db batch < .)" = 3
test "$(exit_code "$PROGRAM" damaged batch < .)" = 4

# A runaway line gets one reply, and the next is served.
replies=$( (printf 'put '; head -c 600000000 /dev/zero | tr '\0' x; printf '\nget 2\n') |
  exit_code "$PROGRAM" db batch)
test "$replies" = "error the line is too long
ok a%FF%00%0A
1"

# A batch that adds its replies to its own input doesn't take them for requests, and so it ends.
echo "get 2" > requests
(ulimit -f 1000; "$PROGRAM" db batch < requests >> requests)
test "$(wc -l < requests)" = 2

# A backup doesn't follow a link that has its name, and takes no pipe for a file.
ln -s elsewhere dangling
test "$(exit_code "$PROGRAM" db backup dangling)" = 1
test ! -e elsewhere
mkfifo pipe
test "$(exit_code timeout 60 "$PROGRAM" restored restore pipe)" = 3

# A batch's folder for backups may be missing at first, or have a name that would break a reply.
folder=$(printf 'two\nlines')
test "$(echo "backup a" | exit_code "$PROGRAM" db batch --backups "$folder" | wc -l)" = 2
mkdir "$folder"
test "$(echo "backup a" | "$PROGRAM" db batch --backups "$folder/.")" = "ok 23"

# Of backups that start together, one takes the name and the rest are refused.
for n in $(seq 10); do exit_code "$PROGRAM" db backup raced | tail -n 1 > "code$n" & done
wait
test "$(cat code* | sort | tr -d '\n')" = 0111111111
cmp raced "$folder/a"
test "$("$PROGRAM" restored restore raced)" = 23
"$PROGRAM" restored get 1 | cmp - value

# A folder can be a link, even if a value or the folder for backups names the place that it's in.
mkdir links
ln -s ../restored links/db
test "$("$PROGRAM" links/db put links)" = 24
test "$(echo "backup b" | "$PROGRAM" links/db batch --backups links)" = "ok 24"

# A replacement refuses a link, wherever it leads, and a record file that's reached through one.
ln -s ../raced links/out
ln -s b links/in
for name in dangling pipe links/db links/in links/out links/db/journal links/db/pages; do
  test "$(exit_code timeout 60 "$PROGRAM" restored backup $name --replace)" = 1
done
for name in db in out; do
  replies=$(echo "backup $name replace" | exit_code "$PROGRAM" restored batch --backups links)
  test "$replies" = "error the backup's file exists
1"
done
cmp raced "$folder/a"

# Replacements that start together take turns, and all succeed.
for n in $(seq 10); do "$PROGRAM" restored backup raced --replace > "count$n" & done
wait
for n in $(seq 10); do test "$(cat "count$n")" = 24; done
cmp raced links/b

# A hard-linked copy stops changes in both folders, until they're parted as README.md says.
"$PROGRAM" original create
"$PROGRAM" original put a > /dev/null
cp -al original snap
for folder in original snap; do
  test "$(exit_code "$PROGRAM" $folder checkpoint)" = 3
  test "$("$PROGRAM" $folder get 1)" = a
done
cp -a snap parted && rm -r snap && mv parted snap
"$PROGRAM" snap replace 1 b
"$PROGRAM" snap checkpoint
"$PROGRAM" original checkpoint
test "$("$PROGRAM" original get 1)" = a

# A private folder gives a private backup, and that gives private files.
umask 022
chmod 700 original
"$PROGRAM" original backup private > /dev/null
"$PROGRAM" again restore private > /dev/null
test "$(ls -l private again/journal again/pages | cut -c 1-10 | uniq)" = "-rw-------"

# After a --, a value isn't taken for an option.
for value in -h --help --; do
  "$PROGRAM" again replace 1 -- "$value" < /dev/null
  test "$("$PROGRAM" again get "$("$PROGRAM" again put -- "$value" < /dev/null)")" = "$value"
  test "$("$PROGRAM" again get 1)" = "$value"
done
