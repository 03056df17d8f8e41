#!/bin/sh
# Runs the built program, $PROGRAM, with its syncs made to fail as a read-only disk's may. Only the
# real program shows which reason each error number becomes, and what the runtime prints about it.
set -eu

if ! strace -o /dev/null true 2> /dev/null; then
  echo "strace is missing, or may not trace here" > "$SKIP_FILE"
  exit 0
fi

# Runs a command in which the syncs that WHEN counts fail with ERROR. It prints all that the command
# printed, and then its exit code.
failing() {
  error=$1 when=$2
  shift 2
  strace -f -o /dev/null -e "inject=fsync,fdatasync:error=$error:when=$when" "$PROGRAM" db "$@" \
    2>&1 < /dev/null && echo "exit 0" || echo "exit $?"
}

"$PROGRAM" db create
"$PROGRAM" db put a > /dev/null
"$PROGRAM" db backup expected > /dev/null

for error in EROFS EINVAL; do
  test "$(failing $error 1+ get 1)" = "aexit 0"
  test "$(failing $error 1+ check)" = "exit 0"
  test "$(failing $error 1+ report)" = "$("$PROGRAM" db report; echo "exit 0")"
  test "$(failing $error 1 backup $error)" = "$(printf '1\nexit 0')"
  cmp $error expected
done

# A journal with no commits has its name synced too, but not on such a disk.
"$PROGRAM" db checkpoint
for error in EROFS EINVAL; do test "$(failing $error 1+ get 1)" = "aexit 0"; done
"$PROGRAM" db put b > /dev/null

# Any other error still stops them.
for error in EIO ENOSPC EDQUOT EACCES EOPNOTSUPP ENOSYS; do
  for command in "get 1" check report "backup never"; do
    test "$(failing $error 1 $command | tail -n 1)" = "exit 3"
  done
done

# And those two still stop a backup's own sync, and a command that can change the file.
for error in EROFS EINVAL; do
  test "$(failing $error 2 backup never | tail -n 1)" = "exit 3"
  test ! -e never
  for command in "put b" "replace 1 b" "delete 1" batch tune migrate checkpoint; do
    test "$(failing $error 1 $command | tail -n 1)" = "exit 3"
  done

  # The second is the folder's, and the third is the commit's.
  test "$(failing $error 3 put b | tail -n 1)" = "exit 3"
done
