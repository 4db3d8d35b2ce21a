#!/bin/sh
# Runs the built program, $PROGRAM, on real folders. It starts in an empty one.
set -eu

# The files that `plan` uses. To change one for a single run, set it in a subshell.
rules=rules out=out err=err

# Runs the program with $rules, sends what it prints to $out and $err, and checks its exit code.
plan() {
  expected_code=$1
  shift
  rm -f out err
  code=0
  "$PROGRAM" --rules "$rules" "$@" > "$out" 2> "$err" || code=$?
  if [ "$code" != "$expected_code" ]; then
    echo "$*: expected exit code $expected_code, but got $code: $(cat out err 2> /dev/null)"
    exit 1
  fi
}

has() { grep -qF -- "$2" "$1" || { echo "expected '$2' in $1: $(cat "$1")"; exit 1; }; }
lacks() { if grep -qF -- "$2" "$1"; then echo "didn't expect '$2' in $1: $(cat "$1")"; exit 1; fi; }

# Makes a file of $2 KiB that's $3 days old.
make_file() {
  mkdir -p "$(dirname "$1")"
  head -c $(($2 * 1024)) /dev/urandom > "$1"
  touch -d "$3 days ago" "$1"
}

make_file volume/alpha/backups/1.tar 400 9
make_file volume/alpha/backups/2.tar 400 2
make_file volume/legal/deed 400 900
make_file volume/scratch/old 200 90
make_file volume/scratch/new 200 1
make_file outside/big 4000 900
ln outside/big volume/hard-link
ln -s ../outside volume/folder-link
ln -s loop volume/loop
mkfifo volume/pipe
truncate -s 1G volume/sparse
printf 'keep legal\nkeep-newest 1 */backups/*\nvalue 1 scratch older-than 30d\n' > rules
before=$(ls -lR --full-time volume outside)

plan 0 volume --free 100K
has out volume/scratch/old
lacks out scratch/new

# Neither a link out of the folder nor a file's holes can make up the target.
plan 1 volume --free 2M
has out 'Shortfall:'
has out volume/alpha/backups/1.tar
for kept in 2.tar volume/legal volume/hard-link folder-link sparse; do lacks out "$kept"; done
test "$before" = "$(ls -lR --full-time volume outside)"

# The newest backup is the one that was modified last, if only by a fraction of a second. The other
# one was made, changed and read later, and has the later name.
make_file times/alpha/backups/1.tar 8 1
make_file times/alpha/backups/2.tar 8 1
touch -m -d @1500000000.2 times/alpha/backups/1.tar
touch -a -d @1400000000.0 times/alpha/backups/1.tar
touch -m -d @1500000000.1 times/alpha/backups/2.tar
touch -a -d @1600000000.9 times/alpha/backups/2.tar
plan 1 times --free 1M
has out times/alpha/backups/2.tar
lacks out 1.tar

# An empty dump doesn't take the only backup's place, though it has reserved space or a long extended
# attribute. A file system that has neither just leaves it empty.
reserve() { fallocate --keep-size -l 64K "$1"; }
annotate() { python3 -c "import os, sys; os.setxattr(sys.argv[1], 'user.note', b'x' * 200)" "$1"; }
for pad in reserve annotate; do
  make_file "$pad/alpha/backups/1.sql" 1024 2
  make_file "$pad/alpha/backups/2.sql" 0 1
  "$pad" "$pad/alpha/backups/2.sql" || true
  plan 1 "$pad" --free 500K
  has out 'Nothing is proposed'
done

# Keeping a symbolic link doesn't keep its target, and the plan says so.
make_file v/app/releases/r1/bin 8 1
ln -s releases/r1 v/app/current
echo 'keep app/current' > link-rules
(rules=link-rules; plan 0 v --free 1)
has out v/app/releases/r1/bin
has out "  line 1 names a symbolic link, which isn't followed: v/app/current"

# The folder can be named in any way, and its name needn't be UTF-8.
ln -s volume named-by-link
for name in volume/ ./volume/legal/.. "$PWD/volume" "../${PWD##*/}/volume" named-by-link; do
  plan 0 "$name" --free 100K
  has out "${name%/}/scratch/old"
done
odd=$(printf 'b\377d')
make_file "$odd/$(printf 'two\nlines')" 8 1
plan 0 "$odd" --free 1
has out "\$'b\\xffd/two\\nlines'"

# What's deeper than a path can reach is left alone, and the rest is still planned for.
make_file deep/file 8 1
python3 -c "
import os
os.chdir('deep')
for _ in range(2100): os.mkdir('d'); os.chdir('d')"
plan 0 deep --free 1
has out deep/file
has out "is left alone: it couldn't be read"
rm -r deep

# A folder that can't be read isn't proposed, and nor is the one that it's in. The sandbox has no
# special rights, so this holds for root too.
make_file closed/above/private/file 8 1
make_file closed/above/open 8 1
chmod 000 closed/above/private
plan 1 closed --free 1M
chmod 700 closed/above/private
has out closed/above/open
has out "closed/above/private/ is left alone: it couldn't be read"

# A plan that couldn't all be written doesn't pass for a good one.
(out=/dev/full; plan 3 volume --free 1)
has err 'the plan is incomplete'

# Nor does a list, and there's none without the plan's text.
(out=/dev/full; plan 3 volume --free 1 --paths)
has err 'the list is incomplete'
(err=/dev/full; plan 3 volume --free 1 --paths)
test ! -s out

# A line feed in the folder's own name would split every path, but such a name can't even be walked.
split=$(printf 'volume\nx')
make_file "$split/file" 8 1
plan 2 "$split" --free 1 --paths
has err "can't be walked"
test ! -s out

# The sandbox won't open a folder that has the user's home in it.
(export HOME="$PWD/volume/alpha"; plan 2 volume --free 1)
has err 'contains HOME'

plan 2 volume --free 1 -r link-rules
has err '--rules was given twice'
test ! -s out

plan 2 missing --free 1
has err 'No such file or directory'
plan 2 volume/legal/deed --free 1
has err 'Not a directory'
rm rules
plan 2 volume --free 1
has err 'no such file or folder'
plan 0 --help
has out usage
has out --paths
