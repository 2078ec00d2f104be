#!/bin/sh
# Tries the built program on names and kinds of entry that a fake disk might treat differently,
# and on an output that's full.
set -eu
export LC_ALL=C

mkdir -p tree/a/b tree/a.d tree/empty "tree/$(printf 'not\377utf8')"
touch tree/a-b tree/a0 tree/a/b/c "tree/$(printf 'two\nlines')" "tree/$(printf 'not\377utf8/x')"
mkfifo tree/pipe
ln -s .. tree/a/loop
ln -s nowhere tree/dangling
ln -s tree link

for top in tree tree/ link/ "tree/$(printf 'not\377utf8')"; do
  "$PROGRAM" -0 "$top" > out
  find "$top" -mindepth 1 -print0 | sort -z | cmp - out
  "$PROGRAM" -0 --slash "$top" > out
  find "$top" -mindepth 1 -type d -printf '%p/\0' -o -print0 | sort -z | cmp - out
done

"$PROGRAM" tree > out
grep -qxF 'tree/two\x0alines' out

code=0
"$PROGRAM" tree > /dev/full 2> err || code=$?
[ "$code" = 4 ]
grep -q 'the listing is incomplete' err
