#!/bin/sh
# Tries the built program, $PROGRAM, on real files. It runs in an empty folder.
set -e

exit_code_of() {
  if "$PROGRAM" "$@" > report 2> errors; then echo 0; else echo $?; fi
}

printf 'v 0 0 0\nv 1 0 0\nv 0 1 0\ng jaw\nf 1 2 3\n' > in.obj
test "$(exit_code_of in.obj out.obj)" = 0
cmp in.obj out.obj
grep -q '3.000  kept, no gain  *jaw' report

# Just the numbers, for a model that comes through a pipe.
test "$(cat in.obj | exit_code_of /dev/stdin /dev/null)" = 0
grep -q '3.000  in all' report

# An empty pipe neither changes the output nor makes one.
for name in out.obj new.obj; do
  test "$(true | exit_code_of /dev/stdin $name)" = 1
  test "$(cat errors)" = 'triorder: the model has no triangles'
  test ! -s report
done
cmp in.obj out.obj
test ! -e new.obj

# A file that's read in pieces gives what it does through a pipe, and its mistakes have their lines.
awk 'BEGIN { for (i = 1; i <= 50000; i++) print "v", i, 0, 0 "\nf", i, -1, int(i / 2) + 1 }' > long.obj
test "$(exit_code_of long.obj out.obj)" = 0
test "$(cat long.obj | exit_code_of /dev/stdin piped.obj)" = 0
cmp out.obj piped.obj
echo 'f 1 2 50001' >> long.obj
test "$(exit_code_of long.obj out.obj)" = 1
grep -q 'line 100001: this face refers' errors
cmp out.obj piped.obj

# Another name for the model is still the model.
ln -s in.obj link.obj
test "$(exit_code_of in.obj link.obj)" = 2
grep -q 'the model itself' errors

test "$(exit_code_of in.obj no-folder/out.obj)" = 2
test ! -s report

code=0
"$PROGRAM" in.obj saved.obj > /dev/full 2> errors || code=$?
test "$code" = 3
cmp in.obj saved.obj
