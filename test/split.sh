#!/bin/sh
# Runs the built program, $PROGRAM, on a million quads and on faces of 10,000 corners. Each run
# takes under a second.
set -e
export LC_ALL=C

# A shuffled sheet, in which some quads are notched at their second corner. It's written as quads,
# and as the triangles that they should become.
awk 'BEGIN {
  side = 1001; count = (side - 1) * (side - 1)
  for (i = 0; i < side * side; i++) {
    x = i % side; y = int(i / side); notch = (x % 3 == 1 && y % 3 == 0) * 3
    line = "v " (4 * x - notch) " " (4 * y + notch) " 0"
    print line > "quads.obj"; print line > "triangles.obj"
  }
  for (i = 0; i < count; i++) {
    cell = (i * 618041) % count; x = cell % (side - 1); y = int(cell / (side - 1))
    a = y * side + x + 1; b = a + 1; c = b + side; d = a + side
    print "f", a, b, c, d > "quads.obj"
    if (x % 3 == 0 && y % 3 == 0) print "f", b, c, d "\nf", b, d, a > "triangles.obj"
    else print "f", a, b, c "\nf", a, c, d > "triangles.obj"
  }
}'
timeout 60 "$PROGRAM" triangles.obj expected.obj > expected
timeout 60 "$PROGRAM" -t triangles.obj out.obj > report
cmp out.obj expected.obj
cmp report expected

echo 'Faces split: 1,000,000, into 2,000,000 triangles.' >> expected
timeout 60 "$PROGRAM" -t quads.obj split.obj > report
cmp split.obj expected.obj
cmp report expected
cat quads.obj | timeout 60 "$PROGRAM" -t /dev/stdin piped.obj > report
cmp piped.obj expected.obj
cmp report expected

# Splits one face. The argument is awk that sets x and y for corner i.
split_cap() {
  awk 'BEGIN {
    for (i = 0; i < 10000; i++) { '"$1"'; print "v", int(x), int(y), int(x) + 2 * int(y) }
    printf "f"; for (i = 1; i <= 10000; i++) printf " %d", i; print ""
  }' > cap.obj
  timeout 20 "$PROGRAM" -t cap.obj out.obj > report
  grep -qx 'Faces split: 1, into 9,998 triangles.' report
}

# These run counterclockwise: a kidney, a comb, and a band that's wound into a spiral.
for shape in \
  't = i * 0.000628; r = 1e6 - 8e5 * exp(-8 * (t - 2) ^ 2); x = r * cos(t); y = r * sin(t)' \
  'x = -int(i / 2); y = (i % 9999 == 0) ? -1 : (i % 4 == 1 || i % 4 == 2) * 900' \
  't = (i < 5000 ? i : 9999 - i) / 10; r = 100 * (t + (i < 5000 ? 13 : 10)); x = r * cos(t); y = r * sin(t)'
do
  split_cap "$shape"
  test "$(grep -c Doubtful report)" = 0
  awk '$1 == "v" { x[++n] = $2; y[n] = $3 }
       $1 == "f" && (x[$3] - x[$2]) * (y[$4] - y[$2]) < (y[$3] - y[$2]) * (x[$4] - x[$2]) { exit 1 }' out.obj
done

# A lopsided figure of eight has no good split.
split_cap 't = i * 0.000628; x = 1e6 * cos(t); y = 1e6 * sin(t) * (cos(t) + 0.3)'
grep -qx 'Doubtful faces: 1, the first on line 10001, in default.' report

# A very long vertex line is read once, however many quads use it.
awk 'BEGIN {
  printf "v 0 0 0."; for (i = 0; i < 100000; i++) printf "0000000000"
  print "\nv 1 0 0\nv 1 1 0\nv 0 1 0"
  for (i = 0; i < 300000; i++) print "f 1 2 3 -1"
}' > long.obj
timeout 20 "$PROGRAM" -t long.obj out.obj > report
test "$(tail -n 1 report)" = 'Faces split: 300,000, into 600,000 triangles.'
