#!/bin/sh
# Runs the built program, $PROGRAM, on a detailed model, and on shapes that would take hours if any
# step were quadratic. Each takes about a second.
set -e
export LC_ALL=C

# A digest of a model's triangles, each with its part and its coordinates, in any order.
digest() {
  awk '$1 == "v" { v[++n] = $2 "," $3 } $1 == "g" { g = $2 }
       $1 == "f" { print g, v[$2 + 0], v[$3 + 0], v[$4 + 0] }' "$1" | sort | cksum
}

# The checksums are of what the program wrote before it was tuned, with today's advice.
reorder() {
  timeout 60 "$PROGRAM" "$1.obj" out.obj > report
  test "$(digest "$1.obj")" = "$(digest out.obj)"
  test "$(cat out.obj report | cksum)" = "$2"
}

# A million triangles in three parts, shuffled together.
awk 'BEGIN {
  side = 708; count = 2 * (side - 1) * (side - 1)
  for (i = 0; i < side * side; i++) print "v", i % side, int(i / side), 0
  for (i = 0; i < count; i++) {
    t = (i * 618041) % count; cell = int(t / 2); row = int(cell / (side - 1)); a = cell + row + 1
    print "g part" int(row * 3 / side)
    if (t % 2) print "f", a, a + 1, a + side; else print "f", a + 1, a + side + 1, a + side
  }
}' > surface.obj
reorder surface "3601501984 28191076"
test "$(grep -c '^g ' out.obj)" = 3
grep -q '999,698   3.000   0.6[0-4][0-9]  in all' report

# The reported misses are those of a real queue, and no vertex is used before its turn.
recount=$(awk '
  $1 == "g" { split("", held); split("", queue) }
  $1 == "f" {
    triangles++
    for (k = 2; k <= 4; k++) {
      if ($k > highest + 1) exit 1
      if ($k > highest) highest = $k + 0
      if ($k in held) continue
      slot = misses++ % 16
      if (slot in queue) delete held[queue[slot]]
      queue[slot] = $k; held[$k] = 1
    }
  }
  END { printf "%.3f", misses / triangles }' out.obj)
grep -q " $recount  in all" report

# A body of uneven parts, with seams. One has two materials, and one has two smoothing groups.
awk 'BEGIN {
  side = 400; n = side * side; print "# order-sensitive: part3"
  for (i = 0; i < n; i++) printf "v %d.%06d -%d.5 0\n", i % side, i, i / side
  for (i = 0; i < 2 * n; i++) printf "vt 0.%06d 1\n", i
  for (i = 0; i < n; i++) printf "vn 0 0.%06d 1\n", i
  for (row = 0; row < side - 1; row += rows) {
    rows = int((side - row) / 2); count = 2 * rows * (side - 1); print "g part" ++part
    for (i = 0; i < count; i++) {
      t = (i * 618041) % count; x = int(t / 2) % (side - 1)
      a = (row + int(t / 2 / (side - 1))) * side + x; seam = int(x / 50) % 2 * n
      if (part == 1) print "usemtl", (x < 130 ? "skin" : "nail")
      if (part == 2) print "s", 1 + i % 3 % 2
      if (t % 2) print "f", corner(a), corner(a + 1), corner(a + side)
      else print "f", corner(a + 1), corner(a + side + 1), corner(a + side)
    }
  }
}
function corner(i) { i = (i * 7919) % n + 1; return i "/" (i + seam) "/" (n + 1 - i) }' > body.obj
reorder body "485549122 29347002"

# A strip whose million triangles alternate between two parts, neither of which can gain.
awk 'BEGIN {
  n = 1000000
  for (i = 1; i <= n + 2; i++) print "v", i, 0, 0
  for (i = 1; i <= n; i++) { print "g", (i % 2 ? "a" : "b"); print "f", i, i + 1, i + 2 }
}' > strip.obj
timeout 60 "$PROGRAM" strip.obj out.obj > report
test "$(grep -c 'kept, no gain' report)" = 2
cmp strip.obj out.obj

# Drawing one of them last gives what moving it by hand does.
awk '$1 == "v" { print; next } $1 == "g" { g = $2 } { print > (g ".faces") }' strip.obj > moved.obj
cat b.faces a.faces >> moved.obj
timeout 60 "$PROGRAM" moved.obj by-hand.obj > by-hand
timeout 60 "$PROGRAM" strip.obj out.obj --last a > report
cmp by-hand.obj out.obj
cmp by-hand report

# One vertex is in every triangle. In the second model, it has another normal each time.
for has_normals in 0 1; do
  awk -v has_normals=$has_normals 'BEGIN {
    n = 300000
    for (i = 0; i <= n; i++) { print "v", i, 0, 0; print "vn", i, 0, 1 }
    for (i = 0; i < n; i++) {
      t = (i * 185407) % n
      print "f", (has_normals ? "1//" (t + 1) : 1), t + 2, (t + 1) % n + 2
    }
  }' > hub.obj
  if [ $has_normals = 0 ]; then reorder hub "3758170452 13055815"; else reorder hub "1935640496 15344821"; fi
done

# Every triangle is a part of its own with its own material, and half of them are marked.
awk 'BEGIN {
  for (i = 1; i <= 200000; i++) {
    print "v", i, 0, 0; print "g p" i; print "usemtl m" i; print "f 1", int(i / 2) + 1, i
    if (i % 2) print "# order-sensitive: p" i
  }
}' > crumbs.obj
reorder crumbs "2442153185 25066994"
test "$(grep -c 'kept, order-sensitive' report)" = 100000

# The first 10,000 of those are drawn last.
timeout 60 "$PROGRAM" crumbs.obj out.obj $(seq -f '-l p%g' 10000 -1 1) > report
{ seq 10001 200000; seq 10000; } > wanted
sed -n 's/^g p//p' out.obj | cmp - wanted
sed -n 's/^usemtl m//p' out.obj | cmp - wanted
sed -n 's/.*kept.*  p//p' report | cmp - wanted

# Each of 200,000 parts has a tab in its name, and the word skin. Only those that are named move.
awk 'BEGIN {
  print "v 0 0 0\ng skin\nf 1 1 1"
  for (i = 1; i <= 200000; i++) print "g skin\t" i "\nf 1 1 1"
}' > names.obj
printed=$(printf 'skin\357\277\275')
timeout 60 "$PROGRAM" names.obj out.obj -l skin $(seq -f "-l $printed%g" 10000) > report
{ seq 10001 200000; echo; seq 10000; } > wanted
sed -n 's/^g skin.\{0,1\}//p' out.obj | cmp - wanted

# A part uses 100,000 materials twice over, in the opposite order to the part before it.
awk 'BEGIN {
  n = 100000; print "v 0 0 0\nv 1 0 0\nv 0 1 0\ng tear"
  for (i = n; i >= 1; i--) print "usemtl m" i "\nf 1 2 3"
  print "g eye"
  for (i = 0; i < 2 * n; i++) print "usemtl m" (i % n + 1) "\nf 1 2 3"
}' > layers.obj
timeout 60 "$PROGRAM" layers.obj out.obj > report
{ seq 100000 -1 1; seq 100000; } > wanted
sed -n 's/^usemtl m//p' out.obj | cmp - wanted
