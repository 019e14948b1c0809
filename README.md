# triorder

Reorders a model's triangles and vertices, so that a viewer can reuse the corners that it has just processed. It reads and writes Wavefront OBJ, and prints each part's cache misses per triangle. That's 3 at worst, and about 0.5 at best for a smooth surface.

Triangles are emitted in fans around one vertex at a time, by the "Tipsify" method of Sander, Nehab and Barczak. A part's new order is used only if it causes fewer misses in a simulated first-in, first-out cache. The vertices are then moved into the order in which they're first used.

## Running it

    stet build -o tmp/triorder
    printf 'v %s 0 0\n' 1 2 3 4 5 6 7 > tmp/head.obj
    printf '%s\n' 'g jaw' 'f 1 2 3' 'f 5 6 4' 'f 3 2 7' 'g skin' 'f 1 2 3' >> tmp/head.obj
    tmp/triorder tmp/head.obj tmp/fast.obj --cache 3 --order-sensitive skin

That saves tmp/fast.obj, and prints:

    Cache misses per triangle, with a cache of 3 corners:
      triangles  before   after  order                  part
              3   3.000   2.333  reordered              jaw
              1   3.000   3.000  kept, order-sensitive  skin
              4   3.000   2.500  in all

- `--cache N` is how many corners the viewer's cache holds, 16 by default. If in doubt, guess low.
- `--order-sensitive PART` keeps a part's triangle sequence, and can be repeated. So does a line `# order-sensitive: PART` anywhere in the model. PART is the name on a `g` or an `o` line, or the name in the report.
- For just the numbers, save to /dev/null.
- Export the model as triangles, with smooth shading or no normals. Flat-shaded triangles share no corners, so no order helps them.
- Keep the original if you have morph targets or other files that go by vertex number.

It exits with 1 for a mistake in the model or a part's name, with 2 for a wrong option or a file that can't be read or saved, and with 3 if the model was saved but the report couldn't be printed.

## Speed
These are shuffled closed surfaces, read from a file and saved to a file, on a shared four-core machine. Its times vary: each of the two middle rows took from 0.9 s to over 2 s as its load changed. For the body, saving takes over a third of the time, and is limited by the disk.

| Triangles | File | Time | Memory | Before tuning |
|-|-|-|-|-|
| 1 million | 38 MB | 0.14 s | 63 MB | 0.5 s, 107 MB |
| 10 million | 410 MB | 1.2 s | 540 MB | 6.3 s, 1,050 MB |
| 10 million in a body of 200 parts, with textures and normals | 1.1 GB | 1.5 s | 740 MB | 7.1 s, 1,700 MB |
| 10 million, flat-shaded | 990 MB | 4.9 s | 2,000 MB | 13 s, 2,800 MB |

Some models get the same answer more slowly:
- A part is ordered by the plain walk in src/fans.stet, and not the fast one, if it shares few corners, has several smoothing groups in one material, or has over 134 million corners or 268 million triangles.
- Faces with negative vertex numbers are read on one core.
- A model that comes through a pipe is held in memory whole.

## What's proved
These are about the model in memory, for each step that finishes.
- Reordering a part that's flagged as order-sensitive leaves it as it was.
- Reordering a part changes only its list of triangles and their materials and smoothing groups, and not its name or its table of corners.
- The count of misses before is exactly that of a first-in, first-out cache.
- A part changes only if the count for its new order is lower. That this second count is right is only tested.
- The plain walk lists each triangle exactly once. Most parts get the fast walk, which is only tested.

## What's only tested
- That reordering loses, doubles and invents no triangle, and that each keeps its corners in their order, its material and its part. The fast walk is compared with the plain one, and that with a slow version of the method.
- That moving the vertices loses none, leaves every corner with the same position, texture coordinates, normal and paint, and ends in first-use order.
- Reading and writing OBJ, packing vertex lines, telling which corners are the same, finding the parts that a mark names, running the steps over all the parts, and gathering scattered parts. Generated files are compared before and after by a separate, slow reader.
- That the output, the counts and each refusal of a line are those of a slow, plain version of the whole command, in src/plain_run.tests, however the file is cut into pieces.
- That the report prints the right numbers, and that the time is near-linear, on a million triangles and on awkward shapes.
- That a failed run or a power cut leaves the old output or the new one, and never touches the model.

Indexes and sums are checked at run time. NOTES.md has the decisions that the spec left open.
