# triorder

Reorders a model's triangles and vertices, so that a viewer can reuse the corners that it has just processed. It reads and writes Wavefront OBJ, and prints each part's cache misses per triangle. That's 3 at worst, and about 0.5 at best for a smooth surface.

Triangles are emitted in fans around one vertex at a time, by the "Tipsify" method of Sander, Nehab and Barczak. A part's new order is used only if it causes fewer misses in a simulated first-in, first-out cache. The vertices are then moved into the order in which they're first used.

## Running it

    stet build -o tmp/triorder
    printf 'v %s 0 0\n' 1 2 3 4 5 6 7 > tmp/head.obj
    printf '%s\n' 'g jaw' 'f 1 2 3' 'f 5 6 4' 'f 3 2 7' 'g skin' 'f 1 2 3' >> tmp/head.obj
    tmp/triorder tmp/head.obj tmp/fast.obj --cache 3 --order-sensitive skin

That saves tmp/fast.obj, and prints:

    Cache misses per triangle, with a cache of 3 corners:
      triangles  before   after  order                  part
              3   3.000   2.333  reordered              jaw
              1   3.000   3.000  kept, order-sensitive  skin
              4   3.000   2.500  in all

- `--cache N` is how many corners the viewer's cache holds, 16 by default. If in doubt, guess low.
- `--order-sensitive PART` keeps a part's triangle sequence, and can be repeated. So does a line `# order-sensitive: PART` anywhere in the model. PART is the name on a `g` or an `o` line, or the name in the report.
- For just the numbers, save to /dev/null.
- Export the model as triangles, with smooth shading or no normals. Flat-shaded triangles share no corners, so no order helps them.
- Keep the original if you have morph targets or other files that go by vertex number.

It exits with 1 for a mistake in the model or a part's name, with 2 for a wrong option or a file that can't be read or saved, and with 3 if the model was saved but the report couldn't be printed.

## Speed
These are shuffled surfaces on a four-core machine, saved to /dev/null.

| Triangles | File | Time | Memory | Misses per triangle |
|-|-|-|-|-|
| 1 million | 38 MB | 0.3 s | 110 MB | 3.000 to 0.603 |
| 10 million | 410 MB | 3.3 s | 1.0 GB | 3.000 to 0.605 |
| 10 million in 20 parts, with textures and normals | 1.1 GB | 3.3 s | 1.6 GB | 3.000 to 0.608 |
| 10 million, flat-shaded | 910 MB | 6.2 s | 2.7 GB | stays at 3.000 |

## What's proved
These are about the model in memory, for each step that finishes.
- Reordering a part loses, doubles and invents no triangle. Each keeps its corners in their order, and so its facing direction, and keeps its material and its part.
- Reordering a part that's flagged as order-sensitive leaves its sequence alone.
- A part's order changes only if the new one causes fewer misses, and both counts are exactly those of a first-in, first-out cache.
- Moving the vertices loses none, and leaves every corner with the same position, texture coordinates, normal and paint.

## What's only tested
- Reading and writing OBJ, telling which corners are the same, finding the parts that a mark names, running the steps over all the parts, and gathering scattered parts. Generated files are compared before and after by a separate, slow reader.
- That the vertices end up in first-use order, and that the report prints the right numbers.
- That the fans are the method's, against a plain version, and that the time is near-linear, on a million triangles and on awkward shapes.
- That a failed run or a power cut leaves the old output or the new one, and never touches the model.

Indexes and sums are checked at run time. NOTES.md has the decisions that the spec left open.
