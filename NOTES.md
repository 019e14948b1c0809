# Notes

## Rules that must always hold
1. No triangle is lost, doubled or invented. Each keeps its corners, its facing direction, its named part and its material.
2. An order-sensitive mark, in any of its spellings, either keeps its part's triangle sequence or stops the run.
3. A part's order changes only if that causes fewer misses, and the misses that are reported are the real count.
4. A part first uses its materials in the same order in OUT as in the model.
5. Reordering never makes the triangles of parts that the report calls kept change places with one another. So if no part is reordered or named by `--last`, the whole model is drawn in the sequence that it came in.
6. `--last` puts the named parts' triangles after all others. They keep their sequence among themselves, and so do the rest, so no part's own sequence or count of misses changes.
7. Vertices come out in the order that they're first used, and none is lost or altered.
8. A split face of n corners counts as its n − 2 triangles, written where it stood. `--triangulate` does nothing else, so for a model that's all triangles it changes neither OUT nor the report.
9. A split face leaves no gap: each edge of its outline is in just one of its triangles, running the same way, and each other edge is in two, once each way. None of them is backward, unless the report counts the face as doubtful.
10. Every part's name that the report prints is known to `--order-sensitive` and `--last`, and for `--last` it chooses just the rows that show it.
11. A run that fails never touches the model, and leaves any earlier output as it was, unless the whole new one was already saved. A model with no triangles always fails.

## Other rules

### Counting misses
- Two corners are the same to the cache if they have the same position, texture and normal numbers, and the same material. Vertices with equal coordinates aren't merged.
- If 100 or more triangles average 1.5 distinct corners each or more, the report ends with advice on exporting. That's to merge equal vertices if the model has no `vn` line, and otherwise to use smooth shading or no normals.

### Names and marks
- A mark covers every part with that object or group, including each name in `g skin arm`, but `leg/skin` doesn't cover `leg/skin left`. Case matters in the name. A `#` may be part of a name, as in `o Sphere #2`, so `skin` doesn't mark `o skin # outer`.
- A form feed may come before the colon of `order-sensitive`, but makes any other spelling a plain comment.
- Only a part's whole name has a printed form. So `skin�arm` doesn't name `body/skin�arm`, though the group's exact bytes do.

### Reading the model
- If the model's size or time changes while it's being read, it's read again, and has to have stayed the same for a second. After three tries it's refused.
- A comment may end in a backslash, which doesn't continue it. It's written with a blank line after it, for viewers that would join it to the next line.
- A face may name a vertex twice. Those are two corners, and rule 9 is about the edges between corners.
- A vertex's numbers are checked only if a face to be split uses it. One too large for a 64-bit float, such as `1e999`, isn't finite.

### What's saved
- "In place" means in memory. OUT can't be the model itself, by any name, since the old vertex order can't be recovered and morph targets depend on it.
- Vertex lines are copied as they're written. Positions, texture coordinates and normals each get their own first-use order, with unused ones last. ZBrush's `#MRGB` paint moves with its vertices.
- Comments and `mtllib` lines move to the top. Blank lines, comments after a face, and names or materials with no triangles are dropped. Lines end in LF, and vertex numbers are positive.
- Triangles before the first `usemtl` stay before it, since OBJ can't unset a material.
- A part with no object, group or smoothing group that comes to follow one that has them is written with a bare `o`, a bare `g` or `s off`.

### Refusals
- A line is refused, with its number, if it's a face of under three corners, a face that comes before its vertices, a statement that isn't part of a mesh, or one that's continued by a backslash. So is a line where an order-sensitive mark follows something else.
- A model with over a billion triangles, after splitting, is refused, since numbers are 32 bits.
- If several things are wrong, the first in this list is reported:
  1. a mistake in a line
  2. paint that doesn't have one color for each vertex
  3. the first face to be split with a vertex that lacks three numbers
  4. a model with no triangles
  5. a mark that matches no triangles
  6. a name given to `--last` that matches no triangles
  7. a part that can't be drawn last for lack of a material
