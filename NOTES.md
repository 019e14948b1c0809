# Notes

## Open questions about the spec
- Should a full-width colon, as in `# order-sensitive：jaw`, count as a mark's colon? For now only ASCII's does. So that comment stops the run, as a mark for `：jaw`, and with an en dash as well it's no mark at all.
- What should be saved for a printed name that itself spells a mark, such as `a#order�sensitive:b`, where the model has a control character? For now it's saved as given, so a second run stops at it as a misplaced mark. Its exact bytes do hold.

## Rules that must always hold
1. No triangle is lost, doubled or invented. A split face of n corners counts as its n − 2 triangles, written where it stood.
2. Every triangle keeps its corners and faces the way it did.
3. Every triangle stays in its named part, and keeps its material.
4. An order-sensitive mark, in any of its spellings, either keeps its part's triangle sequence or stops the run.
5. A part's order changes only if that causes fewer misses, and the misses that are reported are the real count.
6. Vertices come out in the order that they're first used, and none is lost or altered.
7. A run that fails never touches the model, and leaves any earlier output as it was, unless the whole new one was already saved.
8. A model with no triangles never replaces an earlier output.
9. Triangles of parts that the report calls kept never change places with one another, unless `--last` names the part of just one of them. So without it, if no part is reordered, the whole model is drawn in the sequence that it came in.
10. A split face leaves no gap. Each edge of its outline is in just one of its triangles, running the same way, and each other edge is in two, once each way.
11. No triangle of a split face is backward, unless the report counts that face as doubtful.
12. For a model that's all triangles, `--triangulate` changes neither OUT nor the report.
13. In whatever is saved, the triangles of the parts that `--last` names come after all others.
14. `--last` never changes a part's own sequence of triangles, or its counts of misses.
15. Two triangles change places because of `--last` only if just one of them is in a named part.
16. A part first uses its materials in the same order in OUT as in the model.
17. Every part's name that the report prints is known to both options, and for `--last` chooses just the rows that show it.

## Other rules
- The format is Wavefront OBJ. A part is marked as order-sensitive by a comment in the model, or by the option `--order-sensitive`. README.md gives the comment's spellings.
- "In place" means in memory. The model goes to a new file, since the old vertex order can't be recovered and morph targets depend on it.
- Each part is counted by itself, from an empty cache, as when a viewer draws one part at a time.
- Faces of 4 to 10,000 corners are split only with `--triangulate`, since choosing a diagonal can change the surface. README.md says which triangles they become.
- A face may name a vertex twice. Those are two corners, and rule 10 is about the edges between corners.
- A face of five or more corners whose outline crosses or touches itself is doubtful only if no split without a backward triangle was found. One may still exist.
- Two corners are the same to the cache if they have the same position, texture and normal numbers, and the same material. Vertices with equal coordinates aren't merged.
- A part is an object and a group together, shown as `object/group`, or `default` with neither. As OBJ says, a group lasts past an `o` line, but what follows that line is another part.
- A part that's scattered through the file is gathered where it began, but only if it's reordered. Its misses, before and after, are those of its own triangles alone.
- Triangles before the first `usemtl` stay before it, since OBJ can't unset a material.
- A mark covers every part with that object or group, including each name in `g skin arm`. Case matters in the name. A mark that matches no triangles is an error.
- `leg/skin` marks just the part with that name in the report, and not `leg/skin left`. A `#` may be part of a name, as in `o Sphere #2`, so `skin` doesn't mark `o skin # outer`.
- A mark from the command line is saved in the output as a comment, in the bytes that were given, so later runs respect it.
- Only a part's whole name has a printed form. So `skin�arm` doesn't name `body/skin�arm`, though the group's exact bytes do.
- `--last` is refused if a named part has triangles with no material, and a part that isn't named has some with one. OBJ can't unset a material, so moving them would break rule 3.
- A name given to `--last` that matches no triangles is reported after any mistake in the model or its marks, and ahead of a part that can't move for lack of a material.
- A part with no object, group or smoothing group that comes to follow one that has them is written with a bare `o`, a bare `g` or `s off`.
- Vertex lines are copied as they're written. Positions, texture coordinates and normals each get their own first-use order, with unused ones last.
- A vertex's numbers are checked only if a face to be split uses it. One too large for a 64-bit float, such as `1e999`, isn't finite. A comment may follow the third with no space.
- The first face with a vertex that lacks three numbers is reported after any mistake in a line or in the paint, and ahead of a mark that matches no part.
- ZBrush's `#MRGB` paint moves with its vertices. It's an error if it doesn't have one color for each.
- Comments and `mtllib` lines move to the top. Blank lines, comments after a face, and names or materials with no triangles are dropped. Lines end in LF, and vertex numbers are positive.
- A comment may end in a backslash, which doesn't continue it. It's written with a blank line after it, for viewers that would join it to the next line.
- These are refused, with their line's number: faces of under three corners, or over three (over 10,000 with `--triangulate`), lines, points, curves and other statements, lines continued by a backslash, a face that comes before its vertices, and an order-sensitive mark that follows something else on its line.
- A model with no triangles is refused. A mistake in a line or in the paint is reported ahead of that, and that ahead of a mark that matches no part.
- A model with over a billion triangles, after splitting, is refused, since numbers are 32 bits.
- If 100 or more triangles average 1.5 distinct corners each or more, the report ends with advice on exporting. That's to merge equal vertices if the model has no `vn` line, and otherwise to use smooth shading or no normals.
- If the model's size or time changes while it's being read, it's read again, and has to have stayed the same for a second. After three tries it's refused.
- The output can't be the model itself, by any name.
