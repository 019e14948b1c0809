# Reviews

## 2027-01-08, at b79d5ac
One small bug was found. No run panicked, and none lost or changed a triangle of a whole model.

### Bug: no option can name a part whose name isn't UTF-8
Here the part is `crâne` in Latin-1, as an older Windows exporter writes it. In bash:

    printf 'v 0 0 0\nv 1 0 0\nv 0 1 0\ng cr\xe2ne\nf 1 2 3\ng jaw\nf 3 2 1\n' > tmp/in.obj
    tmp/main tmp/in.obj tmp/out.obj --last $'cr\xe2ne'

- **The right answer** is to save the jaw and then that part. README.md says that PART is the name on a `g` or an `o` line, or the name in the report, and these are the `g` line's exact bytes.
- **The program** exits with 1, saves nothing, and says `no part has the name "cr\x{e2}ne", given to --last`. It also refuses the name as the report prints it, `cr�ne`.

`--order-sensitive` refuses both too. A comment with the same bytes does mark the part, but `--last` has no comment, so she has to rename the part in the model.

### For the owner to decide
Each of these exits with 0 and no warning, and no rule forbids it.
1. **Reordering can swap a part's materials.** An eye with `usemtl iris` and then `usemtl glass` came out with the glass first, because an earlier part had used glass. In a viewer that draws in the file's order, the glass then hides the iris. `--last eye` doesn't help, and marking the eye gives up its gain. Should a part's materials keep their sequence?
2. **`--last skin` can take the organs along.** With `o body`, `g skin`, a face, `o heart` and a face, the heart is `heart/skin`, since a group lasts past an `o` line. Both parts match, so the skin still comes first. Naming `body/skin` is the way round. Should the report say which parts were matched?
3. **A mark that looks right can be passed over.** With an en dash or a non-breaking hyphen in `# order-sensitive: jaw`, or a non-breaking space after the `#`, the jaw is reordered. Text pasted from a document can have those.
4. **The model can be overwritten through a pipe.** `cat m.obj | triorder /dev/stdin m.obj` replaces it, and its vertex order is lost. With `< m.obj`, or through a link, it's refused.

The limits that the owner has already settled are as README.md gives them:
- A file cut inside its last number, from `f 10 11 12` to `f 10 11 1`, is saved with that wrong triangle.
- Gathering took a strip that alternates between two groups from 1,007 misses to 1,988 when drawn in one go, while the report showed a small gain.
- One material name under two `mtllib` lines becomes one material, and Ctrl-C during the save leaves a hidden file.

### What was tried
- 600 random models against a separate reader and cache, from a file and a pipe, with and without `--last`. They mixed scattered parts, materials, marks, paint, negative numbers, odd spacing and all three line ends. Triangles, sequences, first-use order and the parts' rows in the report all agreed.
- 80,000 outlines that neither cross nor touch themselves, many with corners in a line, checked in whole numbers. None was doubtful or had a backward triangle. Nor was any of 100,000 tilted and rounded ones doubtful, which included stars, keyholes and outlines that repeat their first corner.
- Kidneys, spirals and combs of 10,000 corners, in under 0.4 s each. A hundred such kidneys took 10 s. A face of 10,001 is refused.
- A million parts, marks, materials or smoothing groups, a million triangles on one vertex or edge, and a comment of 200 MB, in under 4 s each.
- 135 million vertices (18 s, 8.7 GB), and 270 million triangles on seven vertices, unsaved (22 s, 9.8 GB). The limit of a billion wasn't tried, for lack of memory.
- Links, folders, pipes and devices as MODEL or OUT, a full standard output, a model that's growing or replaced, a model twice over, and the program's own output. A pipe as OUT is refused with 2, so the program can't be piped into itself.

## 2027-01-08, again, at 5cfacca
This review looked where the first didn't, in the same code. It found one small bug, akin to the one above. No run panicked, or lost or changed a triangle.

### Bug: the report's name for a part is refused if the part's name has a tab
In bash:

    printf 'v 0 0 0\nv 1 0 0\nv 0 1 0\ng skin\tarm\nf 1 2 3\ng jaw\nf 3 2 1\n' > tmp/in.obj
    tmp/main tmp/in.obj /dev/null                     # The report calls the part skin�arm.
    tmp/main tmp/in.obj tmp/out.obj --last 'skin�arm'

- **The right answer** is to save the jaw and then that part, since README.md says that PART may be the name in the report.
- **The program** exits with 1, saves nothing, and says `no part has the name "skin�arm", given to --last`. `--order-sensitive` refuses it too.

The same goes for a name with an invisible left-to-right mark (U+200E), as pasted text can have. Unlike in the first review's bug, these names are valid UTF-8, and typing the `g` line's exact bytes does work.

### For the owner to decide
Each of these exits with 0 and no warning, and follows the rules as they're written.
1. **`--last skin` takes every group that has the word skin.** With `g skin` and then `g fat under skin`, both move, so the skin still comes first and hides the fat. `g heart # seen through skin` moves too. If the model has no `o` lines, no name chooses the skin alone. Should a whole name win over a word of another?
2. **`triorder *.obj` in a folder of two models destroys the second.** skull.obj was replaced by the reordered heart.obj. Should it take an option to replace a file that the program didn't write?
3. **A broken third coordinate can pass for a number.** Older Windows exporters write NaN and infinity as `-1.#QNAN0` and `1.#INF00`. With `--triangulate`, a quad that uses `v 1.#INF00 1 0` is refused. One that uses `v 1 1 1.#INF00` is split, since NOTES.md lets a comment follow the third number with no space. Should that be refused too?
4. **Reordering scatters smoothing groups.** A sheet of 977,202 triangles in 32 bands went from 32 `s` lines to 25,663, while the report showed a gain from 1.001 to 0.601. A viewer that starts a new batch at each `s` line could be slower for it, though none was tried. Should they stay together, as materials do?
5. **The advice on exporting can be no help.** "Try exporting with smooth shading, or without normals" is also printed for a model that has no normals, if each triangle has its own `v` lines, as from an STL scan, or its own `vt` lines. Should it say to merge the vertices, or the texture coordinates?

### What was tried
- 95,000 small models, most with a byte or two damaged, and over half padded so that they straddle or end near the 256 KB where the file is cut into pieces. A separate reader and cache agreed on each refusal's line, and on the triangles, first-use order and misses, with caches from 1 to a billion.
- Parts of up to 2.3 million triangles, checked whole in the same way. They had paint, vertex lines of every width, doubled triangles, triangles that repeat a corner, and vertices in thousands of triangles.
- 190,000 faces checked in whole numbers: warped, very thin, stepped, far from the origin, with doubled corners, and scaled by up to 1e±200. None whose outline neither crosses nor touches itself had a backward triangle. For 60,000 of them, the count of doubtful faces, each quad's diagonal and each corner's texture and normal were checked too.
- 12,600 tilted, stepped outlines rounded to between 4 and 17 decimals, and 8,000 caps with up to five bridged holes. None was doubtful.
- Four runs saving one OUT at once, a save that hits a limit on file size, runs on one and two cores, and runs suspended for 200 s.
- A pipe of 4.5 GB, one that stalls for five minutes, and a report that isn't read for as long.
- Odd values for each option, file names of 255 bytes or in Latin-1, and part names with quotes, backslashes, colons or a leading dash, whose saved marks held on a second run.
