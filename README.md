# triorder

A detailed model turns sluggishly in a viewer if its triangles are stored in no useful order. triorder reads such a model from a Wavefront OBJ file, and saves the same triangles in an order that draws faster.

It works because a viewer keeps the last few corners that it has processed in a small cache. A corner that isn't there is a *miss*, and has to be processed again. triorder puts neighboring triangles together so that there are fewer misses, and reports how many there were before and after.

## Running it
Give it the model and a name for the new file, as in `triorder MODEL OUT`. These commands build it, make a tiny model of two parts, and reorder that for a tiny cache:

    stet build -o tmp/triorder
    printf 'v %s 0 0\n' 1 2 3 4 5 6 7 > tmp/head.obj
    printf '%s\n' 'g jaw' 'f 1 2 3' 'f 5 6 4' 'f 3 2 7' 'g skin' 'f 1 2 3' >> tmp/head.obj
    tmp/triorder tmp/head.obj tmp/fast.obj --cache 3

The last one saves tmp/fast.obj, and prints this report:

    Cache misses per triangle, with a cache of 3 corners:
      triangles  before   after  order                  part
              3   3.000   2.333  reordered              jaw
              1   3.000   3.000  kept, no gain          skin
              4   3.000   2.500  in all

## Reading the report
The report has a row for each part of the model, and one for them all. A part is an object and a group together, as the file's `o` and `g` lines name them. It's shown as `object/group`, or as `default` if it has neither.

The columns `before` and `after` give the misses per triangle, and lower is better. The worst is 3, and the best for a smooth surface is about 0.5. Each part is counted from an empty cache, as when a viewer draws one part at a time.

The column `order` says what happened to the part:
- `reordered` means that it has a new order, which causes fewer misses.
- `kept, no gain` means that the new order was no better, so it wasn't used.
- `kept, order-sensitive` means that you asked for the part's sequence to be kept.

## Options
- `--cache N`, or `-c N`, says how many corners the viewer's cache holds. The default is 16. If in doubt, guess low.
- `--order-sensitive PART`, or `-s PART`, keeps a part's triangles in their sequence. So does the comment `# order-sensitive: PART` in the model.
- `--last PART`, or `-l PART`, draws a see-through part after the others.
- `--triangulate`, or `-t`, splits quads and larger faces into triangles. Without it they're refused.

PART is the name on a `g` or an `o` line, or the name in the report. You can repeat `--order-sensitive` and `--last` for more parts. Later sections have the details of the last three options.

## Before you run it
- Export the model with smooth shading or no normals. Flat-shaded triangles share no corners, so no order helps them. Nor does it help a scan from STL, until its equal vertices are merged.
- Let the export finish first. A model that's seen to be changing is read again or refused. One with no triangles is refused, and OUT is neither made nor changed.
- Keep the original if you have morph targets or other files that go by vertex number, since the vertices get new numbers.
- If you want just the report, make OUT /dev/null.

## What's proved
In short, it's proved that reordering loses and alters no triangle or vertex, keeps an order-sensitive part's sequence, and never adds to a part's misses. Much of reading and writing the file is only tested, and so is how good the new order is.

The statements below hold for every model, for each step that finishes. They're about the model in memory, from the end of reading to the start of writing, unless they say otherwise. That each step is given the options that you typed is only tested.

**Choosing parts by name** (`marks.apply`, `last.find_parts`):
- A part is order-sensitive if a comment or the command line marks one of its names. Which comments are marks, and that no other part is order-sensitive, is only tested.
- A name given to `--last` chooses the parts that have it as their whole name, or if there are none, every part that has it as another name. No other part is chosen.
- For both, which names a part has, and which of them are whole, is only tested.

**Reordering,** before `--last` moves anything (`reorder`):
- No triangle is lost, doubled or invented. Each keeps its corners in their order, its material, its smoothing group and its part. For most parts, this rests on the run-time checks below.
- An order-sensitive part keeps its sequence of triangles.
- Each part first uses its materials in the same order as before.
- The triangles of kept parts, order-sensitive or not, never change places with one another. If no part is reordered, the whole model keeps its sequence.
- The counts of misses, before and after, are exactly those of a first-in, first-out cache. That equal corners are recognized as one is only tested.
- A part's sequence changes only if its count falls. Each part is counted by itself, so this says nothing of a viewer that draws several parts in one go.

**Drawing parts last** (`last.move_parts`):
- The chosen parts' triangles come after all others. They keep their sequence among themselves, and so do the rest. With no name, nothing moves.
- No part changes, and nor does its own sequence of triangles, so its counts of misses still hold.
- The move is refused if it would put a triangle with no material after one that has a material, and for no other reason. That the triangles with no material are rightly identified, and start out first, is only tested.

**Moving the vertices** (`first_use.arrange`):
- Every corner keeps its position, texture coordinates, normal and paint, and no vertex is lost or altered.
- Positions, texture coordinates and normals each end in first-use order.

**Splitting a face** (`tiles.leave_no_gap`, `Faces.push_tiles`):
- Every split, doubtful or not, has n − 2 triangles of the face's corners, and leaves no gap. Each edge of the outline is in just one of them, running the same way, and each other edge is in two, once each way. Putting those triangles in the face's place is only tested.

**Pieces of the reading and writing:**
- Once a vertex's line has been read, it's written back byte for byte, wherever it has moved (`Vertices`).
- A triangle's line that's read the quick way, as most are, gives just the corners that are written in it (`read_faces`). For other faces, such as quads or those with negative numbers, only each number's value is proved (`read_index`).
- No face that's accepted refers to a vertex that the model lacks (`Reader`).
- Matching up a part's corners for the cache changes no triangle, and never takes two different corners, or those of two materials, for one (`corners.number`).
- When writing starts, each triangle is there once, in its part's sequence, with its own part, material, smoothing group and corners (`model.each_is_drawn_once`, `Drawing.new`).
- Nothing is saved unless there's at least one triangle to write (`save_drawing`).

## What's checked at run time
It isn't proved that a run finishes. A bug that broke one of these would stop it, with no output saved.
- The fast walk, which is the code that orders most parts, checks that it emitted as many triangles as the part has, and that each fan left its center none. Given those, it's proved that they're the same triangles.
- Indexes and sums are checked.

Each split is also checked for backward triangles, which doesn't stop the run. It's proved that a face is doubtful unless its triangles pass that check, and that a face with a direction keeps its fan if that passes (`split.choose`). The check's arithmetic is only tested, against whole numbers.

## What's only tested
Tests try each of these on many models, but nothing proves it for all:
- The file is rightly cut into lines and pieces, and those are joined again. Each face goes in its part with its material, and one that comes before its vertices is refused.
- The text of faces, names, materials and paint is rightly written, and the file's pieces come in order. Generated files are compared before and after by a separate, slow reader.
- A split is found for every outline that neither crosses nor touches itself, and a quad gets its other diagonal when it should.
- A vertex's numbers are rightly read, the split and doubtful faces are rightly counted, and `--triangulate` changes nothing for a model of triangles.
- Equal corners get one number. If they didn't, the counts of misses could be wrong.
- The new order is that of the method below, and a better order is taken. The fast walk is compared with the plain one, and that with a slow version of the method.
- A reordered part is gathered where it began and has each material's triangles together, triangles with no material stay first, and unused vertices keep their order.
- The output, the counts and each refusal of a line are those of a slow, plain version of the whole command, in src/plain_run.tests, however the file is cut into pieces.
- `--last` refuses the first name that matches no triangles, and no other, and it moves the report's rows.
- Both options that take a part know it by its exact bytes and by its printed name, and a saved mark holds on a second run, apart from the one case under Limits.
- A model with no triangles gets its message and exit code, and no other model does.
- A model that changes while it's being read is read again, or refused if it keeps changing.
- The report prints the right numbers and verdicts, and the time is near-linear, on a million triangles or quads and on awkward shapes.
- A failed run or a power cut leaves the old output or the new one, and never touches the model.

The lemmas are in src/proofs/ and src/orders.stet.

## How the order is chosen
Triangles are emitted in fans around one vertex at a time, by the "Tipsify" method of Sander, Nehab and Barczak. The program has a fast walk and a plain walk, which find the same order. A part's new order is used only if it causes fewer misses in a simulated first-in, first-out cache.

A reordered part is gathered where it began, and all other triangles keep their sequence among themselves. Any parts that `--last` names go to the end. The vertices are then moved into the order in which they're first used.

A reordered part has each material's triangles together, and its materials come in the order that it first uses them. So a part that returns to an earlier material, as in glass, iris, glass, needs an order-sensitive mark to keep that sequence.

## Marking a part as order-sensitive
The comment `# order-sensitive: PART` is called a mark. It can be anywhere in the model, on a line of its own. The option `--order-sensitive` saves such a comment in OUT, in the bytes that you gave, so that later runs respect it. A mark that matches no triangles stops the run.

A mark can be in upper or lower case. If it has its colon, any spaces, tabs, hyphens and underscores, or nothing, may join the two words, as in `# order sensitive: skin` or `#OrderSensitive : skin`. Only `order-sensitive` is a mark without a colon.

A mark that has its colon may be pasted from a document. Any bytes outside ASCII, such as an en dash or a non-breaking space, count as spaces after the `#`, between the two words and before the colon. After the colon they're part of the name.

## Drawing parts last
If the name given to `--last` is a part's whole name in the report, it chooses only the parts with that whole name. Any other name is matched as for `--order-sensitive`.

Take care: a group lasts past an `o` line. After `o body` and `g skin`, an `o heart` with no `g` line of its own is `heart/skin`, and `--last skin` moves both. The report's name, such as `body/skin`, chooses exactly.

Of the triangles that OUT would have without `--last`, those of the named parts move to the end, even if they're order-sensitive. They keep their sequence among themselves, whatever the order of the options, and so do the rest. The report's rows move in the same way, and its numbers don't change. Naming a part doesn't make it order-sensitive, and saves no comment. A name that matches no triangles is refused.

OBJ can't unset a material. So if a named part has triangles with no material, and a part that isn't named has some with one, nothing is saved. Give the part a material, and run it again:

    triorder: give all of skin a material, or --last would give it another's

## Splitting faces
With `--triangulate`, a face of n corners, from 4 to 10,000, becomes n − 2 triangles of its own corners. No vertex is added or changed. OUT and the report are as if you had written those triangles where the face stood, even in an order-sensitive part.

The fan of a face abcde is abc, acd, ade. A triangle pqr's direction is (q − p) × (r − p), and a face's is the sum of its fan's. A triangle is backward if the dot product of the two is negative. One with no area isn't backward, and stays.

1. The fan is used if it has no backward triangle.
2. Otherwise a quad becomes bcd, bda, if neither is backward. A larger face has its corners cut off one by one. That finds a split with none backward whenever the outline, seen along the face's direction, neither crosses nor touches itself.
3. Failing that, the fan is used, and the face is doubtful. So is a face whose direction is zero.

The report then gains the first of these lines, and the second if any face was doubtful. The exit code is still 0.

    Faces split: 1,200, into 2,403 triangles.
    Doubtful faces: 2, the first on line 1450, in skull/jaw.

## Names with odd characters
The report prints `�` for a tab, another control character, a direction mark, or bytes that aren't UTF-8. A mark, `--order-sensitive` and `--last` all take a part's names in their exact bytes. They also take its whole name as it's printed, which covers all the parts that print alike.

Join a name that starts with a dash to its option, as in `--last=-x`.

## Exit codes
- It exits with 0 if it saved the model and printed the report.
- It exits with 1 for a mistake in the model or a part's name, a model with no triangles, or a part that needs a material to be drawn last.
- It exits with 2 for a wrong option, or a file that can't be read or saved.
- It exits with 3 if the model was saved but the report couldn't be printed.

## Limits
- OUT is replaced without asking, even if it's another model, as with `triorder *.obj` in a folder of two, or the one that was piped in.
- A warped quad's diagonal may differ from your sculpting program's, which changes the surface a little.
- A face of over 10,000 corners is refused. So is a face to be split that uses a `v` line whose first three values aren't all finite decimal numbers. Lines, points and curves are always refused.
- A `#` ends a vertex's third number, so `1.#INF00` there is read as 1.
- Only ASCII's colon is a mark's colon. With a full-width one, `# order-sensitive：jaw` stops the run, and the other spellings are plain comments.
- If a part's printed name itself spells a mark, as `a#order�sensitive:b` does, the mark that's saved from it stops a second run. Give the name's exact bytes instead.
- A doubtful face may have backward or overlapping triangles. One whose outline crosses or touches itself may be doubtful even though it has a good split.
- Directions are worked out to about 16 digits. Where rounding decides, as for corners that are almost in a line, a face may get either answer, but the same one on every run.
- Gathering a reordered part can add misses in a viewer that draws several parts in one go. The report won't show that, since it counts each part by itself.
- Reordering can scatter a part's smoothing groups, so OUT may have many more `s` lines.
- A file that's cut short after some triangles can pass for whole. It needs no final line end.
- One material name is one material, whichever `mtllib` defines it.
- Ctrl-C during the save can leave a hidden `.OUT.….saving~` file beside OUT, which may be deleted.

## Speed
These are shuffled closed surfaces, read from a file and saved to a file, on a shared four-core machine. Its times vary: each of the two middle rows took from 0.9 s to over 2 s as its load changed. For the body, saving takes over a third of the time, and is limited by the disk.

| Triangles | File | Time | Memory |
|-|-|-|-|
| 1 million | 38 MB | 0.14 s | 63 MB |
| 10 million | 410 MB | 1.2 s | 540 MB |
| 10 million in a body of 200 parts, with textures and normals | 1.1 GB | 1.5 s | 740 MB |
| 10 million, flat-shaded | 990 MB | 4.9 s | 2,000 MB |

`--last` adds little: 100 million triangles in ten parts took about 10 s and 3,600 MB, with it or without.

A shuffled sheet of 5 million quads takes about 3 s and 530 MB with `--triangulate`, and one of 50 million about 38 s and 5,200 MB without saving. The time to split a notched face grows with the square of its corners. At 10,000, the slowest shape that was tried took 0.3 s.

Some models get the same answer more slowly:
- A part is ordered by the plain walk in src/fans.stet, and not the fast one, if it shares few corners, has several smoothing groups in one material, or has over 134 million corners or 268 million triangles.
- Faces with negative vertex numbers are read on one core.
- A model that comes through a pipe is held in memory whole.

NOTES.md has the rules that must always hold, and the smaller decisions that the spec left open.
