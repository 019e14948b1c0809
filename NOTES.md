# Notes

## Open questions about the spec
- **Which file format?** The spec names none. The command reads and writes Wavefront OBJ, which sculpting programs export and which has named parts.
- **How is a part marked as order-sensitive?** OBJ has no such mark, so it's a comment in the model, `# order-sensitive: NAME`, or the option `--order-sensitive NAME`.
- **Does the cache carry over from one part to the next?** Here it doesn't. Each part is simulated by itself from an empty cache, as when a viewer draws one part at a time. So one part's gain never costs another part anything.
- **Does "in place" mean the file?** It's taken to mean the vertex table in memory. The model goes to a new file, since the old vertex order can't be recovered and morph targets depend on it.

## Rules that must always hold
1. No triangle is lost, doubled or invented.
2. Every triangle keeps its corners and faces the way it did.
3. Every triangle stays in its named part, and keeps its material.
4. A part that's marked as order-sensitive keeps its triangle sequence.
5. A part's order changes only if that causes fewer misses, and the misses that are reported are the real count.
6. Vertices come out in the order that they're first used, and none is lost or altered.
7. A run that fails leaves the model and any earlier output as they were.
