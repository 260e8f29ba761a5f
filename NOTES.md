# Notes

## Open questions about the spec
- **How is a changed patch given?** The spec doesn't say. `affected` takes a rectangle and only lists what it reaches. `update` takes the edited source files, and finds the patches itself, so that a mistyped rectangle can't leave stale pixels.
- **What is a "small numeric image"?** Here it's a Netpbm file, whose plain form is just rows of numbers. A shot's sources have to fit in memory together.

## Rules that must always hold
1. A region that I ask for matches the same region of a full render, pixel for pixel.
2. Every output pixel that a change alters lies within the regions listed.
3. A held frame is computed once, however many later frames show it.
4. Only the frames and rectangles that my request needs are computed.
5. After an update, my frames are exactly what a fresh render would give, even if an earlier run was cut short.
6. My source files are never written to.
