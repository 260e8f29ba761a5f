# Notes

## Open questions about the spec
None.

## Rules that must always hold
1. A region that I ask for matches the same region of a full render, pixel for pixel.
2. Every output pixel that an edit alters, whether to the script or to a source, lies within the regions listed, however scattered they are.
3. A held frame is computed once, however many later frames show it.
4. Only the frames and rectangles that my request needs are computed, however scattered they are. So an intact frame that my edits don't reach is neither computed nor saved again.
5. After an update, the shot's frames are exactly what a fresh render would give, even if an earlier run, with this script or another, was cut short. A run that began earlier never undoes that, even if I've moved or deleted the output folder in between.
6. My source files are never written to or created, and no file is ever removed.
7. The pixels that I get for a step are exactly those of a script that ends with it, and naming the last step is the same as leaving `--step` out.
8. No value that I give for an option is dropped without a word.

## Other rules

### Pixels and sources
- Pixels have 8 bits a channel, with color premultiplied by alpha. Each step rounds to the nearest level, and a matte's brightness rounds down. Deeper sources are scaled to 8 bits as they're read.
- Steps aren't cropped to the frame, so pixels that are shifted out of it can be blurred or shifted back in.
- A PAM is refused if its DEPTH isn't the number of channels that its TUPLTYPE has. With no TUPLTYPE, a depth of 2 or 4 ends with alpha.
- Only the source files that a request needs have to exist, and they're all read before any frame is saved.

### Options and listings
- Numbers in scripts and options have at most six digits, and there's no other limit on size. The clear space around a source counts as work, so a huge blur or a fast pan over a still can run out of memory. `plan` shows the sizes without computing them.
- `--frames` and `--region` have to lie within the shot, and so do a hold's frames. `--patch` can lie anywhere.
- A flag such as `--dry-run` may be given twice, since it has no value to lose.
- Under an unchanged script, a patch affects whatever it reaches by position, even where it's clear, masked out or hidden by another layer. `affected` applies it to every name of the same file, so that includes a drawing that's a link to the patched one.
- A listing's rectangles never overlap within a row of the table, but how its pixels are cut into them isn't fixed.

### The output folder
- The folder can't hold a source at any depth, or the file at the end of a source's links, even if that file or the folder doesn't exist yet. A link to a missing file elsewhere in the script's folder is fine until a request needs it. The folder is also refused if one of the shot's frames there is a symbolic link, and a run stops if it comes to read or save a record or a region that is one. Hard links are fine, and so are links under other names.
- A run that waits its turn renders the script and sources as they are when that comes. The script, the name after `--step` and the folder are checked before the wait too, so only a run that's refused for something else may leave a new, empty folder. If the folder is moved, a save that's under way may still finish there.
- Nobody hostile writes to the folder.
- A saved region has its rectangle in its name, as in 0004.2x1+2+1.ppm, and `update` doesn't redo it.
- The warning about frames that aren't in the shot goes by name alone, so it counts a link or a folder named 0009.ppm, but not 9.ppm, 00009.ppm, 1000000.ppm or a saved region. It goes by the script's `frames` line, whatever `--frames` says, and a run that fails doesn't give it.

### Updates
- `update` renders everything if render.record is missing, damaged or from a release that renders any pixel differently. It renders a frame whole if that's missing or was altered, so retouching an output frame doesn't last. A frame that the record doesn't have counts as missing, even if an earlier render left its file there.
- A patch that `update` finds is the box around changed pixels that touch. Past 32 in one file, the two are joined that add the fewest pixels, or any two that add at most 8. Boxes are then halved and trimmed to follow a thin stroke. A box is left whole unless cutting it finely would save a quarter of it and over 8 pixels, and all are left whole unless the cuts save an eighth of their total. So a lone solid rectangle is one patch, and so is dense grain.
- The script has changed if the words of its lines have, so `by +1,0` for `by 1,0` is named as a change, though it affects nothing. Nor does a shift by 0,0 or a blur by 0.
- When the script has changed, a file's patches only count within its old and new extents, and a matte's only within the extent of what it masks. So a repaint may affect less than it would alone.
- Layers that are only grouped differently can round differently, so that counts as reordering them. A reordering may affect less than the extents of the elements that changed places, where they don't overlap.
