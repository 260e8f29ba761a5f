# Notes

## Open questions about the spec
None.

## Rules that must always hold
1. A region that I ask for matches the same region of a full render, pixel for pixel.
2. Every output pixel that an edit alters, whether to the script or to a source, lies within the regions listed, however scattered they are.
3. A held frame is computed once, however many later frames show it.
4. Only the frames and rectangles that my request needs are computed, however scattered they are.
5. After an update, the shot's frames are exactly what a fresh render would give, even if an earlier run, with this script or another, was cut short.
6. My source files are never written to or created, and no file is ever removed.
7. An intact frame that my edits don't reach is neither computed nor saved again.
8. The pixels that I get for a step are exactly those of a script that ends with it.
9. Naming the last step is the same as leaving `--step` out.
10. A run that began earlier never undoes my update, even if I've moved or deleted the output folder in between.
11. No value that I give for an option is dropped without a word.

## Other rules
- `affected` takes a rectangle and only lists what it reaches. `update` finds its own patches in the edited files, so that a mistyped rectangle can't leave stale pixels.
- The clear space around a source counts as work, so a blur by 5000 of one pixel takes 770 MB, and a fast pan over a still keeps its whole path in memory.
- A listing's rectangles never overlap within a row of the table, but how its pixels are cut into them isn't fixed.
- A flag such as `--dry-run` may be given twice, since it has no value to lose.
- Nobody hostile writes to the output folder.
- Pixels have 8 bits a channel, with color premultiplied by alpha. Each step rounds to the nearest level, and a matte's brightness rounds down. Deeper sources are scaled to 8 bits as they're read.
- A PAM is refused if its DEPTH isn't the number of channels that its TUPLTYPE has. With no TUPLTYPE, a depth of 2 or 4 ends with alpha.
- Steps aren't cropped to the frame, so pixels that are shifted out of it can be blurred or shifted back in.
- What's needed, and what a patch affects under an unchanged script, go by geometry and not by what the pixels hold. A rectangle counts even where it's clear, masked out or hidden by another layer.
- Numbers in scripts and options have at most six digits. There's no other limit on size, so a huge blur can run out of memory. `plan` shows the sizes without computing them.
- `--frames` and `--region` have to lie within the shot, and so do a hold's frames. `--patch` can lie anywhere.
- `affected` applies a patch to every name of the same file, so it includes a drawing that's a link to the patched one.
- Only the source files that a request needs have to exist, and they're all read before any frame is saved.
- A source that links out of the script's folder is never read. It's refused, except that `plan`, and a render that prints and doesn't need it, may accept it.
- The output folder can't hold a source at any depth. That includes the file at the end of a source's links, even if that file or the folder doesn't exist yet. A link to a missing file elsewhere in the script's folder is fine until a request needs it.
- An output folder is refused if one of the shot's frames there is a symbolic link. A run also stops if it comes to read or save a record or a region that is one. Hard links are fine, and so are links under other names.
- A saved region has its rectangle in its name, as in 0004.2x1+2+1.ppm. `update` leaves those alone.
- The warning about frames that aren't in the shot goes by name alone, so it counts a link or a folder named 0009.ppm, but not 9.ppm, 00009.ppm, 1000000.ppm or a saved region. It goes by the script's `frames` line, whatever `--frames` says, and a run that fails doesn't give it.
- Only a render of the whole shot at its last step, or an update, writes render.record. A render of an earlier step leaves the record as it was, so `update` counts the frames that it changed as altered.
- With `--step`, the output folder still can't hold any of the script's sources, even one whose line is below that step.
- render.record ends with a checksum. One that fails it isn't usable, and nor is one from a release that renders any pixel differently. That guards against damage and hand edits, and not against someone who forges the checksum too.
- `update` renders everything if there's no usable record, or if the script has a new `size`. It renders a frame whole if that's missing or was altered, so retouching an output frame doesn't last. A frame that the record doesn't have counts as missing, even if an earlier render left its file there.
- After any other edit to the script, `update` redoes only what the edit reaches. It matches frames by number, and compares them by what they're made of, and never by the names of steps.
- Where several edits at once can be explained in more than one way, `update` may redo the old and new extents of the elements concerned. It tries a few explanations, and redoes just the pixels that all of them reach.
- The script has changed if the words of its lines have, so `by +1,0` for `by 1,0` is named as a change, though it affects nothing. Nor does a shift by 0,0 or a blur by 0.
- When the script has changed, a file's patches only count within its old and new extents, and a matte's only within the extent of what it masks. So a repaint may affect less than it would alone.
- Layers that are only grouped differently can round differently, so that counts as reordering them. A reordering may affect less than the extents of the elements that changed places, where they don't overlap.
- A patch that `update` finds is the box around changed pixels that touch. Past 32 in one file, the two are joined that add the fewest pixels, or any two that add at most 8.
- Boxes are then halved and trimmed to follow a thin stroke, up to 64 patches a file. A box is left whole unless cutting it finely would save a quarter of it and over 8 pixels, and all are left whole unless the cuts save an eighth of their total. So a lone solid rectangle is one patch, and so is dense grain.
- Runs that share an output folder wait their turn, and render the script and sources as they are when it comes. So a run that's refused for a bad option or source may leave a new, empty folder. The name after `--step` is checked before the wait too, so a wrong one leaves none.
- A run whose output folder is moved, deleted or replaced stops with exit code 1 when its turn comes, or else by its next save. A save that's under way may still finish in the old folder.
