# Reviews

## 2027-01-07, of commit b51f319
No wrong pixel, missed region or panic was found. There's one serious bug of speed, and two small ones.

### Bugs, worst first
**1. Painting a scratch out of a tiled texture takes 4 minutes to update, and half a second to render afresh.** This covers an HD frame with a 64x64 tile, pans across it, and then repaints 64 of the tile's pixels:

    tile() { python3 -c "print('P2 64 64 255', *[$1 if x == y else 128 for y in range(64) for x in range(64)])" > tile.pgm; }
    { echo 'size 1920x1080'; echo 'frames 1-24'; echo 't0 = source tile.pgm'; i=0
      for by in 64,0 128,0 256,0 512,0 1024,0 0,64 0,128 0,256 0,512 0,1024; do
        echo "s$i = shift t$i by $by"; echo "t$((i+1)) = layer s$i over t$i"; i=$((i+1))
      done
      echo 'pan = shift t10 by 0,0 moving -1,0'; } > wall.comp
    tile 20;  pixels render wall.comp --out out
    tile 128; pixels update wall.comp --out out

- Right: a second or so. A small late fix is what the program is for, and this shot has only 22 steps and 24 frames. README.md warns of slow updates under a huge blur, with 100 frames of crossing pans, or when a script's edit moves 100 layers, and this is none of those.
- Seen: 232 and 238 seconds in two runs, against 0.5 for a full render. It prints nothing meanwhile, and then says that it took 3.1% of a full render's pixels. The frames are right. `--dry-run` takes 122 seconds and prints 25 MB in 77 lines, so it's no way to find out first.

**2. A render that prints accepts an unneeded source that links out of the script's folder.** The script has `size 2x1`, `frames 1-2` and `a = source c/#.pgm`, and c/2.pgm is a link to a file outside its folder. Run `pixels render s.comp --frames 1`.

- Right: exit code 1, since NOTES.md says that such a link is refused "needed or not".
- Seen: it prints the frame and exits with 0, and `plan` accepts the link too. With `--out`, the same render is refused, and so is `affected`. The link isn't read, so it does no harm, and it may be the rule that says too much.

**3. An output folder whose name ends in `/.` is refused.** Render any shot with `--out o`, and update it with `--out o/.`.

- Right: the usual update, since that's the same folder. Names such as `.`, `./` and `o/./` work.
- Seen: exit code 1, and `pixels: "(an invalid path, such as one with a name that's empty, . or .., or contains a slash)": the path or the operation is invalid`, which doesn't say which path it means.

### For the owner to decide
Each of these was seen. They look deliberate or are already named as limits, but could hurt a user.

- **Should an update after an edit to the script be allowed to take far longer than a render?** README.md gives 20 to 60 seconds against 2.5, for moving 100 layers. Just adding `blur by 1` at the end of such a shot took 22 seconds against 2.7. Changing the speed of falling snow took 47 seconds against 0.4. The snow was a 2x2 flake, shifted and layered over itself 12 times, in 48 frames of 1280x720.
- **Should `render --step` warn when it's given the shot's own folder?** It replaces the finished frames with the matte, says nothing of that and exits with 0. `update` restores them, but they could be delivered first.
- **Should frames replace files that no render made?** With `--out` naming another shot's folder of plates, even one inside this script's folder, its 0001.ppm is replaced with no warning. Only this script's sources are protected.
- **Should these damaged or unclear sources be refused?** Each renders with exit code 0.
  - A plain file that's cut inside its last number: `P2 2 1 255 10 25`, for `10 255`, with no final blank.
  - `P5 2 1 255 \nA `, with a space before the newline, gives 10 65 where 65 32 was meant. That follows the format, but it's the misreading that's refused after CR LF.
  - `P5 2 1 255\nAB#CDEFG` has six samples too many, which pass as a comment.

### What was tried, and held
- About 9,600 random shots, each updated six times, against a separate model in Python. The edits inserted, removed and changed every kind of step, swapped files, repainted sources and changed `frames`, singly and several at once. Every frame was right, every altered pixel was listed, no unlisted frame was saved again, and each dry run printed the same. No single edit listed more than its old and new extents, or the patch between two files.
- On each of those shots, a region of a random `--step` against the model, and its plan against a script that was cut off.
- Retiming a hold, and renaming a step in a script with CR LF line ends.
- Killing an update and undoing its edit, three runs at once while a source was replaced, and a frame, a record and a source cut short.
- Links as sources, folders, saved regions and the record, a frame hard-linked to a source, folder names with a newline or bytes that aren't UTF-8, a piped script, and printed output used as a source.
- A million frames at 999999x999999 (the plan and one pixel), a blur by 5000, 60 HD layers, and diagonal pans. With a pan of 20,000 frames, printing one pixel takes 8 seconds.
