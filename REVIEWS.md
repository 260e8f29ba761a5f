# Reviews
The bugs in both reviews of 2027-01-07 have since been fixed, and their questions settled. What the owner chose to keep is under Limits in README.md.

## 2027-01-07, of commit b51f319
No wrong pixel, missed region or panic was found. There's one serious bug of speed, and two small ones.

### Bugs, worst first
**1. Painting a scratch out of a tiled texture takes 4 minutes to update, and half a second to render afresh.** This covers an HD frame with a 64x64 tile, pans across it, and then repaints 64 of the tile's pixels:

    tile() { python3 -c "print('P2 64 64 255', *[$1 if x == y else 128 for y in range(64) for x in range(64)])" > tile.pgm; }
    { echo 'size 1920x1080'; echo 'frames 1-24'; echo 't0 = source tile.pgm'; i=0
      for by in 64,0 128,0 256,0 512,0 1024,0 0,64 0,128 0,256 0,512 0,1024; do
        echo "s$i = shift t$i by $by"; echo "t$((i+1)) = layer s$i over t$i"; i=$((i+1))
      done
      echo 'pan = shift t10 by 0,0 moving -1,0'; } > wall.comp
    tile 20;  pixels render wall.comp --out out
    tile 128; pixels update wall.comp --out out

- Right: a second or so. A small late fix is what the program is for, and this shot has only 22 steps and 24 frames. README.md warns of slow updates under a huge blur, with 100 frames of crossing pans, or when a script's edit moves 100 layers, and this is none of those.
- Seen: 232 and 238 seconds in two runs, against 0.5 for a full render. It prints nothing meanwhile, and then says that it took 3.1% of a full render's pixels. The frames are right. `--dry-run` takes 122 seconds and prints 25 MB in 77 lines, so it's no way to find out first.

**2. A render that prints accepts an unneeded source that links out of the script's folder.** The script has `size 2x1`, `frames 1-2` and `a = source c/#.pgm`, and c/2.pgm is a link to a file outside its folder. Run `pixels render s.comp --frames 1`.

- Right: exit code 1, since NOTES.md says that such a link is refused "needed or not".
- Seen: it prints the frame and exits with 0, and `plan` accepts the link too. With `--out`, the same render is refused, and so is `affected`. The link isn't read, so it does no harm, and it may be the rule that says too much.

**3. An output folder whose name ends in `/.` is refused.** Render any shot with `--out o`, and update it with `--out o/.`.

- Right: the usual update, since that's the same folder. Names such as `.`, `./` and `o/./` work.
- Seen: exit code 1, and `pixels: "(an invalid path, such as one with a name that's empty, . or .., or contains a slash)": the path or the operation is invalid`, which doesn't say which path it means.

### For the owner to decide
Each of these was seen. They look deliberate or are already named as limits, but could hurt a user.

- **Should an update after an edit to the script be allowed to take far longer than a render?** README.md gives 20 to 60 seconds against 2.5, for moving 100 layers. Just adding `blur by 1` at the end of such a shot took 22 seconds against 2.7. Changing the speed of falling snow took 47 seconds against 0.4. The snow was a 2x2 flake, shifted and layered over itself 12 times, in 48 frames of 1280x720.
- **Should `render --step` warn when it's given the shot's own folder?** It replaces the finished frames with the matte, says nothing of that and exits with 0. `update` restores them, but they could be delivered first.
- **Should frames replace files that no render made?** With `--out` naming another shot's folder of plates, even one inside this script's folder, its 0001.ppm is replaced with no warning. Only this script's sources are protected.
- **Should these damaged or unclear sources be refused?** Each renders with exit code 0.
  - A plain file that's cut inside its last number: `P2 2 1 255 10 25`, for `10 255`, with no final blank.
  - `P5 2 1 255 \nA `, with a space before the newline, gives 10 65 where 65 32 was meant. That follows the format, but it's the misreading that's refused after CR LF.
  - `P5 2 1 255\nAB#CDEFG` has six samples too many, which pass as a comment.

### What was tried, and held
- About 9,600 random shots, each updated six times, against a separate model in Python. The edits inserted, removed and changed every kind of step, swapped files, repainted sources and changed `frames`, singly and several at once. Every frame was right, every altered pixel was listed, no unlisted frame was saved again, and each dry run printed the same. No single edit listed more than its old and new extents, or the patch between two files.
- On each of those shots, a region of a random `--step` against the model, and its plan against a script that was cut off.
- Retiming a hold, and renaming a step in a script with CR LF line ends.
- Killing an update and undoing its edit, three runs at once while a source was replaced, and a frame, a record and a source cut short.
- Links as sources, folders, saved regions and the record, a frame hard-linked to a source, folder names with a newline or bytes that aren't UTF-8, a piped script, and printed output used as a source.
- A million frames at 999999x999999 (the plan and one pixel), a blur by 5000, 60 HD layers, and diagonal pans. With a pan of 20,000 frames, printing one pixel takes 8 seconds.

## 2027-01-07, a second review, of commit 7d1bdbc
The code is the same as above, so those bugs still stand. This looked elsewhere, and found two more.

### Bugs, worst first
**1. If the output folder is moved aside or deleted during a render, that render overwrites the next update's frames.** Here a slow render is under way when the mistake in its script is noticed. The user mends that, and starts again with an empty folder:

    echo 'P2 2 1 255 255 255' > a.pgm
    printf 'size 1920x1080\nframes 1-100\na = source a.pgm\nb = shift a by 9,9 moving 1,0\n' > mended.comp
    { cat mended.comp; echo 'c = blur b by 1000'; } > s.comp
    pixels render s.comp --out out & sleep 1
    cp mended.comp s.comp; mv out old; pixels update s.comp --out out; wait
    pixels render s.comp --out fresh; diff -rq out fresh

- Right: out has the update's frames. The first render could fail, or finish in the folder that it began in. README.md says that an update leaves what a fresh render would, even beside another run, and that "a slower run can't undo it". NOTES.md says that runs which share an output folder wait their turn.
- Seen: both exit with 0 and give no warning, but 77 to 80 of the 100 frames in out have the blur that was taken out. That happened in all four tries, and in two of three with `rm -r out` for the `mv`. In the third, `rm` failed and the folder stayed. With the folder left alone, the frames are right. Another update restores them, but nothing says that one is needed.

**2. Printing one pixel of a snow shot takes a minute and a half, and rendering all of it takes 0.4 seconds.** This needs no edit or update:

    echo 'P2 2 2 255 255 255 255 255' > flake.pgm
    { echo 'size 1280x720'; echo 'frames 1-48'; echo 't0 = source flake.pgm'; i=0
      for by in 37,11 -23,59 101,-31 67,83 149,17 -53,127 211,43 19,-97 307,71 -79,181 401,-13 131,263; do
        echo "s$i = shift t$i by $by"; echo "t$((i+1)) = layer s$i over t$i"; i=$((i+1))
      done
      echo 'fall = shift t12 by 0,0 moving 1,3'; } > snow.comp
    pixels render snow.comp --region 1x1+600+300

- Right: a second or so. Asking for a small region is meant to save work, and this shot has only 26 steps. README.md's only warning on planning is for thousands of frames.
- Seen: 88 and 96 seconds in two runs, after which it says that it computed 0.4% of a full render. The pixels are right. `plan` of that pixel takes 45 seconds. With `frames 1-96`, the pixel takes 5 minutes, against 0.7 seconds for the whole shot. A 4x2 region takes 89 seconds, 16x16 takes 15, and 64x64 takes 0.6.
- The first review's wall.comp does the same, given `frames 1-240` and `moving -3,-1`. One pixel takes 73 seconds and an 8x8 region 79, against 3 for the whole shot.

### For the owner to decide
Each of these was seen. They look deliberate or are already named as limits, but could hurt a user.

- **Should an option that's given twice be refused?** The last one wins, with no warning. `affected demo/shot.comp drawing --frames 3 --patch 1x1+0+0 --patch 1x1+4+4` lists only what the second patch reaches, so someone who means both gets too short a list. `render --frames 3 --frames 7` saves only frame 7.
- **Is it enough that sources "have to fit in memory together"?** They have to fit nearly five times over. A script that only reads a 360-frame HD plate, of 2.2 GB, took 7.6 GB to render, 10.7 GB to update with nothing changed, and 5.3 GB to print one pixel of each frame. So a shot that renders may be too large to update.
- **Should `affected` follow a link to a drawing that doesn't exist yet?** With c/2.pgm a link to a missing c/1.pgm, a patch on drawing 1 lists only frame 1. Once the file exists, it lists frames 1 and 2. NOTES.md says so, but the command gives no warning.

### What was tried, and held
- 10,000 random images in all five formats, with maximums from 1 to 65535, alpha, comments and odd blanks, against a separate model in Python. As many damaged images and damaged scripts gave no panic.
- Nudging, removing and adding one of 100 moving layers: stacked either way up or in groups, sharing a source, each blurred, masked or held, or all used as a matte, a glow or a shadow. Each update took under half a second. Where the element's extent is the whole frame, it takes about as long as a render.
- Painting out a dashed wire, a sagging one, a ring, a border, dust, stripes and every other line of an HD plate. The frames were right, and no update took over a second.
- A record of 2.2 GB, a save that hits a limit on file size, a full disk on standard output, and updating a folder that has a hard-linked copy, which was left as it was.
- Absolute links within the script's folder, a loop of links, an output folder reached through a link, paths with `..` and `/./`, a folder named as a frame, frames 0 and 999999, and steps named `size`, `frames`, `by` and `over`.
