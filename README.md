# Only the Pixels Needed

`pixels` renders a compositing script backward from the frames and the rectangle that you ask for, and computes only what those need. When a source or the script changes, it lists the output regions affected, and repaints just those.

## Try it
Build it with `stet build -o tmp/pixels`, and then:

    # What does one corner of frame 9 need from each step?
    tmp/pixels plan demo/shot.comp --frames 9 --region 8x4+24+10

    # Print a few of its pixels as numbers.
    tmp/pixels render demo/shot.comp --frames 9 --region 4x2+26+12

    # Look at the blurred cloud by itself.
    tmp/pixels render demo/shot.comp --step soft_cloud --frames 1 --out tmp/look

    # What would it cost to touch up the wing in drawing 3?
    tmp/pixels affected demo/shot.comp drawing --frames 3 --patch 2x1+0+2

    # Render a copy of the shot, change a drawing, and redo only what shows it.
    cp -R demo tmp/
    tmp/pixels render tmp/demo/shot.comp --out tmp/frames
    cp demo/retake.pgm tmp/demo/bird/5.pgm
    tmp/pixels update tmp/demo/shot.comp --out tmp/frames

The last one prints this, shortened here. With `--dry-run`, it prints the same and saves nothing.

    changed     rectangles
    bird/5.pgm  1x1+3+4 1x1+5+4

    affected  frames  rectangles
    final     5       1x1+16+14 1x1+18+14
    final     6       1x1+19+14 1x1+21+14
    ...

    step         frames  rectangles
    ...
    bird         5       1x1+3+4 1x1+5+4
    ...

    This takes 399 of the 80,544 pixels that a full render computes (0.5%).

A rectangle `WxH+X+Y` has its top left pixel at (X, Y), counted from 0 at the top left. A picture that several frames share is listed once, under the first frame of the shot that has it, and a hold has no row, since it computes nothing. Pixel counts add up every step.

`update` compares the sources with the copies that a whole render leaves in the output folder, in render.record. It finds up to 64 patches in a file, which follow a thin stroke, so painting out a wire from corner to corner of an HD plate takes about 3% of a full render. The exit code is 1 for a problem with a file, and 2 for a wrong option, which includes one that takes a value and is given twice.

No file is ever removed, so a shot that's been shortened leaves frames behind. `render --out` and `update`, even in a dry run, then end with a warning on standard error, and still exit with 0:

    pixels: the output folder has frames that aren't in the shot: 1 5-6

Runs that share an output folder wait their turn. If you move, delete or replace the folder during a run, that run puts nothing in whatever now has the name. If it was still waiting or has more to save, it stops with exit code 1:

    pixels: the output folder "out" was moved, deleted or replaced during this run

## Scripts
A script has a `size` line, a `frames` line, and then a step on each line. A step can use any above it, and the last is the output. `//` starts a comment. See [demo/shot.comp](demo/shot.comp).

    size 48x27
    frames 1-12

| Step | What it gives |
|-|-|
| `a = source sky.ppm` | A still, with its top left at (0, 0), and clear all around it |
| `a = source walk/###.pam` | A file for each frame, such as walk/007.pam |
| `b = shift a by 3,-4` | `a`, 3 pixels right and 4 up |
| `b = shift a by 3,-4 moving 2,0` | The same at the shot's first frame, and 2 more to the right at each later one |
| `b = blur a by 2` | The mean of the square that reaches 2 pixels to each side |
| `b = mask a by m` | `a` where `m` is white, and nothing where it's black or clear. Between those, it goes by the mean of `m`'s red, green and blue |
| `b = layer a over c` | `a`, with `c` showing through by as much as `a` is clear |
| `b = hold a frames 5-12` | Frame 5 of `a` throughout frames 5 to 12, and `a` as usual at the others |
| `b = hold a frames 1-12 every 2` | Frames 1, 1, 3, 3 and so on |

Sources are PGM or PPM files, plain or binary, or PAM files, which can have alpha. They lie in the script's folder or below it. Frames are saved over black, as 0001.ppm and so on.

One blank ends the header of a binary PGM or PPM. If that's a CR and an LF follows, the LF counts as the first byte of the samples, and the file is refused if it has anything after its last sample, since it could then be read in two ways. So end such a header with LF alone.

## Looking at a step
`plan` and `render` take `--step NAME`, which makes any step the output, even a source, a hold or one that the last step doesn't use. It's shown over black, at the shot's size and frames. The pixels, the table and the counts are those of a script that ends with that step, though a malformed line below it is still refused.

Its frames are saved under the usual names, so give them a folder of their own. In the shot's folder they replace its frames, until the next `update` redoes those.

## Editing the script
`update` also compares the script with the recorded one, and begins by naming each step whose line is new:

    The script has changed: flying final

Frames are matched by number and compared by what they're made of, so renaming steps, reordering lines and editing unused steps affect nothing. A step's *extent* is where it can show anything. A source's is the box around its pixels that aren't clear. A shift moves that, a blur grows it, a mask keeps that of what it masks, and a layer has both of its inputs'.

| Edit | The most that it affects |
|-|-|
| Changing, inserting or removing a shift, blur or mask | That picture's old and new extents, at the frames where it differs |
| Editing the steps that make a matte | The same, but only within the extent of what it masks |
| Adding, removing, replacing or reordering layered elements | Those elements' old and new extents |
| Naming another file in a source | The patches in which the two files differ. The old file may be gone |
| Changing, inserting or removing a hold | The patches in which the two drawings differ, or the extents of what now stands elsewhere |
| Changing `frames` | All of each new frame, and whatever a new first frame moves |
| Changing `size` | Everything |

Several edits at once, repainted sources included, are one update. Where they can be explained in more than one way, it may redo as much as the old and new extents of the elements concerned, even if the table allows only a patch for each edit alone. That can happen if one stack of layers has a source renamed or retimed, and a look-alike element added or removed. The frames are right either way.

## Limits
- Frames replace any files of their names that aren't this script's sources, with no warning, and also with `--step`.
- A source that follows its format is read as the format says, even if it may have been cut short or mistyped.
- An update needs about five times the sources' size in memory.
- `affected` doesn't follow a link to a missing file.
- A source that links out of the script's folder is never read. `plan`, and a render that prints and doesn't need it, may accept it.

## What's proved, and what's tested
[src/full_render.stet](src/full_render.stet) defines each pixel of each frame, straight from the script's steps. The proofs start from a script, options and images that have been read, and stop at the images and regions that are handed over to be saved or printed. They don't say that a run succeeds, or how long it takes.

These are proved for any script and any images:
- Each image that `render` saves or prints is the chosen rectangle of its frame's full render, pixel for pixel, whatever is in the files that it didn't need.
- With `--step`, that's the full render of a script that ends with the named step, which for the last step is the whole script. A name is refused if, and only if, no step has it.
- A render of an earlier step saves no render.record, and its output folder is checked against all the sources, even those below that step.
- Every output pixel that a change alters lies in its frame's affected region, whether the patches were given or found by comparing the sources. That holds for any edit to the script too, however `update` matches its steps with the old ones.
- Every frame of a hold is the very picture that's held. The steps after a held frame or a still are shared among frames too, as long as they don't move. No command computes a pixel of any picture twice.
- Only planned pixels are computed. A plan has exactly the pixels that you ask for, or that an update lists as affected, and all those that they're made from. That goes by position, so a pixel counts even if it's clear, masked out or hidden by another layer.
- The record holds the script and sources that were rendered, and a *digest*, or hash, of each frame's file. An update saves it only after every affected frame.
- An update reuses a frame only if the shot's `size` hasn't changed, and the frame's file was checked against its recorded digest.
- Each frame that an update saves or leaves is a full render of the new script and sources, **provided that** a file with the recorded digest reads back as a render of the recorded script and sources.
- A dry run saves no file, and no command removes one.
- An output folder is only accepted once the operating system has said that each of this script's sources lies outside it. For a source that's a link, that includes the place that it was found to lead to.

These are checked as it runs:
- That a render has the pixels that it's about to read, and hasn't dropped them early, on every read.
- That each match between an old step and a new one fits what those steps do, before it's relied on.
- That the record matches its checksum, and each frame its digest. Both are 64-bit hashes, which catch damage and not forgery.
- That no frame in the output folder is a symbolic link, when a run's turn starts.
- That `--out` still names the folder that the run locked, when its turn starts and before each save.
- That all writes stay inside the `--out` folder.

The rest is only tested:
- Reading scripts, options and images, refusing an option that's given twice, naming the file that a source has at a frame, and finding the sources that are links to a patched file.
- That `render` loads only the source files that your request needs, and that `update` loads all that a full render needs, to compare them.
- Writing frames, tables and the record, and so that a recorded frame reads back as it was rendered. A record with any one bit flipped is refused.
- Following a source's links to a file that doesn't exist yet, so that a run can't create it.
- That `--step` gives the table and counts of a script that ends with the step, that naming the last step prints and saves all that leaving the option out does, and that a wrong name makes no folder.
- Finding and listing the frames in the output folder that aren't in the shot.
- That a release which changes the pixels refuses older records. Its author has to raise `pixels_version`, and a test of one sample shot fails until they do.
- That the patches which `update` finds are small, and number at most 64. The proof only says that they miss no change.
- That an edit to the script affects no more than the table above says, that a frame which no edit reaches isn't saved again, and which steps are named as changed. The proof only says that no altered pixel is missed.
- That each command passes these parts the right values, where the list above doesn't say so, and that `render` leaves out no frame.
- That an update leaves what a fresh render would, even after a kill, a power cut or a failing disk, or beside another run, and that a slower run can't undo it, even if the output folder is moved, deleted or replaced at any point.
- That the time for scattered pixels goes by the length of the listing.

All four commands are run on random shots and compared with a slow model, which decides for itself which frames share a picture. The printed tables are read back, and have to hold every altered pixel and just the work that's needed. The edits include paint, alpha alone, a source's size and the script's steps. A second model makes one or two edits to a random script, and works out the most that they may affect.

## Times
A nine-step shot of 48 frames at 1920x1080 renders in about 2.5 seconds and 110 MB. Planning 2,000 frames of crossing pans takes a hundredth of a second.

The percentages count pixels, and not time. Painting a wire out of 24 HD frames takes about half the time of a full render, since each frame is still read and saved whole. Under a blur by 200, it takes about a third longer than a full render.

Each rectangle has a cost of its own too, of a microsecond or two and about 100 bytes. So a listing that's twice as long takes about twice the time, and an update of widely scattered pixels can take longer than a full render. These are the shots in [test/wall_snow_flock.sh](test/wall_snow_flock.sh), in seconds:

| Shot | Full render | Job | Its time | Its dry run or plan |
|-|-|-|-|-|
| An HD wall of 64x64 tiles, 24 frames | 0.7 | Painting a scratch out of the tile | 1.3 | 0.3 |
| 4,096 snowflakes at 1280x720, 48 frames | 0.5 | Changing their speed | 2.2 | 0.3 |
| | | Printing one pixel of each frame | 0.2 | 0.1 |
| 100 small moving layers at 320x180, 100 frames | 3 | Moving them all | 2.3 | 0.7 |
| | | Nudging or removing one | 0.2 | |

`affected` takes under half a second for a small patch of the tile, the flake or the bird. The longest of these listings has 3 million rectangles. An edit below the steps that multiply a picture lists far more if it differs at each frame: making half of the snowflakes drift lists 17 million in just 12 frames, and takes 11 seconds.
