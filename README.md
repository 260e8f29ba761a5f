# Only the Pixels Needed

On deadline night, an animation studio can't afford to render a whole shot again because one drawing changed. `pixels` is a command that renders a shot from a script, which combines images by shifting, blurring, masking, holding frames and layering. After a late change to an image or to the script, it lists the parts of each frame that the change affects, and redoes just those.

## A late change
This is the script [demo/shot.comp](demo/shot.comp). Each line with `=` is a *step*, which reads a source image or works on the steps above it, and the last step is the finished shot.

    // A bird flaps on twos and then glides, past a drifting cloud.
    size 48x27
    frames 1-12

    dusk = source dusk.ppm
    white = source white.pgm

    cloud_matte = source cloud.pgm
    cloud = mask white by cloud_matte
    soft_cloud = blur cloud by 1
    drifting = shift soft_cloud by 26,3 moving -1,0
    sky = layer drifting over dusk

    // Only the drawings that are shown have to exist: 1, 3 and 5.
    drawing = source bird/#.pgm
    on_twos = hold drawing frames 1-4 every 2
    gliding = hold on_twos frames 5-12
    bird = mask white by gliding
    flying = shift bird by 1,10 moving 3,0

    final = layer flying over sky

From the top of this project, build the program, and render a copy of the shot:

    stet build -o tmp/pixels
    cp -R demo tmp/
    tmp/pixels render tmp/demo/shot.comp --out tmp/frames

That saves twelve frames in tmp/frames, as 0001.ppm to 0012.ppm. Now a retake of the gliding bird comes in. Put it in place of drawing 5, and update the frames:

    cp demo/retake.pgm tmp/demo/bird/5.pgm
    tmp/pixels update tmp/demo/shot.comp --out tmp/frames

The frames are now what a fresh render would give. The update prints three tables, which are shortened here. They say what changed in the sources, what that affects in the finished frames, and what each step had to compute.

    changed     rectangles
    bird/5.pgm  1x1+3+4 1x1+5+4

    affected  frames  rectangles
    final     5       1x1+16+14 1x1+18+14
    final     6       1x1+19+14 1x1+21+14
    ...

    step         frames  rectangles
    ...
    bird         5       1x1+3+4 1x1+5+4
    ...

    This takes 399 of the 80,544 pixels that a full render computes (0.5%).

With `--dry-run`, an update prints the same and saves nothing.

A rectangle `WxH+X+Y` has its top left pixel at (X, Y), counted from 0 at the top left. A *picture* is what one step gives at one frame. Frames often share one, as 5 to 12 share the gliding bird. It's then computed once, and listed under the first frame of the shot that has it. A hold has no row, since it computes nothing. The pixel counts add up every step.

You don't have to say what changed. A render of the whole shot leaves a *record* beside its frames, in the file render.record, with a copy of the script and sources. `update` compares the present ones with that copy, and then renews it. It finds up to 64 changed rectangles, or *patches*, in each file. They follow a thin stroke, so painting out a wire from corner to corner of an HD plate takes about 3% of a full render's pixels.

## Scripts
A script has a `size` line, a `frames` line, and then a step on each line. A step can use any above it, and the last is the output. `//` starts a comment.

| Step | What it gives |
|-|-|
| `a = source sky.ppm` | A still, with its top left at (0, 0), and clear all around it |
| `a = source walk/###.pam` | A file for each frame, such as walk/007.pam |
| `b = shift a by 3,-4` | `a`, 3 pixels right and 4 up |
| `b = shift a by 3,-4 moving 2,0` | The same at the shot's first frame, and 2 more to the right at each later one |
| `b = blur a by 2` | The mean of the square that reaches 2 pixels to each side |
| `b = mask a by m` | `a` where `m` is white, and nothing where it's black or clear. Between those, it goes by the mean of `m`'s red, green and blue |
| `b = layer a over c` | `a`, with `c` showing through by as much as `a` is clear |
| `b = hold a frames 5-12` | Frame 5 of `a` throughout frames 5 to 12, and `a` as usual at the others |
| `b = hold a frames 1-12 every 2` | Frames 1, 1, 3, 3 and so on |

Sources are PGM or PPM files, plain or binary, or PAM files, which can have alpha. They lie in the script's folder or below it. Frames are saved over black, as 0001.ppm and so on.

One blank ends the header of a binary PGM or PPM. If that's a CR and an LF follows, the LF counts as the first byte of the samples, and the file is refused if it has anything after its last sample, since it could then be read in two ways. So end such a header with LF alone.

## Editing the script
`update` also compares the script with the recorded one, and begins by naming each step whose line is new:

    The script has changed: flying final

Frames are matched by number and compared by what they're made of, so renaming steps, reordering lines and editing unused steps affect nothing. A step's *extent* is where it can show anything. A source's is the box around its pixels that aren't clear. A shift moves that, a blur grows it, a mask keeps that of what it masks, and a layer has both of its inputs'.

| Edit | The most that it affects |
|-|-|
| Changing, inserting or removing a shift, blur or mask | That picture's old and new extents, at the frames where it differs |
| Editing the steps that make a matte | The same, but only within the extent of what it masks |
| Adding, removing, replacing or reordering layered elements | Those elements' old and new extents |
| Naming another file in a source | The patches in which the two files differ. The old file may be gone |
| Changing, inserting or removing a hold | The patches in which the two drawings differ, or the extents of what now stands elsewhere |
| Changing `frames` | All of each new frame, and whatever a new first frame moves |
| Changing `size` | Everything |

Several edits at once, repainted sources included, are one update. Where they can be explained in more than one way, it may redo as much as the old and new extents of the elements concerned, even if the table allows only a patch for each edit alone. That can happen if one stack of layers has a source renamed or retimed, and a look-alike element added or removed. The frames are right either way.

## Asking for less than the whole shot
`render` takes `--frames` and `--region`, and computes only what those need. Without `--out`, it prints the pixels as numbers.

    tmp/pixels render demo/shot.comp --frames 9 --region 4x2+26+12

The *plan* for a request is the list of frames and rectangles that it needs from each step. The program works that out backward, from the output to the sources. `plan` prints it, and computes no pixels.

    tmp/pixels plan demo/shot.comp --frames 9 --region 8x4+24+10

`affected` lists what a patch of a source would affect, before anyone has painted it, and saves nothing. This asks what it would cost to touch up the wing in drawing 3:

    tmp/pixels affected demo/shot.comp drawing --frames 3 --patch 2x1+0+2

## Looking at a step
`plan` and `render` take `--step NAME`, which makes any step the output, even a source, a hold or one that the last step doesn't use. It's shown over black, at the shot's size and frames. The pixels, the table and the counts are those of a script that ends with that step, though a malformed line below it is still refused.

    tmp/pixels render demo/shot.comp --step soft_cloud --frames 1 --out tmp/look

A step's frames are saved under the usual names, so give them a folder of their own. In the shot's folder they replace its frames, until the next `update` redoes those.

## Warnings and errors
The exit code is 1 for a problem with a file, and 2 for a wrong option, which includes one that takes a value and is given twice.

No file is ever removed, so a shot that's been shortened leaves frames behind. `render --out` and `update`, even in a dry run, then end with a warning on standard error, and still exit with 0:

    pixels: the output folder has frames that aren't in the shot: 1 5-6

Runs that share an output folder wait their turn. If you move, delete or replace the folder during a run, that run puts nothing in whatever now has the name. If it was still waiting or has more to save, it stops with exit code 1:

    pixels: the output folder "out" was moved, deleted or replaced during this run

## Limits
- Frames replace any files of their names that aren't this script's sources, with no warning, and also with `--step`.
- A source that follows its format is read as the format says, even if it may have been cut short or mistyped.
- An update needs about five times the sources' size in memory.
- `affected` doesn't follow a link to a missing file.
- A source that links out of the script's folder is never read. It's refused, except that `plan`, and a render that prints and doesn't need it, may accept it.

## What's proved, and what's tested
What's *proved* holds for any script and any images. What's *checked* is something that the program makes sure of each time that it runs. What's *only tested* has been tried on examples and random shots.

A *full render* is every pixel of every frame, as [src/full_render.stet](src/full_render.stet) defines it straight from the script's steps. The proofs start from a script, options and images that have been read, and stop at the images and regions that are handed over to be saved or printed. They don't say that a run succeeds, or how long it takes. So reading scripts, options and images is only tested, and so is writing frames, tables and the record. So is that each command passes its parts the right values, where nothing below says so.

All four commands are also run on random shots and compared with a slow, separate renderer, which decides for itself which frames share a picture. The printed tables are read back, and have to hold every altered pixel and just the work that's needed. The edits include paint, alpha alone, a source's size and the script's steps.

### You get the right pixels
- It's proved that each image that `render` saves or prints is the chosen rectangle of its frame's full render, pixel for pixel, whatever is in the files that it didn't need.
- With `--step`, it's proved that this is the full render of a script that ends with the named step, which for the last step is the whole script. A name is refused if, and only if, no step has it.
- It's checked, on every read, that a render has the pixels that it's about to read, and hasn't dropped them early.
- It's only tested that `render` leaves out no frame, that a source names the right file at each frame, and that an option is refused if it's given twice.
- It's only tested that `--step` gives the table and counts of a script that ends with the step, that naming the last step prints and saves all that leaving the option out does, and that a wrong name makes no folder.

### Only what's needed is computed
- It's proved that a plan has exactly the pixels that you ask for, or that an update lists as affected, and all those that they're made from, and that no others are computed. That goes by position, so a pixel counts even if it's clear, masked out or hidden by another layer.
- It's proved that every frame of a hold is the very picture that's held, and that the steps after a held frame or a still are shared among frames too, as long as they don't move. No command computes a pixel of any picture twice.
- It's only tested that `render` loads just the source files that your request needs, and that the time for scattered pixels goes by the length of the listing.

### A listing misses no change
- It's proved that every output pixel that a change alters lies in its frame's affected region, whether the patches were given or found by comparing the sources. That holds for any edit to the script too, however `update` matches its steps with the old ones.
- It's checked that each match between an old step and a new one fits what those steps do, before it's relied on.
- It's only tested that `update` loads all the sources that a full render needs, to compare them, that `affected` finds the sources that are links to a patched file, and that the right steps are named as changed.
- The proofs don't say that a listing is short. It's only tested that the patches which `update` finds are small and number at most 64, and that an edit to the script affects no more than the table of edits says. For that, a separate model makes one or two edits to a random script, and works out the most that they may affect.

### An update leaves what a fresh render would
- It's proved that the record holds the script and sources that were rendered, and a *digest*, or hash, of each frame's file. An update saves it only after every affected frame, and a render of an earlier step saves none.
- It's proved that an update reuses a frame only if the shot's `size` hasn't changed, and the frame's file was checked against its recorded digest.
- It's proved that each frame that an update saves or leaves is a full render of the new script and sources, **provided that** a file with the recorded digest reads back as a render of the recorded script and sources. That it does is only tested.
- It's checked that the record matches its checksum, and each frame its digest. Both are 64-bit hashes, which catch damage and not forgery. That a record with any one bit flipped is refused is only tested.
- It's only tested that an update gives fresh frames even after a kill, a power cut or a failing disk, or beside another run, and that a slower run can't undo it, even if the output folder is moved, deleted or replaced at any point.
- It's only tested that a frame which no edit reaches isn't saved again, and that a release which changes the pixels refuses older records. Its author has to raise `pixels_version`, and a test of one sample shot fails until they do.

### Your files are safe
- It's proved that a dry run saves no file, and that no command removes one.
- It's proved that nothing is saved in an output folder until the operating system has said that each of the script's sources lies outside it, even those below the step that `--step` names. For a source that's a link, that includes the place that it was found to lead to. Following a source's links to a file that doesn't exist yet, so that a run can't create it, is only tested.
- It's checked that no frame in the output folder is a symbolic link when a run's turn starts, that `--out` still names the folder that the run locked both then and before each save, and that all writes stay inside that folder.
- Finding and listing the frames in the output folder that aren't in the shot is only tested.

## Times
The percentages that the program prints count pixels, and not time. An update still reads and saves each affected frame whole, and under a very wide blur it can take longer than a full render. Each rectangle has a cost of its own too, of a microsecond or two and about 100 bytes. So an update of widely scattered pixels can also take longer, and one that lists many millions of rectangles takes a long time.

| Shot | Change | Full render | Update | Script in test/ |
|-|-|-|-|-|
| An HD plate, 24 frames | Painting out a wire | 0.7 s | 0.4 s | wires.sh |
| 100 small moving layers, 100 frames | Nudging or removing one | 2.8 s | 0.1 s | layers.sh |
| A flock of 100 birds, 100 frames | Moving them all | 2.5 s | 1.5 s | wall_snow_flock.sh |
| An HD wall of tiles, 24 frames | Painting a scratch out of the tile | 0.5 s | 0.8 s | wall_snow_flock.sh |
| 4,096 snowflakes, 48 frames | Changing their speed | 0.4 s | 1.5 s | wall_snow_flock.sh |

Each script writes its shots in the working folder, and renders and updates them there:

    mkdir -p tmp/times
    (cd tmp/times && PROGRAM=../pixels sh ../../test/layers.sh)
