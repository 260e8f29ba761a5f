# Only the Pixels Needed

`pixels` renders a compositing script backward from the frames and the rectangle that you ask for, and computes only what those need. When a source changes, it lists the output regions affected, and repaints just those.

## Try it
Build it with `stet build -o tmp/pixels`, and then:

    # What does one corner of frame 9 need from each step?
    tmp/pixels plan demo/shot.comp --frames 9 --region 8x4+24+10

    # Print a few of its pixels as numbers.
    tmp/pixels render demo/shot.comp --frames 9 --region 4x2+26+12

    # What would it cost to touch up the wing in drawing 3?
    tmp/pixels affected demo/shot.comp drawing --frames 3 --patch 2x1+0+2

    # Render a copy of the shot, change a drawing, and redo only what shows it.
    cp -R demo tmp/
    tmp/pixels render tmp/demo/shot.comp --out tmp/frames
    cp demo/retake.pgm tmp/demo/bird/5.pgm
    tmp/pixels update tmp/demo/shot.comp --out tmp/frames

The last one prints this, shortened here. With `--dry-run`, it prints the same and saves nothing.

    changed     rectangles
    bird/5.pgm  1x1+3+4 1x1+5+4

    affected  frames  rectangles
    final     5       1x1+16+14 1x1+18+14
    final     6       1x1+19+14 1x1+21+14
    ...

    step         frames  rectangles
    ...
    bird         5       1x1+3+4 1x1+5+4
    ...

    This takes 399 of the 80,544 pixels that a full render computes (0.5%).

A rectangle `WxH+X+Y` has its top left pixel at (X, Y), counted from 0 at the top left. A picture that several frames share is listed once, under the first frame of the shot that has it, and a hold has no row, since it computes nothing. Pixel counts add up every step.

`update` compares the sources with the copies that a whole render leaves in the output folder, in render.record. The exit code is 1 for a problem with a file, and 2 for a wrong option.

## Scripts
A script has a `size` line, a `frames` line, and then a step on each line. A step can use any above it, and the last is the output. `//` starts a comment. See [demo/shot.comp](demo/shot.comp).

    size 48x27
    frames 1-12

| Step | What it gives |
|-|-|
| `a = source sky.ppm` | A still, with its top left at (0, 0), and clear all around it |
| `a = source walk/###.pam` | A file for each frame, such as walk/007.pam |
| `b = shift a by 3,-4` | `a`, 3 pixels right and 4 up |
| `b = shift a by 3,-4 moving 2,0` | The same at the shot's first frame, and 2 more to the right at each later one |
| `b = blur a by 2` | The mean of the square that reaches 2 pixels to each side |
| `b = mask a by m` | `a` where `m` is white, and nothing where it's black or clear. Between those, it goes by the mean of `m`'s red, green and blue |
| `b = layer a over c` | `a`, with `c` showing through by as much as `a` is clear |
| `b = hold a frames 5-12` | Frame 5 of `a` throughout frames 5 to 12, and `a` as usual at the others |
| `b = hold a frames 1-12 every 2` | Frames 1, 1, 3, 3 and so on |

Sources are PGM or PPM files, plain or binary, or PAM files, which can have alpha. They lie in the script's folder or below it. Frames are saved over black, as 0001.ppm and so on.

## What's proved, and what's tested
[src/meaning.stet](src/meaning.stet) defines each pixel of a full render. These are proved for any script and any images:
- A rendered region matches the same region of a full render, pixel for pixel.
- Every pixel that a change alters lies in the affected regions, whether its patches were given or found by comparing the sources. An update gives the stale pixels their full-render values, and touches no others.
- Every frame of a hold is the very picture that's held, and a render computes no pixel of any picture twice.
- A pixel is planned only if it's requested or a planned pixel is made from it, and a render computes only planned rectangles.
- A dry run saves no file.

That a render has the pixels that it's about to read, and hasn't dropped them early, is checked on every read. The build and the runtime keep all writes inside the `--out` folder.

The rest is only tested:
- Reading scripts, options and images, picking each frame's output picture, and writing frames and listings. Renders and updates of random shots are compared with a slow model, which also confirms exactly which pixels get computed.
- That the steps after a held frame or a still are shared among frames too.
- That an update leaves what a fresh render would, even after a kill, a power cut or a failing disk, or beside another run.
- That an output folder which holds a source is refused.

A nine-step shot of 48 frames at 1920x1080 renders in about 3 seconds and 120 MB.
