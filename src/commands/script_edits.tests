// Updates after the script has changed.
import server/scenarios { CommandResult, remove_file, run_command, write_file }
import ./leftovers { leftovers_warning }
import ./machine { expect_fresh_frames, grays, printed, rewrite, stat_of, with_no_files }
import ./shots { render_shot, script_text, update_shot, with_shot }

test "a new comment changes nothing, and a new size changes everything" with scenarios {
  with_shot(() => {
    render_shot()
    write_file("shot/a.comp", "// Final.\n{script_text}")
    expect update_shot().contains("(0.0%)")
    write_file("shot/a.comp", "{script_text}\nsoft = blur out by 1")
    expect update_shot().starts_with("The script has changed: soft\n\n")
    expect_fresh_frames()
    write_file("shot/a.comp", script_text.replace("4x2", "3x2"))
    expect update_shot().starts_with("The script has changed, so everything is rendered.")
    expect_fresh_frames()
  })
}

test "frames are matched by number, and one that's new to the shot counts as missing"
    with scenarios {
  with_shot(() => {
    render_shot()
    write_file("shot/dot2.pgm", "P2 1 1 255 100")
    remove_file("shot/dot1.pgm")
    write_file("shot/a.comp", script_text.replace("frames 1-", "frames 2-"))
    result = run_command("update shot/a.comp --out out")
    expect result.stderr == "{leftovers_warning}1\n"
    expect result.stdout.starts_with("""
      The script has changed: held

      No source has changed.

      affected  frames  rectangles
      out       2       2x1+0+1
      out       3       2x1+1+1
      out       4       2x1+2+1

      step
      """)
    expect grays("out/0002.ppm") == [1, 2, 3, 4, 100, 6, 7, 8]

    // Frame 1 is still in the folder, but no longer in the record.
    write_file("shot/dot1.pgm", "P2 1 1 255 50")
    write_file("shot/a.comp", script_text)
    expect update_shot().contains("1 frame is missing or altered")
    expect_fresh_frames()
  })
}

const bird_script = """
  size 12x3
  frames 1-4
  bg = source bg.pgm
  cels = source cel/#.pam
  held = hold cels frames 1-4 every 2
  bird = shift held by 0,0
  matte = source matte.pgm
  window = shift matte by 0,0
  seen = mask bird by window
  final = layer seen over bg
  """

// A full-frame cel that's clear but for two gray pixels, at (1, 1) and (2, 1).
fn write_cel(frame: Int, left: u8, right: u8) {
  header = "P7\nWIDTH 12\nHEIGHT 3\nDEPTH 2\nMAXVAL 100\nTUPLTYPE GRAYSCALE_ALPHA\nENDHDR\n"
  var samples = List.filled(72, u8(0))
  samples[26..30].copy_from([left, 100, right, 100])
  write_file("cel/{frame}.pam", concat([header, samples]))
}

fn render_bird_shot() {
  write_file("s.comp", bird_script)
  write_file("bg.pgm", "P2 12 3 255\n{"50 ".repeat(36)}")
  write_file("matte.pgm", "P2 12 3 255\n{"255 255 255 255 255 255 255 255 0 0 0 0\n".repeat(3)}")
  write_cel(1, 100, 100)
  write_cel(2, 100, 80)
  write_cel(3, 60, 100)
  write_cel(4, 60, 40)
  expect run_command("render s.comp --out out").exit_code == 0
}

// A save makes a new file, so this is the same only for a frame that wasn't saved again.
fn inode_of(frame: Int) -> Int? { stat_of("out/000{frame}.ppm")?.inode }

test "a frame that an edit to the script doesn't reach isn't saved again" with scenarios {
  with_no_files(() => {
    render_bird_shot()
    inodes = List.filled_by(4, at => inode_of(at + 1))
    rewrite("1-4 every 2", "1-2")
    expect run_command("update s.comp --out out").exit_code == 0
    expect List.filled_by(4, at => inode_of(at + 1) == inodes[at]) == [true, true, true, false]
  })
}

// A night's edits to the bird shot, in the order that they're made.
type NightEdit = move_bird | rename_sky | retime_hold | new_takes | add_lamp | try_matte | add_frame

fn NightEdit.make(self) {
  match self {
    :move_bird => rewrite("held by 0,0", "held by 4,0")
    :rename_sky => {
      rewrite("bg = source bg.pgm\n", "")
      rewrite("final =", "sky = source bg.pgm\nspare = blur sky by 3\nfinal =")
      rewrite("over bg", "over sky")
    }
    :retime_hold => rewrite("1-4 every 2", "1-2")
    :new_takes => {
      rewrite("bg.pgm", "bg_v2.pgm")
      write_file("bg_v2.pgm", "P2 12 3 255\n{"50 ".repeat(10)}90 {"50 ".repeat(25)}")
      if each(false, true) { remove_file("bg.pgm") }
      write_cel(3, 80, 100)
    }
    :add_lamp => {
      rewrite("final =", "lamp = source lamp.pgm\nglow = blur lamp by 1\nfinal =")
      rewrite("seen over sky", "seen over lit")
      rewrite("final =", "placed = shift glow by 9,1\nlit = layer placed over sky\nfinal =")
      write_file("lamp.pgm", "P2 1 1 255\n255\n")
    }
    :try_matte => rewrite("matte by 0,0", "matte by -6,0")
    :add_frame => {
      rewrite("matte by -6,0", "matte by 0,0")
      rewrite("frames 1-4", "frames 1-5")
      write_cel(5, 40, 40)
    }
  }
}

// Makes the night's edits as far as this one, with an update after each, and returns the last
// update's result. The matte is only tried in a dry run, and the next edit puts it back.
fn update_after(latest: NightEdit) -> CommandResult {
  render_bird_shot()
  results = NightEdit.all[..Int(latest) + 1].map(change => {
    change.make()
    run_command("update s.comp --out out{if change == :try_matte { " --dry-run" } else { "" }}")
  })

  results[Int(latest)]
}

test "moving an element redoes its old and new extents" with scenarios {
  with_no_files(() => {
    expect update_after(:move_bird) == printed("""
      The script has changed: bird

      No source has changed.

      affected  frames  rectangles
      final     1-4     2x1+1+1 2x1+5+1

      step    frames  rectangles
      final   1, 3    2x1+1+1 2x1+5+1
      seen    1, 3    2x1+1+1 2x1+5+1
      window  1       2x1+1+1 2x1+5+1
      matte   1       2x1+1+1 2x1+5+1
      bird    1, 3    2x1+1+1 2x1+5+1
      cels    1, 3    2x1-3+1 2x1+1+1
      bg      1       2x1+1+1 2x1+5+1

      This takes 44 of the 396 pixels that a full render computes (11.1%).
      """)
    expect_fresh_frames("s.comp")
  })
}

test "renaming and reordering steps, and adding an unused one, redo nothing" with scenarios {
  with_no_files(() => {
    expect update_after(:rename_sky) == printed("""
      The script has changed: sky spare final

      No source has changed.

      No output is affected.

      This takes 0 of the 396 pixels that a full render computes (0.0%).
      """)
    expect_fresh_frames("s.comp")
  })
}

test "retiming a hold redoes the patch in which its drawings differ" with scenarios {
  with_no_files(() => {
    expect update_after(:retime_hold) == printed("""
      The script has changed: held

      No source has changed.

      affected  frames  rectangles
      final     4       1x1+6+1

      step    frames  rectangles
      final   4       1x1+6+1
      sky     1       1x1+6+1
      seen    4       1x1+6+1
      window  1       1x1+6+1
      matte   1       1x1+6+1
      bird    4       1x1+6+1
      cels    4       1x1+2+1

      This takes 7 of the 540 pixels that a full render computes (1.3%).
      """)
    expect_fresh_frames("s.comp")
  })
}

test "naming another file and repainting a cel are one update, even if the old file is gone"
    with scenarios {
  with_no_files(() => {
    expect update_after(:new_takes) == printed("""
      The script has changed: sky

      changed    rectangles
      cel/3.pam  1x1+1+1

      affected  frames  rectangles
      final     1-2     1x1+10+0
      final     3       1x1+10+0 1x1+5+1
      final     4       1x1+10+0

      step    frames  rectangles
      final   1       1x1+10+0
      final   3       1x1+10+0 1x1+5+1
      final   4       1x1+10+0
      sky     1       1x1+10+0 1x1+5+1
      seen    1       1x1+10+0
      seen    3       1x1+10+0 1x1+5+1
      seen    4       1x1+10+0
      window  1       1x1+10+0 1x1+5+1
      matte   1       1x1+10+0 1x1+5+1
      bird    1       1x1+10+0
      bird    3       1x1+10+0 1x1+5+1
      bird    4       1x1+10+0
      cels    1       1x1+6+0
      cels    3       1x1+6+0 1x1+1+1
      cels    4       1x1+6+0

      This takes 22 of the 540 pixels that a full render computes (4.1%).
      """)
    expect_fresh_frames("s.comp")
  })
}

test "adding an element redoes its extent" with scenarios {
  with_no_files(() => {
    expect update_after(:add_lamp) == printed("""
      The script has changed: lamp glow placed lit final

      No source has changed.

      affected  frames  rectangles
      final     1-4     3x3+8+0

      step    frames  rectangles
      final   1, 3    3x3+8+0
      final   4       3x3+8+0
      lit     1       3x3+8+0
      placed  1       3x3+8+0
      glow    1       3x3-1-1
      lamp    1       5x5-2-2
      sky     1       3x3+8+0
      seen    1, 3    3x3+8+0
      seen    4       3x3+8+0
      window  1       3x3+8+0
      matte   1       3x3+8+0
      bird    1, 3    3x3+8+0
      bird    4       3x3+8+0
      cels    1, 3    3x3+4+0
      cels    4       3x3+4+0

      This takes 187 of the 718 pixels that a full render computes (26.0%).
      """)
    expect_fresh_frames("s.comp")
  })
}

test "moving a matte only reaches the extent of what it masks" with scenarios {
  with_no_files(() => {
    expect update_after(:try_matte) == printed("""
      The script has changed: window

      No source has changed.

      affected  frames  rectangles
      final     1-4     2x1+5+1

      step    frames  rectangles
      final   1, 3    2x1+5+1
      final   4       2x1+5+1
      lit     1       2x1+5+1
      placed  1       2x1+5+1
      glow    1       2x1-4+0
      lamp    1       4x3-5-1
      sky     1       2x1+5+1
      seen    1, 3    2x1+5+1
      seen    4       2x1+5+1
      window  1       2x1+5+1
      matte   1       2x1+11+1
      bird    1, 3    2x1+5+1
      bird    4       2x1+5+1
      cels    1, 3    2x1+1+1
      cels    4       2x1+1+1

      This takes 48 of the 718 pixels that a full render computes (6.7%).
      """)
  })
}

test "a longer shot renders just its new frame" with scenarios {
  with_no_files(() => {
    expect update_after(:add_frame) == printed("""
      The script has changed.

      No source has changed.

      1 frame is missing or altered, and so rendered whole.

      affected  frames  rectangles
      final     5       12x3+0+0

      step    frames  rectangles
      final   5       12x3+0+0
      lit     1       12x3+0+0
      placed  1       12x3+0+0
      glow    1       12x3-9-1
      lamp    1       14x5-10-2
      sky     1       12x3+0+0
      seen    5       12x3+0+0
      window  1       12x3+0+0
      matte   1       12x3+0+0
      bird    5       12x3+0+0
      cels    5       12x3-4+0

      This takes 430 of the 862 pixels that a full render computes (49.9%).
      """)
    expect_fresh_frames("s.comp", last_frame: 5)
  })
}
