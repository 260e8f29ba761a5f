// Updates after a source or a frame has changed, or a run was cut short.
import server/scenarios { remove_file, run_command, write_file }
import ../listing
import ./machine { expect_fresh_frames, files_in, grays, printed, rewrite, stat_of, with_no_files }
import ./shots { render_shot, script_text, update_shot, with_shot, write_still_shot }

test "update finds a changed patch, lists what it affects and redoes that" with scenarios {
  with_shot(() => {
    render_shot()
    write_file("shot/dot4.pgm", "P2 1 1 255 201")
    listing = printed("""
      changed   rectangles
      dot4.pgm  1x1+0+0

      affected  frames  rectangles
      out       4       1x1+3+1

      step  frames  rectangles
      out   4       1x1+3+1
      slid  4       1x1+3+1
      dot   4       1x1+0+0
      sky   1       1x1+3+1

      This takes 4 of the 92 pixels that a full render computes (4.3%).
      """)

    expect run_command("update shot/a.comp --out out --dry-run") == listing
    expect grays("out/0004.ppm") == [1, 2, 3, 4, 5, 6, 7, 200]
    expect run_command("update shot/a.comp --out out") == listing
    expect grays("out/0004.ppm") == [1, 2, 3, 4, 5, 6, 7, 201]
    expect update_shot().starts_with("No source has changed.\n\nNo output is affected.")
  })
}

test "an update makes its folder, a dry run leaves that alone, and a new size redoes it"
    with scenarios {
  with_no_files(() => {
    write_still_shot("1-2")
    expect run_command("update s.comp --out out") == printed("""
      The folder has no usable record, so everything is rendered.

      affected  frames  rectangles
      a         1-2     2x1+0+0

      step  frames  rectangles
      a     1       2x1+0+0

      This takes 2 of the 2 pixels that a full render computes (100.0%).
      """)
    saved = files_in("out")
    expect saved.keys() == ["0001.ppm", "0002.ppm", "render.record"]

    write_file("a.pgm", "P2 2 1 255\n10 30\n")
    expect run_command("update s.comp --out out --dry-run --dry-run") == printed("""
      changed  rectangles
      a.pgm    1x1+1+0

      affected  frames  rectangles
      a         1-2     1x1+1+0

      step  frames  rectangles
      a     1       1x1+1+0

      This takes 1 of the 2 pixels that a full render computes (50.0%).
      """)
    expect files_in("out") == saved

    rewrite("2x1", "3x1")
    expect run_command("update s.comp --out out") == printed("""
      The script has changed, so everything is rendered.

      affected  frames  rectangles
      a         1-2     3x1+0+0

      step  frames  rectangles
      a     1       3x1+0+0

      This takes 3 of the 3 pixels that a full render computes (100.0%).
      """)
    expect files_in("out").keys() == saved.keys()
    expect_fresh_frames("s.comp", last_frame: 2)
  })
}

test "a dry run with no folder lists a first update, and makes none" with scenarios {
  with_shot(() => {
    listed = run_command("update shot/a.comp --out out --dry-run")
    expect stat_of("out") is none
    expect listed.exit_code == 0 and listed == run_command("update shot/a.comp --out out")
  })
}

test "a frame that's missing or was painted on is redone whole" with scenarios {
  with_shot(() => {
    render_shot()
    remove_file("out/0001.ppm")
    write_file("out/0002.ppm", "P6\n4 2\n255\n{"x".repeat(24)}")
    listing = update_shot()
    expect listing.contains("2 frames are missing or altered")
      and listing.contains("out       1-2     4x2+0+0\n\n")
    expect_fresh_frames()
  })
}

test "frames from a trial render are redone once the trial is undone" with scenarios {
  with_shot(() => {
    render_shot()
    write_file("shot/dot1.pgm", "P2 1 1 255 50")
    expect run_command("render shot/a.comp --out out --frames 2").exit_code == 0
    write_file("shot/dot1.pgm", "P2 1 1 255 100")
    expect update_shot().contains("1 frame is missing or altered")
    expect_fresh_frames()
  })
}

test "after a run that's cut short, an update is right even if the edit was undone" with scenarios {
  set_time_limit(120s)
  with_shot(() => {
    render_shot()
    write_file("shot/dot1.pgm", "P2 1 1 255 50")
    command = each("update", "render")
    _ = simulate(() => run_command("{command} shot/a.comp --out out"))
    write_file("shot/dot1.pgm", "P2 1 1 255 {each(50, 100)}")
    expect run_command("update shot/a.comp --out out").exit_code == 0
    expect_fresh_frames()
  })
}

test "after a run with another script is cut short, an update gives fresh frames" with scenarios {
  set_time_limit(120s)
  with_shot(() => {
    render_shot()
    write_file("shot/a.comp", script_text.replace("by 0,1", "by 0,0"))
    command = each("update", "render")
    _ = simulate(() => run_command("{command} shot/a.comp --out out"))
    write_file("shot/a.comp", script_text.replace("by 0,1", each("by 0,0", "by 0,1", "by 1,1")))
    expect run_command("update shot/a.comp --out out").exit_code == 0
    expect_fresh_frames()
  })
}
