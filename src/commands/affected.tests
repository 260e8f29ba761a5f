// What `affected` lists for a patch.
import server/scenarios { run_command }
import ./machine { printed, refused, with_no_files }
import ./shots { with_shot, write_pan_script }

test "affected follows a patch through the frames that hold it" with scenarios {
  with_shot(() => {
    expect run_command("affected shot/a.comp dot --frames 1 --patch 1x1+2+0") == printed("""
      affected  frames  rectangles
      out       1       1x1+2+1
      out       2       1x1+3+1

      step  frames  rectangles
      out   1       1x1+2+1
      out   2       1x1+3+1
      slid  1       1x1+2+1
      slid  2       1x1+3+1
      dot   1       1x1+2+0
      sky   1       2x1+2+1

      This takes 7 of the 92 pixels that a full render computes (7.6%).
      """)
    expect run_command("affected shot/a.comp dot --frames 2-3 --patch 1x1+0+0") == printed("""
      No output is affected.

      This takes 0 of the 92 pixels that a full render computes (0.0%).
      """)
    expect run_command("affected shot/a.comp slid --patch 1x1+0+0")
      == refused(2, "the script has no source named slid")
    expect run_command("affected shot/a.comp sky --patch 1x1")
      == refused(2, "--patch has to be WxH+X+Y")
  })
}

test "a patch spreads through a hold, a blur and a pan, unless its drawing isn't shown"
    with scenarios {
  with_no_files(() => {
    write_pan_script()
    expect run_command("affected s.comp cels --frames 3 --patch 1x1+2+1") == printed("""
      affected  frames  rectangles
      final     3       3x3+3+0
      final     4       3x3+4+0

      step   frames  rectangles
      final  3       3x3+3+0
      final  4       3x3+4+0
      soft   3       3x3+1+0
      cels   3       5x5+0-1

      This takes 52 of the 332 pixels that a full render computes (15.7%).
      """)
    expect run_command("affected s.comp cels --frames 2 --patch 1x1+2+1") == printed("""
      No output is affected.

      This takes 0 of the 332 pixels that a full render computes (0.0%).
      """)
  })
}
