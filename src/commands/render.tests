// What `plan` and `render` print and save.
import server/scenarios { CommandResult, read_file_bytes, remove_file, run_command, write_file }
import ./machine { grays, printed, refused, stat_of, with_no_files }
import ./shots { with_shot, write_still_shot }

test "plan lists what each step needs" with scenarios {
  with_shot(() => {
    expect run_command("plan shot/a.comp --frames 2-3 --region 2x1+1+1") == printed("""
      step  frames  rectangles
      out   2-3     2x1+1+1
      slid  2-3     2x1+1+1
      dot   1       3x1-1+0
      sky   1       2x1+1+1

      This takes 13 of the 92 pixels that a full render computes (14.1%).
      """)
  })
}

test "render prints a region, and only reads the files that it needs" with scenarios {
  with_shot(() => {
    remove_file("shot/dot4.pgm")
    expect run_command("render shot/a.comp --frames 3 --region 2x1+1+1") == CommandResult {
      stdout: "P3\n# frame 3, region 2x1+1+1\n2 1\n255\n6 6 6  100 100 100\n",
      stderr: "Computed 8 of the 92 pixels that a full render computes (8.7%).\n",
    }
  })
}

test "render saves frames, and a region doesn't replace a whole frame" with scenarios {
  with_shot(() => {
    expect run_command("render shot/a.comp --out out").exit_code == 0
    expect run_command("render shot/a.comp --out out --region 2x1+2+1").exit_code == 0
    expect grays("out/0002.ppm") == [1, 2, 3, 4, 5, 100, 7, 8]
    expect grays("out/0004.ppm") == [1, 2, 3, 4, 5, 6, 7, 200]
    expect grays("out/0004.2x1+2+1.ppm") == [7, 200]
  })
}

test "a deep source is masked by a colored matte, and layered" with scenarios {
  with_no_files(() => {
    write_file(
      "s.comp",
      """
        size 3x1
        frames 1
        paint = source paint.ppm
        matte = source matte.ppm
        bg = source bg.pgm
        cut = mask paint by matte
        final = layer cut over bg
        """,
    )
    write_file("paint.ppm", "P3 3 1 1000\n1000 500 0  1000 500 0  1000 500 0\n")
    write_file("matte.ppm", "P3 3 1 255\n255 255 255  255 0 2  0 0 0\n")
    write_file("bg.pgm", "P2 3 1 255\n100 100 100\n")
    result = run_command("render s.comp")
    expect (result.exit_code, result.stdout)
      == (0, "P3\n# frame 1, region 3x1+0+0\n3 1\n255\n255 128 0  152 110 67  100 100 100\n")
  })
}

test "a bad source stops a render before anything is saved" with scenarios {
  with_shot(() => {
    write_file("shot/dot4.pgm", "P2 1 1 255")
    expect run_command("render shot/a.comp --out out")
      == refused(1, "dot4.pgm: it has fewer pixels than its header says")
    expect read_file_bytes("out/0001.ppm") is none
  })
}

test "frames are never saved among the sources" with scenarios {
  with_shot(() => {
    expect run_command("render shot/a.comp --out {each("shot", ".", "shot/../shot")}")
      == refused(1, "the output folder mustn't hold a source, but it would hold sky.pgm")
  })
}

test "a render into the working folder saves nothing, if that holds a source" with scenarios {
  with_no_files(() => {
    write_still_shot("1-2")
    expect run_command("render s.comp --out .")
      == refused(1, "the output folder mustn't hold a source, but it would hold a.pgm")
    for name in ["0001.ppm", "0002.ppm", "render.record"] { expect stat_of(name) is none }
  })
}
