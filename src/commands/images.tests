// Source files that could be misread.
import server/scenarios { CommandResult, run_command, write_file }
import ./machine { refused, with_no_files }

fn render_only(file: Str, width: Int, contents: Str) -> CommandResult {
  write_file("s.comp", "size {width}x1\nframes 1-1\na = source {file}\n")
  write_file(file, contents)
  run_command("render s.comp")
}

test "a binary image isn't read one sample off after a CR LF" with scenarios {
  with_no_files(() => {
    reason = "its header ends in CR LF, so it's unclear where its pixels start"
    expect render_only("a.pgm", 3, "P5\r\n3 1\r\n255\r\nAB ") == refused(1, "a.pgm: {reason}")
    expect render_only("a.ppm", 1, "P6\r\n1 1\r\n255\r\nAB#") == refused(1, "a.ppm: {reason}")
  })
}

test "a binary image with a CR in its header is read if there's just one way to" with scenarios {
  with_no_files(() => {
    header = "P3\n# frame 1, region 3x1+0+0\n3 1\n255\n"
    expect render_only("a.pgm", 3, "P5\r3 1\r255\r\nAB").stdout
      == "{header}10 10 10  65 65 65  66 66 66\n"
    expect render_only("a.pgm", 3, "P5\r\n3 1\r\n255\nAB \n").stdout
      == "{header}65 65 65  66 66 66  32 32 32\n"
  })
}
