// The tests of the command line. Those of each other subject have a file in commands/. They all run
// the real main on a simulated machine.
import server/scenarios { run_command, write_file }
import ./commands/machine { refused, stat_of, with_no_files }
import ./commands/shots { with_shot, write_pan_script }

// Runs a scene on a machine that has these files. Only this file can name main.
pub fn with_files(files: [(Str, [u8])], scene: fn()) {
  scenarios.run(main, autostart: false, files: files, scene)
}

test "mistakes in options and scripts are explained" with scenarios {
  with_shot(() => {
    expect run_command("plan shot/a.comp --frames 4-5")
      == refused(2, "--frames has to be N or FIRST-LAST, within 1-4")
    expect run_command("plan shot/a.comp --region 4x2+1+0")
      == refused(2, "--region has to be WxH+X+Y, within 4x2+0+0")
    expect run_command("plan b.comp") == refused(1, "\"b.comp\": no such file or folder")
    write_file("b.comp", "size 1x1\nframes 1\na = blur b by 1")
    expect run_command("plan b.comp") == refused(1, "b.comp:3: no step above this line is named b")
  })
}

test "a region that runs past the frame's edge is refused" with scenarios {
  with_no_files(() => {
    write_pan_script()
    expect run_command("plan s.comp --region 2x1+7+0")
      == refused(2, "--region has to be WxH+X+Y, within 8x4+0+0")
  })
}

test "an option with a value is refused if it's given twice, and nothing is made" with scenarios {
  with_shot(() => {
    (command, option, first, second) = each(
      ("plan shot/a.comp", "--step", "sky", "dot"),
      ("plan shot/a.comp", "--frames", "1", "2"),
      ("plan shot/a.comp", "--region", "1x1+0+0", "1x1+2+0"),
      ("render shot/a.comp --out out", "--step", "sky", "dot"),
      ("render shot/a.comp --out out", "--frames", "1", "2"),
      ("render shot/a.comp --out out", "--region", "1x1+0+0", "1x1+2+0"),
      ("render shot/a.comp", "--out", "one", "two"),
      ("affected shot/a.comp sky", "--patch", "1x1+0+0", "1x1+2+0"),
      ("affected shot/a.comp sky --patch 1x1+0+0", "--frames", "1", "2"),
      ("update shot/a.comp", "--out", "one", "two"),
      ("update shot/a.comp --dry-run --dry-run", "--out", "one", "two"),
    )

    again = "{option}{each(" ", "=")}{each(first, second)}"
    result = run_command("{command} {option} {first} {again}")
    expect result.exit_code == 2 and result.stdout == ""
    expect result.stderr.starts_with("pixels: {option} was given twice")
    for folder in ["out", "one", "two"] { expect stat_of(folder) is none }
  })
}

test "a flag has no value to lose, so it may be given twice" with scenarios {
  with_shot(() => {
    once = "update shot/a.comp --out out --dry-run"
    expect run_command("{once} --dry-run") == run_command(once)
  })
}
