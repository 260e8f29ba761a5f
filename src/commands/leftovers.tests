// The warning about frames in the output folder that aren't in the shot.
import server/scenarios { CommandResult, read_file_bytes, run_command, write_file }
import ./machine { Saving, grays, with_no_files }
import ./shots { with_shot, write_still_shot }

pub const leftovers_warning = "pixels: the output folder has frames that aren't in the shot: "

test "frames that a shortened shot leaves behind are kept, with a warning" with scenarios {
  with_no_files(() => {
    write_still_shot("1-6")
    expect run_command("render s.comp --out out").exit_code == 0
    write_still_shot("2-4")
    expect run_command("render s.comp --out out") == CommandResult {
      stderr: "Computed 2 of the 2 pixels that a full render computes (100.0%).\n"
        + "{leftovers_warning}1 5-6\n",
    }

    for name in ["0007", "12000", "9", "00009", "0008.1x1+0+0"] {
      write_file("out/{name}.ppm", "P3 1 1 255 1 1 1\n")
    }

    expect run_command("update s.comp --out out{each("", " --dry-run")}") == CommandResult {
      stdout: "No source has changed.\n\nNo output is affected.\n\n"
        + "This takes 0 of the 2 pixels that a full render computes (0.0%).\n",
      stderr: "{leftovers_warning}1 5-7 12000\n",
    }

    expect grays("out/0006.ppm") == [10, 20]
  })
}

test "the warning goes by the script's frames, and needs no record" with scenarios {
  with_shot(() => {
    for name in ["0000", "0002", "0010"] { write_file("out/{name}.ppm", "P3 1 1 255 1 1 1\n") }
    result = run_command("render shot/a.comp --frames 3 --out out")
    expect result.exit_code == 0 and result.stdout == ""
    expect result.stderr.ends_with("\n{leftovers_warning}0 10\n")
  })
}

// These lie on both sides of each point where a frame's name gets longer.
const frame_numbers = [0, 1, 2, 3, 4, 5, 6, 9_998, 9_999, 10_000, 10_001, 99_999, 100_000, 999_999]

const other_names = [
  "9.ppm", "00009.ppm", "010000.ppm", "1000000.ppm", "+009.ppm", "-009.ppm", "0009.PPM", "0009.pgm",
  "0009", ".ppm", "0009.ppm.bak", "0009.ppm.ppm", "0009.1x1+0+0.ppm", "a0009.ppm",
]

// Reads the warning back as a user would. Its runs have to rise, with a gap between each two.
fn warned_frames(stderr: Str) -> List<Int> {
  lines = stderr.lines().filter(line => not line.starts_with("Computed "))
  var frames = List<Int>()
  if lines.is_empty() { return frames }
  expect lines.size == 1 and lines[0].starts_with(leftovers_warning)
  for range in lines[0].trim_prefix(leftovers_warning).split(' ') {
    ends = range.split('-').map(end => end.to_int() else panic("{end} isn't a frame"))
    expect ends.size == 1 or (ends.size == 2 and ends[0] < ends[1])
    expect frames.all(earlier => earlier + 1 < ends[0])
    for frame in ends[0]..=ends[ends.size - 1] { frames.push(frame) }
  }

  frames
}

test "each run names just the frames in its folder that aren't in the shot, and keeps them" (
  is_there: [Bool; 14],
  saving: Saving,
  has_record: Bool,
) with scenarios {
  with_no_files(() => {
    write_still_shot("2-4")
    if has_record { expect run_command("render s.comp --out out").exit_code == 0 }
    var names = List<Text>(), outside = List<Int>()
    for at, frame in frame_numbers {
      if not is_there[at] { continue }
      names.push(other_names[at])
      if 2 <= frame <= 4 { continue }
      names.push("{"{frame}".pad_start(4, '0')}.ppm")
      outside.push(frame)
    }

    for name in names { write_file("out/{name}", "?") }
    result = run_command("{saving.arguments} s.comp --out out")
    expect result.exit_code == 0 and not result.stdout.contains("aren't in the shot")
    expect warned_frames(result.stderr) == outside
    for name in names { expect read_file_bytes("out/{name}") == ['?'] }
  })
}
