// Helpers for the tests that run commands on a simulated machine.
import file_details
import io
import system
import server/scenarios { CommandResult, main_host, read_file_bytes, run_command, write_file }
import ../main { with_files }
import ../model
import ../netpbm

pub fn with_no_files(scene: fn()) { with_files([], scene) }

pub fn printed(lines: Str) -> CommandResult { CommandResult { stdout: "{lines}\n" } }

pub fn refused(exit_code: Int, message: Str) -> CommandResult {
  CommandResult { exit_code, stderr: "pixels: {message}\n" }
}

// The gray levels of a saved frame, row by row.
pub fn grays(path: Str) -> List<u8> {
  image = netpbm.decode(read_file_bytes(path) else panic("{path} wasn't saved"))
  model.places(image.rect).map(((x, y)) => image.at(x, y).red)
}

// The contents of each file in a folder, by its name. Unlike `read_file_bytes`, it follows links.
pub fn files_in(folder: Path) -> Map<Text, List<u8>> {
  main_host().run_function(() => {
    Map.of(io.list_names(folder), name => (name, io.read("{folder}/{name}"))) catch e {
      panic("{e}")
    }
  })
}

// The commands that take an output folder.
pub table Saving | arguments: Str {
  render         | "render"
  one_frame      | "render --frames 3"
  region         | "render --region 1x1+0+0"
  update         | "update"
  dry_run        | "update --dry-run"
}

// Follows links, and returns none if there's nothing at their end.
pub fn stat_of(path: Str) -> io.Stat? {
  main_host().run_function(() => io.stat(system.any_path(path)) catch e { panic("{e}") })
}

// A symbolic link's target is relative to the link, and a hard link's to the working folder.
pub fn make_link(name: Str, target: Str, is_hard: Bool = false) {
  main_host().run_function(() => if is_hard {
    file_details.make_hard_link(system.any_path(target), system.any_path(name))
  } else {
    file_details.make_symlink(system.any_path(target), system.any_path(name))
  })
}

// Edits the script s.comp.
pub fn rewrite(words: Str, instead: Str) {
  text = scenarios.read_file("s.comp") else panic("there's no script")
  expect text.contains(words)
  write_file("s.comp", text.replace(words, instead))
}

// The frames in the folder `out` have to be just what a fresh render of the script gives.
pub fn expect_fresh_frames(script: Str = "shot/a.comp", last_frame: Int = 4) {
  expect run_command("render {script} --out fresh").exit_code == 0
  (saved, fresh) = (files_in("out"), files_in("fresh"))
  for frame in 1..=last_frame { expect saved["000{frame}.ppm"] == fresh["000{frame}.ppm"] }
}
