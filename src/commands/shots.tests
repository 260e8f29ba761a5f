// The small shots that tests of several subjects use.
import server/scenarios { run_command, write_file }
import ../main { with_files }

pub const script_text = """
  size 4x2
  frames 1-4
  sky = source sky.pgm
  dot = source dot#.pgm
  held = hold dot frames 1-3
  slid = shift held by 0,1 moving 1,0
  out = layer slid over sky
  """

// A dot slides over a sky. Its script is shot/a.comp.
pub fn with_shot(scene: fn()) {
  with_files(
    [
      ("shot/a.comp", script_text),
      ("shot/sky.pgm", "P2 4 2 255  1 2 3 4  5 6 7 8"),
      ("shot/dot1.pgm", "P2 1 1 255 100"),
      ("shot/dot4.pgm", "P2 1 1 255 200"),
    ],
    scene,
  )
}

pub fn render_shot() {
  expect run_command("render shot/a.comp --out out").exit_code == 0
}

pub fn update_shot() -> Text { run_command("update shot/a.comp --out out").stdout }

// One still of two pixels. Its script is s.comp.
pub fn write_still_shot(frames: Str) {
  write_file("s.comp", "size 2x1\nframes {frames}\na = source a.pgm\n")
  write_file("a.pgm", "P2 2 1 255 10 20\n")
}

// Cels that are held, blurred and panned. Its script is s.comp, and it has no sources on disk.
pub fn write_pan_script() {
  write_file(
    "s.comp",
    """
      size 8x4
      frames 1-4
      cels = source cel/#.pgm
      held = hold cels frames 1-4 every 2
      soft = blur held by 1
      final = shift soft by 0,0 moving 1,0
      """,
  )
}
