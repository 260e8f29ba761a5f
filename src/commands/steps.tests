// Looking at any step with `--step`.
import server/scenarios { CommandResult, read_file_bytes, run_command, write_file }
import ../drawings { Drawings }
import ../main { with_files }
import ../model
import ./machine { expect_fresh_frames, files_in, grays, printed, refused, rewrite, stat_of }
import ./random_shots { Part, save_sources, with_drawn_shot }
import ./shots { render_shot, with_shot }

const glow_script = """
  size 6x2
  frames 1-4
  cels = source cel/#.pgm
  held = hold cels frames 1-4 every 2
  bird = shift held by 1,0
  glow = blur bird by 1
  matte = source matte.pgm
  window = shift matte by 0,0 moving 1,0
  spare = shift glow by 2,1
  seen = mask glow by window
  sky = source sky.pgm
  final = layer seen over sky
  """

fn with_glow_script(scene: fn()) { with_files([("s.comp", glow_script)], scene) }

fn write_glow_sources() {
  write_file("cel/1.pgm", "P2 2 1 255\n90 180\n")
  write_file("cel/3.pgm", "P2 2 1 255\n225 45\n")
  write_file("matte.pgm", "P2 2 2 255\n255 128\n64 255\n")
  write_file("sky.pgm", "P2 6 2 255\n{"50 50 50 50 50 50\n".repeat(2)}")
}

fn expect_pixels(options: Str, lines: Str) {
  result = run_command("render s.comp {options}")
  expect (result.exit_code, result.stdout) == (0, "{lines}\n")
}

test "plan --step lists and counts the work for just that step" with scenarios {
  with_glow_script(() => {
    expect run_command("plan s.comp --step glow --frames 2-4 --region 2x1+1+0") == printed("""
      step  frames  rectangles
      glow  1, 3    2x1+1+0
      bird  1, 3    4x3+0-1
      cels  1, 3    4x3-1-1

      This takes 52 of the 152 pixels that a full render computes (34.2%).
      """)
  })
}

test "a step's plan is that of a script that ends with it" (
  shot: model.Shot,
  step: model.Step,
  part: Part,
) with scenarios {
  with_drawn_shot(shot, () => {
    write_file("shot/cut.comp", shot.text_up_to(step))
    result = run_command("plan shot/a.comp --step s{step} {part.options()}")
    expect result.exit_code == 0
    expect result == run_command("plan shot/cut.comp {part.options()}")
  })
}

test "a name that isn't a step is a wrong option, and no folder is made for it" with scenarios {
  with_glow_script(() => {
    name = each("halo", "Glow", "glo", "size", "sky.pgm", "3")
    expect run_command("{each("plan", "render", "render --out look")} s.comp --step {name}")
      == refused(2, "the script has no step named {name}")
    expect stat_of("look") is none
  })
}

test "a malformed line below the chosen step is still refused" with scenarios {
  with_glow_script(() => {
    rewrite("over sky", "under sky")
    expect run_command("{each("plan", "render")} s.comp --step glow")
      == refused(1, "s.comp:12: expected: NAME = layer TOP over BOTTOM")
  })
}

test "render --step shows a moving matte, and needs no other source" with scenarios {
  with_glow_script(() => {
    write_file("matte.pgm", "P2 2 2 255\n255 128\n64 255\n")
    expect_pixels(
      "--step window --frames 2-3",
      """
        P3
        # frame 2, region 6x2+0+0
        6 2
        255
        0 0 0  255 255 255  128 128 128  0 0 0  0 0 0  0 0 0
        0 0 0  64 64 64  255 255 255  0 0 0  0 0 0  0 0 0
        P3
        # frame 3, region 6x2+0+0
        6 2
        255
        0 0 0  0 0 0  255 255 255  128 128 128  0 0 0  0 0 0
        0 0 0  0 0 0  64 64 64  255 255 255  0 0 0  0 0 0
        """,
    )
  })
}

test "render --step shows a hold, an unused step or the last one" with scenarios {
  with_glow_script(() => {
    write_file("cel/3.pgm", "P2 2 1 255\n225 45\n")
    expect_pixels(
      "--step held --frames 4 --region 3x1+0+0",
      "P3\n# frame 4, region 3x1+0+0\n3 1\n255\n225 225 225  45 45 45  0 0 0",
    )
    write_glow_sources()
    expect_pixels(
      "--step spare --frames 2",
      """
        P3
        # frame 2, region 6x2+0+0
        6 2
        255
        0 0 0  0 0 0  10 10 10  30 30 30  30 30 30  20 20 20
        0 0 0  0 0 0  10 10 10  30 30 30  30 30 30  20 20 20
        """,
    )
    expect_pixels(
      "--step final --frames 2",
      """
        P3
        # frame 2, region 6x2+0+0
        6 2
        255
        50 50 50  69 69 69  59 59 59  50 50 50  50 50 50  50 50 50
        50 50 50  55 55 55  69 69 69  50 50 50  50 50 50  50 50 50
        """,
    )
  })
}

test "a step's region is saved under the usual name" with scenarios {
  with_glow_script(() => {
    write_glow_sources()
    expect run_command("render s.comp --step glow --frames 4 --region 2x1+1+0 --out look")
      == CommandResult {
        stderr: "Computed 26 of the 152 pixels that a full render computes (17.1%).\n",
      }

    expect grays("look/0004.2x1+1+0.ppm") == [30, 30]
  })
}

test "a step's frames, printed or saved, are those of a script that ends with it" (
  shot: model.Shot,
  step: model.Step,
  part: Part?,
) with scenarios {
  with_drawn_shot(shot, () => {
    save_sources(Drawings(shot.seed, has_alpha: true))
    write_file("shot/cut.comp", shot.text_up_to(step))
    options =
      part.map(chosen => chosen.options()) else "--frames {model.first_frame}-{model.last_frame}"
    named = "render shot/a.comp --step s{step} {options}"
    by_hand = "render shot/cut.comp {options}"
    expect run_command(named) == run_command(by_hand)
    result = run_command("{named} --out look")
    expect result.exit_code == 0 and result == run_command("{by_hand} --out cut")
    var expected = files_in("cut")
    if shot.text_up_to(step) != shot.text() { _ = expected.swap_remove("render.record") }
    expect files_in("look") == expected
  })
}

test "naming the last step is the same as leaving the option out, record and all" with scenarios {
  with_glow_script(() => {
    write_glow_sources()
    for command in ["plan", "render"] {
      expect run_command("{command} s.comp --step final") == run_command("{command} s.comp")
    }

    expect run_command("render s.comp --step final --out look")
      == run_command("render s.comp --out out")
    expect files_in("look") == files_in("out") and files_in("look").has("render.record")
  })
}

test "an update never takes a step's frames for the shot's" with scenarios {
  with_shot(() => {
    if each(false, true) { render_shot() }
    record = read_file_bytes("out/render.record")
    options = "--step {each("sky", "held", "slid")}{each("", " --frames 2")}"
    expect run_command("render shot/a.comp --out out {options}").exit_code == 0
    expect read_file_bytes("out/render.record") == record
    expect run_command("update shot/a.comp --out out").exit_code == 0
    expect_fresh_frames()
  })
}

test "a step's frames can't replace or create a source whose line is below it" with scenarios {
  with_glow_script(() => {
    write_glow_sources()
    rewrite("sky.pgm", "plates/####.ppm")
    write_file("plates/{each("0001", "0002")}.ppm", "P3 1 1 255 1 2 3")
    plates = files_in("plates")
    expect run_command("render s.comp --step glow --out plates")
      == refused(1, "the output folder mustn't hold a source, but it would hold plates/0001.ppm")
    expect files_in("plates") == plates
  })
}

test "only plan and render take --step, and their help shows it" with scenarios {
  with_shot(() => {
    expect run_command("--help").stdout.contains("--step")
    for command in ["plan", "render"] {
      expect run_command("{command} --help").stdout.contains("--step NAME")
    }

    for command in ["affected shot/a.comp sky --patch 1x1+0+0", "update shot/a.comp --out out"] {
      result = run_command("{command} --step sky")
      expect result.exit_code == 2 and result.stdout == "" and result.stderr.contains("--step")
    }
  })
}
