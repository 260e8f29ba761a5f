// Sources and frames that are links.
import server/scenarios { read_file_bytes, remove_file, run_command, write_file }
import ../listing
import ./machine { Saving, files_in, make_link, refused, stat_of, with_no_files }
import ./shots { render_shot, with_shot }

test "a patch also affects the frames whose drawing is a link to the same file" with scenarios {
  with_shot(() => {
    remove_file("shot/dot4.pgm")
    is_hard = each(false, true)
    make_link("shot/dot4.pgm", if is_hard { "shot/dot1.pgm" } else { "dot1.pgm" }, is_hard)
    listing = run_command("affected shot/a.comp dot --frames {each(1, 4)} --patch 1x1+0+0").stdout
    expect listing.starts_with("""
      affected  frames  rectangles
      out       1       1x1+0+1
      out       2       1x1+1+1
      out       3       1x1+2+1
      out       4       1x1+3+1
      """)
  })
}

// Frames 1 to 3 are one held drawing, and frame 4 has another that's just like it.
fn render_equal_frames() {
  write_file(
    "shot/a.comp",
    "size 1x1\nframes 1-4\ndot = source dot#.pgm\nout = hold dot frames 1-3",
  )
  for drawing in [1, 4] { write_file("shot/dot{drawing}.pgm", "P2 1 1 255 100") }
  render_shot()
}

test "an update doesn't alter a frame by way of a link to another" with scenarios {
  with_no_files(() => {
    render_equal_frames()
    remove_file("out/0004.ppm")
    make_link("out/0004.ppm", "0001.ppm")
    write_file("shot/dot1.pgm", "P2 1 1 255 50")
    result = run_command("update shot/a.comp --out out")
    expect files_in("out")["0004.ppm"].ends_with([100, 100, 100])
    expect result
      == refused(1, "a frame in the output folder can't be a symbolic link, but 0004.ppm is")
  })
}

test "however frames are linked, a run gives the right ones or changes none" with scenarios {
  with_no_files(() => {
    render_equal_frames()
    (frame, target, is_hard) = (each(1..=4), each(1..=4), each(false, true))
    if frame == target { return }
    remove_file("out/000{frame}.ppm")
    make_link("out/000{frame}.ppm", "{if is_hard { "out/" } else { "" }}000{target}.ppm", is_hard)
    write_file("shot/dot{each(1, 4)}.pgm", "P2 1 1 255 50")
    expect run_command("render shot/a.comp --out fresh").exit_code == 0
    (before, fresh) = (files_in("out"), files_in("fresh"))
    var first_redone = before
    first_redone["0001.ppm"] = fresh["0001.ppm"]
    (command, expected) = each(
      ("update shot/a.comp", fresh),
      ("render shot/a.comp", fresh),
      ("render shot/a.comp --frames 1", first_redone),
    )

    // A save replaces just one of a file's hard links, so those need no refusing.
    exit_code = run_command("{command} --out out").exit_code
    expect files_in("out") == if exit_code == 0 { expected } else { before }
    expect exit_code == if is_hard { 0 } else { 1 }
  })
}

test "a render doesn't create a source by way of a link to a missing frame" with scenarios {
  with_no_files(() => {
    write_file("s.comp", "size 1x1\nframes 1-2\na = source c/#.pgm")
    write_file("c/1.pgm", "P2 1 1 255 9")
    make_link("c/2.pgm", "../out/0001.ppm")
    expect run_command("render s.comp --frames 1 --out out")
      == refused(1, "the output folder mustn't hold a source, but it would hold c/2.pgm")
    expect read_file_bytes("out/0001.ppm") is none
  })
}

// Each is a way for a link in the script's folder to lead on to a name beside it.
type Hop = direct | dotted | up_and_down | through_output | through_folder_link

fn Hop.target(self, name: Str) -> Text {
  match self {
    :direct => name
    :dotted => ".//{name}"
    :up_and_down => "c/../{name}"
    :through_output => "out/../{name}"
    :through_folder_link => "here/{name}"
  }
}

table End     | target: Str         | is_in_output: Bool {
  frame       | "out/0001.ppm"      | true
  later_frame | "out/0002.ppm"      | true
  record      | "out/render.record" | true
  below       | "out/more/2.pgm"    | true
  by_alias    | "alias/0001.ppm"    | true
  beside      | "gone.pgm"          | false
  like_output | "outer/0001.ppm"    | false
  back_out    | "alias/../gone.pgm" | false
}

type Hops = List<Hop> where it.size <= 3

test "a missing source is refused if, and only if, its links lead into the output folder" (
  hops: Hops,
  end: End,
  saving: Saving,
  has_folder: Bool,
) with scenarios {
  with_no_files(() => {
    // No command needs drawing 2, since drawing 1 is held.
    write_file("s.comp", "size 2x1\nframes 1-3\na = source c/#.pgm\nb = hold a frames 1-3")
    write_file("c/1.pgm", "P2 1 1 255 9")
    if has_folder { write_file("out/notes", "") }
    make_link("here", ".")
    make_link("alias", "out")
    var name = Text(end.target)
    for at, hop in hops {
      make_link("link{at}", hop.target(name))
      name = "link{at}"
    }

    make_link("c/2.pgm", "../{name}")
    result = run_command("{saving.arguments} s.comp --out out")
    expect stat_of("c/2.pgm") is none
    if end.is_in_output {
      expect result
        == refused(1, "the output folder mustn't hold a source, but it would hold c/2.pgm")
      expect ["0001.ppm", "0003.ppm"].all(frame => read_file_bytes("out/{frame}") is none)
    } else {
      expect result.exit_code == 0
    }
  })
}
