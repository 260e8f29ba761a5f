// Renders a selection, and prints or saves its frames.
import io
import ./full_render { shows }
import ./image { Image }
import ./meaning { Footage, includes }
import ./netpbm
import ./notation { Frame, rect_text }
import ./output { OutputFolder }
import ./project { decode_sources }
import ./record { Digest, Record }
import ./rect { Rect }
import ./render { Renderer }
import ./selection { Selection }
import ./shot { Shot }

pub fn print_frames(selection: Selection) {
  claim before Renderer.new(_, _, followed) { followed == selection.needs }
  claim before netpbm.encode_plain(image, _) {
    last Shot.request(_, frame, _) returned _ and is_as_requested(image, selection, frame)
  }

  shot = selection.shot()
  rect = selection.rect
  footage = decode_sources(selection.project.read_sources(shot.graph, selection.needs))
  var renderer = Renderer(shot.graph, footage, selection.needs)
  for frame in selection.frames.list() {
    image = renderer.render(shot.request(frame, rect))
    io.write_stdout(netpbm.encode_plain(image, "frame {frame}, region {rect_text(rect)}"))
  }
}

pub fn save_frames(selection: Selection, folder: OutputFolder) {
  claim before Renderer.new(_, _, followed) { followed == selection.needs }
  claim before OutputFolder.save(_, frame, image) { is_as_requested(image, selection, frame) }
  claim before OutputFolder.save_record(_, record) { is_true_record(record, selection) }

  shot = selection.shot()
  sources = selection.project.read_sources(shot.graph, selection.needs)
  footage = decode_sources(sources)
  folder.check(selection.project)
  var renderer = Renderer(shot.graph, footage, selection.needs), digests = List<Digest>()
  for at, frame in selection.frames.list() {
    invariant identical(renderer.graph, shot.graph) and identical(renderer.footage, footage)
    invariant digests.size == at and were_saved(digests, selection.frames.first, selection.rect)

    image = renderer.render(shot.request(frame, selection.rect))
    digests.push(folder.save(frame, image, shot.script.canvas))
  }

  if selection.is_everything() {
    folder.save_record(Record { script: selection.project.text, sources, digests })
  }
}

// Whether the image is the chosen rectangle of a full render, whatever is in the files that weren't
// needed and so weren't read.
spec fn is_as_requested(image: Image, selection: Selection, frame: Frame) -> Bool {
  image.rect == selection.rect
    and last decode_sources(_) returned loaded
    and every footage: Footage {
      if includes(footage, loaded) { shows(image, selection.shot().script, footage, frame) }
    }
}

// Whether the record has the script and sources that were rendered, and the digest of each whole
// frame. An earlier step's frames can't be recorded, or an update would keep them as the output.
spec fn is_true_record(record: Record, selection: Selection) -> Bool {
  script = selection.project.shot.script
  selection.shot().script == script
    and record.script == selection.project.text
    and (last decode_sources(files) returned _ and identical(files, record.sources))
    and record.digests.size == script.frames.count()
    and were_saved(record.digests, script.frames.first, script.canvas)
}

// Whether this rectangle of each frame from `first` on has been saved with its digest.
spec fn were_saved(digests: [Digest], first: Frame, rect: Rect) -> Bool {
  every at in 0..digests.size {
    any OutputFolder.save(_, frame, image) returned digest {
      frame == first + at and image.rect == rect and digest == digests[at]
    }
  }
}
