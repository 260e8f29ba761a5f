// The folder that frames are saved in. No other module writes files.
import file_details
import io
import ./image { Image }
import ./netpbm
import ./notation { Frame, Frames, rect_text }
import ./project { BadInput, Project }
import ./record { Digest, Record, decode_record, digest_of, encode_record }
import ./rect { Rect }
import ./source_guard { is_outside, keep_sources_out }

const record_name = "render.record"

// A run's turn at its output folder, which lasts until this is dropped. The folder is held open,
// and every read and save goes through it, since its name may come to mean another folder, where
// it's another run's turn.
pub type OutputFolder { pub readonly path: Path, folder: io.Folder, _lock: io.Lock }

// Makes the folder if it's missing, and waits until no other run is using it.
pub fn OutputFolder.wait_to_save(path: Path) -> OutputFolder {
  folder = io.Folder.open_or_create(path)
  lock = folder.lock()
  OutputFolder { path, folder, _lock: lock }
}

// Waits until no other run is saving there. Returns none if the folder is missing.
pub fn OutputFolder.wait_to_read(path: Path) -> OutputFolder? {
  folder = io.Folder.open_to_read(path) catch io.Error { reason: :missing, .. } { return none }
  lock = folder.lock(shared: true)
  OutputFolder { path, folder, _lock: lock }
}

// Refuses a folder that holds a source. Also refuses one in which a frame is a symbolic link, since
// saving another frame could change what that one shows.
pub fn check_folder(path: Path, project: Project) {
  claim if succeeds {
    every node in project.shot.graph.nodes { is_outside(node, path) }
  }

  keep_sources_out(path, project)
  for frame in project.shot.script.frames.list() { refuse_link(path, frame_name(frame)) }
}

fn refuse_link(folder: Path, name: Str) {
  if file_details.metadata("{folder}/{name}", follow: false)?.kind == :link {
    fail BadInput {
      message: "a frame in the output folder can't be a symbolic link, but {name} is",
    }
  }
}

// Files may have changed during the wait, so a run checks the folder again before it uses it.
pub fn OutputFolder.check(self, project: Project) {
  claim if succeeds {
    every node in project.shot.graph.nodes { is_outside(node, @path) }
  }

  check_folder(@path, project)
  @refuse_if_displaced()
}

// The sources were only checked against the folder's name, so a run stops once it has lost that.
fn OutputFolder.refuse_if_displaced(self) {
  if @folder.stat() is some(held) and io.stat(@path) is some(named) and held.is_same_file(named) {
    return
  }

  fail BadInput {
    message: "the output folder \"{@path.display()}\" was moved, deleted or replaced during this run",
  }
}

// Saves the image as a whole frame if it fills the canvas, and otherwise as a part of one.
pub fn OutputFolder.save(self, frame: Frame, image: Image, canvas: Rect) -> Digest {
  contents = netpbm.encode(image)
  @save_file(frame_name(frame, if image.rect == canvas { none } else { image.rect }), contents)
  digest_of(contents)
}

// Returns none if the frame is missing, or isn't the one that has this digest.
pub fn OutputFolder.read_intact(self, frame: Frame, digest: Digest) -> List<u8>? {
  contents = try @read_file(frame_name(frame))
  if digest_of(contents) == digest { contents } else { none }
}

// Returns the whole frames that are in the folder but not in the shot, in rising order.
pub fn OutputFolder.leftovers(self, shot: Frames) -> List<Frame> {
  names = @folder.list_names() catch io.Error { reason: :missing, .. } { [] }
  names.filter_map(name => frame_named(name)).filter(frame => not shot.has(frame)).sorted()
}

pub fn OutputFolder.save_record(self, record: Record) {
  @save_file(record_name, encode_record(record))
}

// Returns none if the record is missing or unusable.
pub fn OutputFolder.read_record(self) -> Record? { decode_record(try @read_file(record_name)) }

// Returns none if the file is missing.
fn OutputFolder.read_file(self, name: Str) -> List<u8>? {
  @folder.read(name) catch io.Error { reason: :missing, .. } {
    @refuse_if_displaced()
    return none
  }
}

fn OutputFolder.save_file(self, name: Str, contents: [u8]) {
  @refuse_if_displaced()
  @folder.save(name, contents) catch e {
    @refuse_if_displaced()
    fail e
  }
}

// A part of a frame has its rectangle in its name, so that it can't be taken for the whole.
fn frame_name(frame: Frame, part: Rect? = none) -> Text {
  suffix = if part is some(rect) { ".{rect_text(rect)}" } else { "" }
  "{frame.zero_pad(4)}{suffix}.ppm"
}

// Returns the frame that has just this name when it's saved whole.
fn frame_named(name: Str) -> Frame? {
  frame = try notation.read_number(name.cut('.').0)
  if name == frame_name(frame) { frame } else { none }
}
