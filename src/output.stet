// The folder that frames are saved in. No other module writes files.
import bytes { Bytes }
import file_details
import io
import xxh
import ./graph { Node }
import ./image { Image }
import ./netpbm
import ./notation { Frame, Frames, rect_text }
import ./rect { Rect }
import ./shot { BadInput, Shot, SourceFiles }

// Says that this script and these sources give frames with these digests, in order. That stays true
// whatever happens to the folder, so a frame that still has its digest is safe to build on.
pub data Record { script: Text, sources: SourceFiles, digests: List<Digest> }

Record is Bytes { is_saved = true }

pub type Digest = u64

// Raise this whenever the same script and sources would give different pixels. It seeds the
// record's checksum, so no release builds on frames that it would have rendered differently.
pub const pixels_version: u64 = 1

const record_name = "render.record"
const checksum_size = 8

pub type OutputFolder { path: Path, canvas: Rect }

// Refuses a folder that holds any source, or would if it existed, since a frame could replace or
// create it. Also refuses one in which a frame is a symbolic link, since saving another frame could
// change what that one shows.
pub fn OutputFolder.open(path: Path, shot: Shot) -> OutputFolder {
  claim if succeeds {
    result.path == path and every node in shot.graph.nodes { is_outside(node, path) }
  }

  for node in shot.graph.nodes {
    :load(file) = node.recipe else continue
    if io.is_within(shot.source_path(file), path)
        or (shot.link_destination(file) is some(destination) and io.is_within(destination, path)) {
      fail BadInput { message: "the output folder mustn't hold a source, but it would hold {file}" }
    }
  }

  folder = OutputFolder { path, canvas: shot.script.canvas }
  for frame in shot.script.frames.list() { folder.refuse_link(frame) }

  folder
}

fn OutputFolder.refuse_link(self, frame: Frame) {
  if file_details.metadata(@frame_path(frame, @canvas), follow: false)?.kind == :link {
    name = @frame_name(frame, @canvas)
    fail BadInput {
      message: "a frame in the output folder can't be a symbolic link, but {name} is",
    }
  }
}

// Whether the node's file, if it has one, has been found to lie outside the folder, and so has the
// place that its links lead to.
spec fn is_outside(node: Node, folder: Path) -> Bool {
  if node.recipe is :load(file) {
    (any Shot.source_path(_, name) returned source { name == file and was_outside(source, folder) })
      and any Shot.link_destination(_, name) returned found {
        name == file and if found is some(destination) { was_outside(destination, folder) }
      }
  } else {
    true
  }
}

spec fn was_outside(path: Path, folder: Path) -> Bool {
  any io.is_within(inner, outer) returned false { inner == path and outer == folder }
}

// Makes the folder if it's missing, and waits until no other run is writing there.
pub fn OutputFolder.lock(self) -> io.Lock {
  io.make_folders(@path)
  io.lock("{@path}/")
}

// Waits in the same way, but makes nothing. A missing folder needs no lock.
pub fn OutputFolder.lock_to_read(self) -> io.Lock? {
  io.lock("{@path}/", shared: true) catch io.Error { reason: :missing, .. } { return none }
}

pub fn OutputFolder.save(self, frame: Frame, image: Image) -> Digest {
  contents = netpbm.encode(image)
  io.save(@frame_path(frame, image.rect), contents)
  xxh.xxh64(contents)
}

// Returns none if the frame is missing, or isn't the one that has this digest.
pub fn OutputFolder.read_intact(self, frame: Frame, digest: Digest) -> List<u8>? {
  contents = io.read(@frame_path(frame, @canvas)) catch io.Error { reason: :missing, .. } {
    return none
  }

  if xxh.xxh64(contents) == digest { contents } else { none }
}

// Returns the whole frames that are in the folder but not in the shot, in rising order.
pub fn OutputFolder.leftovers(self, shot: Frames) -> List<Frame> {
  names = io.list_names(@path) catch io.Error { reason: :missing, .. } { return [] }
  names.filter_map(name => @frame_named(name)).filter(frame => not shot.has(frame)).sorted()
}

pub fn OutputFolder.save_record(self, record: Record) {
  io.save("{@path}/{record_name}", encode_record(record))
}

// Returns none if the record is missing, damaged or of another `pixels_version`.
pub fn OutputFolder.read_record(self) -> Record? {
  contents = io.read("{@path}/{record_name}") catch io.Error { reason: :missing, .. } {
    return none
  }

  decode_record(contents)
}

// A record ends with a checksum. Damage to its copy of a source would usually still decode, and
// could then hide an edit to that source.
fn encode_record(record: Record) -> List<u8> {
  var contents = bytes.encode(record)
  contents.put_le64(checksum(contents))
  contents
}

fn decode_record(contents: [u8]) -> Record? {
  end = contents.size - checksum_size
  saved = try contents.le64(end)
  if saved != checksum(contents[..end]) { return none }
  bytes.try_decode<Record>(contents[..end])
}

fn checksum(contents: [u8]) -> u64 { xxh.xxh64(contents, seed: pixels_version) }

fn OutputFolder.frame_path(self, frame: Frame, rect: Rect) -> Path {
  "{@path}/{@frame_name(frame, rect)}"
}

// A part of a frame has its rectangle in its name, so that it can't be taken for the whole.
fn OutputFolder.frame_name(self, frame: Frame, rect: Rect) -> Text {
  part = if rect == @canvas { "" } else { ".{rect_text(rect)}" }
  "{frame.zero_pad(4)}{part}.ppm"
}

// Returns the frame that has just this name when it's saved whole.
fn OutputFolder.frame_named(self, name: Str) -> Frame? {
  frame = try notation.read_number(name.cut('.').0)
  if name == @frame_name(frame, @canvas) { frame } else { none }
}
