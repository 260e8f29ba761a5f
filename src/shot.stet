// A script on disk, and the source files beside it. This module only ever reads.
import io
import ./graph { Graph }
import ./meaning { Footage }
import ./netpbm
import ./notation { Frame, Frames }
import ./parse { parse }
import ./plan { Need, Request, plan }
import ./rect { Rect }
import ./region { Region }
import ./script { Script }

// Something that's wrong in one of the user's files.
pub data BadInput { message: Text }

// The contents of source files, by their names in the script.
pub type SourceFiles = Map<Text, List<u8>>

pub data Shot { text: Text, script: Script, graph: Graph, folder: Path }

pub fn Shot.open(path: Path, name: Str, folder: Path) -> Shot {
  text = io.read_text(path)
  script = parse(text) catch e { fail BadInput { message: "{name}:{e.line}: {e.message}" } }
  Shot { text, script, graph: Graph(script), folder }
}

pub fn Shot.request(self, frame: Frame, rect: Rect) -> Request {
  Request { node: @graph.output_at(frame), rect }
}

pub fn Shot.plan(self, frames: Frames, rect: Rect) -> List<Need> {
  plan(@graph, frames.list().map(frame => @request(frame, rect)))
}

pub fn Shot.full_plan(self) -> List<Need> { @plan(@script.frames, @script.canvas) }

// Given a region for each node, returns what each output frame shows of it.
pub fn Shot.output_regions(self, regions: [Region]) -> List<Region> {
  @script.frames.list().map(frame => regions[@graph.output_at(frame)].within(@script.canvas))
}

// Plans a region of each output frame.
pub fn Shot.plan_regions(self, regions: [Region]) -> List<Need> {
  var requests = List<Request>()
  for at, frame in @script.frames.list() {
    for rect in regions[at].rects { requests.push(@request(frame, rect)) }
  }

  plan(@graph, requests)
}

pub fn Shot.source_path(self, file: Str) -> Path {
  @folder.inside(file) else fail BadInput { message: "{file} isn't within the script's folder" }
}

// Returns these files, along with each source that's another name for one of them. Animators often
// repeat a drawing by linking to it, and then one edit changes both.
pub fn Shot.with_linked_files(self, take files: Set<Text>) -> Set<Text> {
  var identities = Set<(Int, Int)>()
  for file in files {
    if @identity(file) is some(identity) { identities.add(identity) }
  }

  for node in @graph.nodes {
    :load(file) = node.recipe else continue
    if not files.has(file) and @identity(file) is some(identity) and identities.has(identity) {
      files.add(file)
    }
  }

  files
}

// This is the same for all of a file's names, and none if the file is missing.
fn Shot.identity(self, file: Str) -> (Int, Int)? {
  io.stat(@source_path(file)).map(stat => (stat.device, stat.inode))
}

// Reads just the files that the plan takes pixels from.
pub fn Shot.read_sources(self, needs: [Need]) -> SourceFiles {
  var files = SourceFiles()
  for id, node in @graph.nodes {
    if node.recipe is :load(file) and not needs[id].region.is_empty() and not files.has(file) {
      files[file] = io.read(@source_path(file))
    }
  }

  files
}

pub fn decode_sources(files: SourceFiles) -> Footage {
  var footage = Footage()
  for file, bytes in files {
    footage[file] = netpbm.decode(bytes) catch e {
      fail BadInput { message: "{file}: {e.message}" }
    }
  }

  footage
}
