// A script on disk, and the source files beside it. This module only ever reads.
import io
import ./affected { Patches }
import ./graph { Graph, Node }
import ./meaning { Footage }
import ./netpbm
import ./notation { Frame, Frames }
import ./parse { parse }
import ./plan { Need }
import ./rect { Rect }
import ./region { Region }
import ./script { file_at, known_file_at }
import ./shot { Shot }

// Something that's wrong in one of the user's files.
pub data BadInput { message: Text }

// The contents of source files, by their names in the script.
pub type SourceFiles = Map<Text, List<u8>>

// `shot` is the whole script, and `text` is what that was read from.
pub type Project { pub readonly text: Text, pub readonly shot: Shot, pub readonly folder: Path }

pub fn Project.open(path: Path, name: Str, folder: Path) -> Project {
  text = io.read_text(path)
  script = parse(text) catch e { fail BadInput { message: "{name}:{e.line}: {e.message}" } }
  Project { text, shot: Shot(script), folder }
}

pub fn Project.source_path(self, file: Str) -> Path {
  @folder.inside(file) else fail BadInput { message: "{file} isn't within the script's folder" }
}

// Puts a patch on the file that a source has at each of these frames.
pub fn Project.patches(self, pattern: Str, frames: Frames, patch: Rect) -> Patches {
  claim if succeeds {
    every at in 0..frames.count() {
      if known_file_at(pattern, Frame(frames.first + at)) is some(file) {
        result.get(file) is some(region) and region.rects == [patch]
      }
    }
  }

  files = @with_linked_files(Set.of(frames.list().map(frame => file_at(pattern, frame))))
  Map.of(files.keys(), file => (file, Region.of(patch)))
}

// Returns these files, along with each source that's another name for one of them. Animators often
// repeat a drawing by linking to it, and then one edit changes both.
fn Project.with_linked_files(self, take files: Set<Text>) -> Set<Text> {
  claim if succeeds {
    every file in old files { result.has(file) }
  }

  var identities = Set<(Int, Int)>()
  for file in files {
    if @identity(file) is some(identity) { identities.add(identity) }
  }

  for node in @shot.graph.nodes {
    :load(file) = node.recipe else continue
    if not files.has(file) and @identity(file) is some(identity) and identities.has(identity) {
      files.add(file)
    }
  }

  files
}

// This is the same for all of a file's names, and none if the file is missing.
fn Project.identity(self, file: Str) -> (Int, Int)? {
  io.stat(@source_path(file)).map(stat => (stat.device, stat.inode))
}

// Reads just the files that a plan for this graph takes pixels from.
pub fn Project.read_sources(self, graph: Graph, needs: [Need]) -> SourceFiles {
  claim if succeeds {
    every file: Text { result.has(file) == loads(graph.nodes, needs, file) }
  }

  var files = SourceFiles()
  for id, node in graph.nodes {
    if node.recipe is :load(file) and not needs[id].region.is_empty() and not files.has(file) {
      files[file] = io.read(@source_path(file))
    }
  }

  files
}

spec fn loads(nodes: [Node], needs: [Need], file: Str) -> Bool {
  any id in 0..min(nodes.size, needs.size) {
    nodes[id].recipe is :load(name) and name == file and not needs[id].region.is_empty()
  }
}

pub fn decode_sources(files: SourceFiles) -> Footage {
  var footage = Footage()
  for file, bytes in files {
    footage[file] = netpbm.decode(bytes) catch e {
      fail BadInput { message: "{file}: {e.message}" }
    }
  }

  footage
}
