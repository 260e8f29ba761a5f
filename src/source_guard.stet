// Keeps the sources out of the output folder, where a frame could replace or create one.
import file_details
import io
import system
import ./graph { Node }
import ./project { BadInput, Project }

// Refuses a folder that holds any source, or would if it existed.
pub fn keep_sources_out(folder: Path, project: Project) {
  claim if succeeds {
    every node in project.shot.graph.nodes { is_outside(node, folder) }
  }

  for node in project.shot.graph.nodes {
    :load(file) = node.recipe else continue
    if io.is_within(project.source_path(file), folder)
        or (link_destination(project, file) is some(destination)
          and io.is_within(destination, folder)) {
      fail BadInput { message: "the output folder mustn't hold a source, but it would hold {file}" }
    }
  }
}

// Whether the node's file, if it has one, has been found to lie outside the folder, and so has the
// place that its links lead to.
pub spec fn is_outside(node: Node, folder: Path) -> Bool {
  if node.recipe is :load(file) {
    (any Project.source_path(_, name) returned source {
      name == file and was_outside(source, folder)
    })
      and any link_destination(_, name) returned found {
        name == file and if found is some(destination) { was_outside(destination, folder) }
      }
  } else {
    true
  }
}

spec fn was_outside(path: Path, folder: Path) -> Bool {
  any io.is_within(inner, outer) returned false { inner == path and outer == folder }
}

// The system gives up on a path after this many, and takes them for a loop.
const max_links = 40

// Returns where a source leads, or none if there's no symbolic link on the way. Unlike the system,
// this follows a link whose target is missing, since a run might be about to make that.
fn link_destination(project: Project, file: Str) -> Path? {
  var start = project.folder.display(), passed = List<Text>(), ahead = names_in(file), links = 0
  while ahead.pop() is some(name) {
    // No name in `passed` is a link, so ".." just undoes the last.
    if name == ".." {
      if passed.pop() is none { start.add("/..") }
      continue
    }

    passed.push(name)
    path = joined(start, passed)
    if file_details.metadata(path, follow: false)?.kind != :link { continue }
    _ = passed.pop()
    links += 1
    if links > max_links { fail io.error(project.source_path(file), :invalid) }
    target = system.decode_file_name(file_details.link_target(path))
    if target.starts_with("/") {
      start = "/"
      passed = []
    }

    ahead.append(names_in(target))
  }

  if links == 0 { none } else { joined(start, passed) }
}

// The first name comes last, ready to be popped.
fn names_in(path: Str) -> List<Text> {
  path.split('/').filter(name => name is not "" | ".").map(name => Text(name)).reversed()
}

// A link can lead anywhere. Such a path is only looked up, and never opened.
fn joined(start: Str, names: [Text]) -> Path { system.any_path("{start}/{names.join("/")}") }
