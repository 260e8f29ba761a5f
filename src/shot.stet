// A script on disk, and the source files beside it. This module only ever reads.
import io
import ./graph { Graph }
import ./notation { Frame, Frames }
import ./parse { parse }
import ./plan { Need, Request, plan }
import ./rect { Rect }
import ./script { Script }

// Something that's wrong in one of the user's files.
pub data BadInput { message: Text }

pub data Shot { script: Script, graph: Graph, folder: Path }

pub fn Shot.open(path: Path, name: Str, folder: Path) -> Shot {
  text = io.read_text(path)
  script = parse(text) catch e { fail BadInput { message: "{name}:{e.line}: {e.message}" } }
  Shot { script, graph: Graph(script), folder }
}

pub fn Shot.request(self, frame: Frame, rect: Rect) -> Request {
  Request { node: @graph.output_at(frame), rect }
}

pub fn Shot.plan(self, frames: Frames, rect: Rect) -> List<Need> {
  plan(@graph, frames.list().map(frame => @request(frame, rect)))
}

pub fn Shot.full_plan(self) -> List<Need> { @plan(@script.frames, @script.canvas) }
