// A script with its pictures worked out, and what a request needs of them or a patch affects.
import ./affected { Patches, affected, differ_only_in }
import ./full_render { alters_only }
import ./graph { Graph, NodeId, is_frame, last_step_is_frame }
import ./meaning { Footage }
import ./notation { Frame, Frames }
import ./plan { Need, Request, asks_for, is_read, plan }
import ./rect { Rect }
import ./region { Region }
import ./script { Script, StepId }

pub type Shot { pub readonly script: Script, pub readonly graph: Graph }
  claim @graph.unrolls(@script)

pub fn Shot.new(take script: Script) -> Shot {
  graph = Graph(script)
  Shot { script, graph }
}

// The same shot without the steps below this one.
pub fn Shot.ending_with(self, step: StepId) -> Shot {
  proved require step < @script.steps.size

  Shot(Script { ..@script, steps: @script.steps[..step + 1] })
}

// The node that has the output at a frame.
pub spec fn Shot.output(self, frame: Int) -> NodeId { @graph.cell(@script.steps.size - 1, frame) }

pub fn Shot.request(self, frame: Frame, rect: Rect) -> Request {
  claim result.rect == rect and result.node == @output(frame)
  claim is_frame(@graph.nodes, result.node, @script, frame)

  Request { node: @graph.output_at(frame), rect }
}

pub fn Shot.plan(self, frames: Frames, rect: Rect) -> List<Need> {
  claim result.size == @graph.nodes.size

  // A pixel is planned if, and only if, it's in the rectangle of one of the frames, or a planned
  // pixel is made from it.
  claim every id in 0..result.size {
    every x: Int, y: Int {
      result[id].region.has(x, y)
        == ((rect.has(x, y) and any frame in frames.first..frames.last + 1 { @output(frame) == id })
          or is_read(@graph.nodes, result, 0, id, x, y))
    }
  }

  requests = frames.list().map(frame => @request(frame, rect))
  prove every frame in frames.first..frames.last + 1 {
    requests[frame - frames.first].node == @output(frame)
      and requests[frame - frames.first].rect == rect
  }

  plan(@graph, requests)
}

pub fn Shot.full_plan(self) -> List<Need> { @plan(@script.frames, @script.canvas) }

// Given a region for each node, returns what each output frame shows of it.
fn Shot.output_regions(self, regions: [Region]) -> List<Region> {
  proved require regions.size == @graph.nodes.size
  claim result.size == @script.frames.count()
  claim every at in 0..result.size {
    every x: Int, y: Int {
      result[at].has(x, y)
        == (@script.canvas.has(x, y) and regions[@output(@script.frames.first + at)].has(x, y))
    }
  }

  @script.frames.list().map(frame => regions[@graph.output_at(frame)].within(@script.canvas))
}

// Returns the region of each output frame that the patches affect.
pub fn Shot.affected_output(self, patches: Patches) -> List<Region> {
  claim result.size == @script.frames.count()

  // Every output pixel that the change alters is listed, whatever is painted in the patches.
  claim every before: Footage, after: Footage {
    if differ_only_in(before, after, patches) {
      every at in 0..result.size { alters_only(@script, before, @script, after, at, result[at]) }
    }
  }

  by_node = affected(@graph, patches)
  by_frame = @output_regions(by_node)
  prove every before: Footage, after: Footage, at: Size {
    if differ_only_in(before, after, patches) and at < by_frame.size {
      alters_only(@script, before, @script, after, at, by_frame[at])
    }
  } by {
    if differ_only_in(before, after, patches) and at < by_frame.size {
      last_step_is_frame(@graph, @script, Frame(@script.frames.first + at))
    }
  }

  by_frame
}

// Plans a region of each output frame.
pub fn Shot.plan_regions(self, regions: [read Region]) -> List<Need> {
  proved require regions.size == @script.frames.count()
  claim result.size == @graph.nodes.size

  // A pixel is planned if, and only if, it's in a frame's region, or a planned pixel is made from
  // it.
  claim every id in 0..result.size {
    every x: Int, y: Int {
      result[id].region.has(x, y)
        == (@shows_in(regions, id, x, y) or is_read(@graph.nodes, result, 0, id, x, y))
    }
  }

  var requests = List<Request>()
  for at, frame in @script.frames.list() {
    invariant every id: Int, x: Int, y: Int {
      asks_for(requests, id, x, y) == @shows_in(regions[..at], id, x, y)
    }

    requests.append(@requests(frame, regions[at]))
  }

  plan(@graph, requests)
}

fn Shot.requests(self, frame: Frame, region: Region) -> List<Request> {
  claim every id: Int, x: Int, y: Int {
    asks_for(result, id, x, y) == (id == @output(frame) and region.has(x, y))
  }

  region.rects.map(rect => @request(frame, rect))
}

// Whether some frame shows this pixel of node `id` within that frame's region.
pub spec fn Shot.shows_in(self, regions: [read Region], id: Int, x: Int, y: Int) -> Bool {
  any at in 0..regions.size {
    @output(@script.frames.first + at) == id and regions[at].has(x, y)
  }
}
