// The forward pass for an edited script: from what differs between two versions of a shot to the
// pixels that it can alter.
import ./affected { Patches }
import ./compare { difference }
import ./extent { Extents }
import ./graph { Graph, NodeId }
import ./meaning { Footage }
import ./pairing { Pair, Reading, Readings, pair_up }
import ./region { Region, merged }
import ./script { Script }

// `patches` compares the files that have the same name, and `known` has the pairs compared so far.
type Revision { before: Extents, after: Extents, patches: read Patches, known: Map<Pair, Region> }

// Returns the region of each of the new script's frames that may differ from the earlier script's
// frame of the same number. That's all of a frame that the earlier script doesn't have.
pub fn revised(
  earlier: Script,
  before: Footage,
  script: Script,
  after: Footage,
  patches: Patches,
) -> List<Region> {
  old_graph = Graph(earlier)
  graph = Graph(script)
  var revision = Revision {
    before: Extents(old_graph, before),
    after: Extents(graph, after),
    patches,
    known: Map(),
  }

  frames = script.frames.list()
  outputs = frames
    .filter(frame => earlier.frames.has(frame))
    .map(frame => Pair { before: old_graph.output_at(frame), after: graph.output_at(frame) })
  revision.compare_all(pair_up(earlier, revision.before, script, revision.after, outputs))
  frames.map(frame => if earlier.frames.has(frame) {
    revision.recall(old_graph.output_at(frame), graph.output_at(frame)).within(script.canvas)
  } else {
    Region.of(script.canvas)
  })
}

fn Revision.compare_all(edit self, readings: Readings) {
  // Nodes come after their inputs, so in this order, pairs do too.
  for pair in readings.keys().sorted_by(pair => (pair.before, pair.after)) {
    @compare(pair, readings[pair])
  }
}

// Each reading's region has every altered pixel, so only what they all have needs redoing.
fn Revision.compare(edit self, pair: Pair, readings: [Reading]) {
  var common: Region? = none
  for reading in readings {
    region = @read_as(pair, reading)
    common = if common is some(so_far) { so_far.intersection(region) } else { region }
  }

  @known[pair] = common else @replaced(pair)
}

fn Revision.read_as(edit self, pair: Pair, reading: Reading) -> Region {
  match reading {
    :same_step => @passed_forward(pair)
    :removed(rest) => merged(@before.added_to(rest, pair.before), @recall(rest, pair.after))
    :added(rest) => merged(@recall(pair.before, rest), @after.added_to(rest, pair.after))
  }
}

fn Revision.replaced(edit self, pair: Pair) -> Region {
  merged(@before.of_node(pair.before), @after.of_node(pair.after))
}

fn Revision.passed_forward(edit self, pair: Pair) -> Region {
  match (@before.graph.nodes[pair.before].recipe, @after.graph.nodes[pair.after].recipe) {
    (:load(was), :load(file)) => @redrawn(was, file).intersection(@replaced(pair))
    (:shift(was, was_by), :shift(input, by)) if was_by == by =>
      @recall(was, input).moved(by.x, by.y)
    (:blur(was, was_by), :blur(input, by)) if was_by == by => @recall(was, input).grown(by)
    (:mask(was, was_matte), :mask(input, matte)) =>
      merged(@recall(was, input), @after.clip(@recall(was_matte, matte), input))
    (:layer(was_top, was_bottom), :layer(top, bottom)) =>
      merged(@recall(was_top, top), @recall(was_bottom, bottom))
    else => panic("only steps that do the same thing are read as the same")
  }
}

// Returns the patches in which an old script's file and a new script's differ.
fn Revision.redrawn(self, was: Str, file: Str) -> Region {
  if was == file { return @patches.get(file) else Region() }
  difference(@before.footage[was], @after.footage[file])
}

fn Revision.recall(self, before: NodeId, after: NodeId) -> Region {
  @known.get(Pair { before, after }) else panic("a pair's inputs are compared before it")
}
