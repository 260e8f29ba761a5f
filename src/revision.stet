// The forward pass for an edited script: from what differs between two versions of a shot to the
// pixels that it can alter.
part lemmas/revision

import ./affected { Patches, differ_only_in }
import ./compare { difference }
import ./extent { Extents }
import ./full_render { alters_only }
import ./graph { Graph, NodeId }
import ./meaning { Footage, block_sum, level, source_level, strip_sum }
import ./notation { Frame }
import ./pairing { Pair, Reading, Readings, pair_up }
import ./pixel { Channel }
import ./rect { Point }
import ./region { Region }
import ./script { Script }

// `patches` compares the files that have the same name, and `known` has the pairs compared so far.
type Revision { before: Extents, after: Extents, patches: read Patches, known: Map<Pair, Region> }
  claim differ_only_in(@before.footage, @after.footage, @patches)
  claim every pair, region in @known { agree_outside(@before, @after, pair, region) }

spec fn agree_outside(before: Extents, after: Extents, pair: Pair, region: Region) -> Bool {
  every channel: Channel, p: Point {
    region.has(p.x, p.y)
      or level(before.graph.nodes, before.footage, pair.before, channel, p.x, p.y)
        == level(after.graph.nodes, after.footage, pair.after, channel, p.x, p.y)
  }
}

spec fn Revision.has_same_shots(self, other: Revision) -> Bool {
  identical(@before.graph, other.before.graph)
    and identical(@before.footage, other.before.footage)
    and identical(@after.graph, other.after.graph)
    and identical(@after.footage, other.after.footage)
}

// Returns the region of each of the new script's frames that may differ from the earlier script's
// frame of the same number. That's all of a frame that the earlier script doesn't have.
pub fn revised(
  earlier: Script,
  before: Footage,
  script: Script,
  after: Footage,
  patches: Patches,
) -> List<Region> {
  proved require differ_only_in(before, after, patches)
  claim result.size == script.frames.count()

  // Every output pixel that the edits alter is listed, however the pictures were paired.
  claim every at in 0..result.size { alters_only(earlier, before, script, after, at, result[at]) }

  old_graph = Graph(earlier)
  graph = Graph(script)
  var revision = Revision {
    before: Extents(old_graph, before),
    after: Extents(graph, after),
    patches,
    known: Map(),
  }

  frames = script.frames.list()
  outputs = frames
    .filter(frame => earlier.frames.has(frame))
    .map(frame => Pair { before: old_graph.output_at(frame), after: graph.output_at(frame) })
  revision.compare_all(pair_up(earlier, revision.before, script, revision.after, outputs))
  frames.map(frame => revision.of_frame(earlier, script, frame))
}

fn Revision.of_frame(self, earlier: Script, script: Script, frame: Frame) -> Region {
  proved require @before.graph.unrolls(earlier), @after.graph.unrolls(script)
  claim alters_only(
    earlier,
    @before.footage,
    script,
    @after.footage,
    frame - script.frames.first,
    result,
  )

  if not earlier.frames.has(frame) { return Region.of(script.canvas) }
  @recall(@before.graph.output_at(frame), @after.graph.output_at(frame)).within(script.canvas)
}

fn Revision.compare_all(edit self, readings: Readings) {
  claim @has_same_shots(old self)

  // Nodes come after their inputs, so in this order, pairs do too.
  for pair in readings.keys().sorted_by(pair => (pair.before, pair.after)) {
    @compare(pair, readings[pair])
  }
}

// Each reading's region has every altered pixel, so only what they all have needs redoing.
fn Revision.compare(edit self, pair: Pair, readings: [Reading]) {
  claim @has_same_shots(old self)

  var common: Region? = none
  for reading in readings {
    invariant if common is some(so_far) { agree_outside(@before, @after, pair, so_far) }

    region = @read_as(pair, reading)
    common = if common is some(so_far) { so_far.intersection(region) } else { region }
  }

  @known[pair] = common else @replaced(pair)
}

fn Revision.read_as(edit self, pair: Pair, reading: Reading) -> Region {
  claim @has_same_shots(old self) and agree_outside(@before, @after, pair, result)

  match reading {
    :same_step => @passed_forward(pair)
    :removed(rest) => @before.added_to(rest, pair.before).union(@recall(rest, pair.after))
    :added(rest) => @recall(pair.before, rest).union(@after.added_to(rest, pair.after))
  }
}

fn Revision.replaced(edit self, pair: Pair) -> Region {
  claim @has_same_shots(old self) and agree_outside(@before, @after, pair, result)

  @before.of_node(pair.before).union(@after.of_node(pair.after))
}

fn Revision.passed_forward(edit self, pair: Pair) -> Region {
  claim @has_same_shots(old self) and agree_outside(@before, @after, pair, result)

  match (@before.graph.nodes[pair.before].recipe, @after.graph.nodes[pair.after].recipe) {
    (:load(was), :load(file)) => @redrawn(was, file).intersection(@replaced(pair))
    (:shift(was, was_by), :shift(input, by)) if was_by == by =>
      @recall(was, input).moved(by.x, by.y)
    (:blur(was, was_by), :blur(input, by)) if was_by == by => {
      inner = @recall(was, input)
      grown = Region.around(inner.rects, by)
      prove every channel: Channel, p: Point {
        grown.has(p.x, p.y)
          or level(@before.graph.nodes, @before.footage, pair.before, channel, p.x, p.y)
            == level(@after.graph.nodes, @after.footage, pair.after, channel, p.x, p.y)
      } by {
        if not grown.has(p.x, p.y) {
          (inputs, side) = (Pair { before: was, after: input }, 2 * by + 1)
          blocks_agree(@before, @after, inputs, inner, channel, p.x - by, p.y - by, side, side)
        }
      }

      grown
    }
    (:mask(was, was_matte), :mask(input, matte)) =>
      @recall(was, input).union(@after.clip(@recall(was_matte, matte), input))
    (:layer(was_top, was_bottom), :layer(top, bottom)) =>
      @recall(was_top, top).union(@recall(was_bottom, bottom))
    else => panic("only steps that do the same thing are read as the same")
  }
}

// Returns the patches in which an old script's file and a new script's differ.
fn Revision.redrawn(self, was: Str, file: Str) -> Region {
  claim every channel: Channel, p: Point {
    result.has(p.x, p.y)
      or source_level(@before.footage, was, channel, p.x, p.y)
        == source_level(@after.footage, file, channel, p.x, p.y)
  }

  if was == file { return @patches.get(file) else Region() }
  difference(@before.footage[was], @after.footage[file])
}

fn Revision.recall(self, before: NodeId, after: NodeId) -> Region {
  claim agree_outside(@before, @after, Pair { before, after }, result)

  @known.get(Pair { before, after }) else panic("a pair's inputs are compared before it")
}
