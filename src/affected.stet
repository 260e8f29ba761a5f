// The forward pass: from changed patches of sources to the pixels that they can alter.
part lemmas/affected

import ./graph { Graph, Node, Recipe }
import ./meaning { Footage, block_sum, level, source_level, strip_sum }
import ./pixel { Channel }
import ./rect { Point }
import ./region { Region }

// The changed patches of each source file, by its name.
pub type Patches = Map<Text, Region>

pub spec fn is_patched(patches: Patches, file: Str, x: Int, y: Int) -> Bool {
  patches.get(file) is some(region) and region.has(x, y)
}

pub spec fn differ_only_in(before: Footage, after: Footage, patches: Patches) -> Bool {
  every file: Text, channel: Channel, x: Int, y: Int {
    is_patched(patches, file, x, y)
      or source_level(before, file, channel, x, y) == source_level(after, file, channel, x, y)
  }
}

// Returns the affected region of each node.
pub fn affected(graph: Graph, patches: Patches) -> List<Region> {
  claim is_spread(graph.nodes, patches, result) and result.size == graph.nodes.size

  // Every pixel that the change alters is listed, whatever is painted in the patches.
  claim every before: Footage, after: Footage, id: Size, channel: Channel, x: Int, y: Int {
    if differ_only_in(before, after, patches) and id < result.size and not result[id].has(x, y) {
      level(graph.nodes, before, id, channel, x, y) == level(graph.nodes, after, id, channel, x, y)
    }
  } by {
    if differ_only_in(before, after, patches) and id < result.size and not result[id].has(x, y) {
      level_is_kept(graph.nodes, patches, result, before, after, id, channel, x, y)
    }
  }

  var regions = List<Region>()
  for id, node in graph.nodes {
    invariant regions.size == id and is_spread(graph.nodes, patches, regions)

    regions.push(passed_forward(node.recipe, patches, regions))
  }

  regions
}

fn passed_forward(recipe: Recipe, patches: Patches, earlier: [Region]) -> Region {
  proved require recipe.reads_below(earlier.size)
  claim every x: Int, y: Int {
    result.has(x, y) == reads_a_change(recipe, patches, earlier, x, y)
  }

  match recipe {
    :load(file) => patches.get(file) else Region()
    :shift(input, by) => earlier[input].moved(by.x, by.y)
    :blur(input, radius) => Region.around(earlier[input].rects, radius)
    :mask(first, second) | :layer(first, second) => earlier[first].union(earlier[second])
  }
}

// A pixel is listed if, and only if, it's made from a patch or from a listed pixel.
pub spec fn is_spread(nodes: [Node], patches: Patches, regions: [Region]) -> Bool {
  regions.size <= nodes.size and every id in 0..regions.size {
    every p: Point {
      regions[id].has(p.x, p.y)
        == reads_a_change(nodes[id].recipe, patches, regions[..id], p.x, p.y)
    }
  }
}

pub spec fn reads_a_change(
  recipe: Recipe,
  patches: Patches,
  earlier: [Region],
  x: Int,
  y: Int,
) -> Bool {
  recipe.reads_below(earlier.size) and match recipe {
    :load(file) => is_patched(patches, file, x, y)
    :shift(input, by) => earlier[input].has(x - by.x, y - by.y)
    :blur(input, radius) => earlier[input].is_near(x, y, radius)
    :mask(first, second) | :layer(first, second) =>
      earlier[first].has(x, y) or earlier[second].has(x, y)
  }
}
