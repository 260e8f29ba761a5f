// Guesses which elements of a stack are the same ones after an edit.
import ./extent { Extents }
import ./graph { Recipe }
import ./rect { Rect }
import ./script { Script }
import ./stack { Element, Match, Stack, line_up }

// What a picture is recognized by. Two have the same `makeup` if they're made by the same steps
// from the same sources, even with other drawings of a sequence. `box` lies around the extent.
pub data Look { action: Recipe, makeup: Size, box: Rect? }

// Each node's look, in the old script and in the new.
pub data Looks { before: List<Look>, after: List<Look> }

// `makeups` numbers those that have been seen, in either script.
pub fn looks_of(script: Script, extents: Extents, edit makeups: Map<Recipe, Size>) -> List<Look> {
  var looks = List<Look>()
  for node in extents.graph.nodes {
    pattern = if script.steps[node.step].op is :source(file) { file[..] } else { "" }
    recipe = node.recipe.applied_to(pattern, input => looks[input].makeup)
    makeup = makeups.get_or_insert(recipe, makeups.size)
    box = box_around(node.recipe, extents, looks)
    looks.push(Look { action: node.recipe.action(), makeup, box })
  }

  looks
}

// This follows the same rules as `Extents.work_out`, but keeps one box where that keeps the exact
// region. Every node needs a look, and a tall stack's extents are too slow to work out for them
// all. A box only guides a guess, so no proof depends on it.
fn box_around(recipe: Recipe, extents: Extents, earlier: [Look]) -> Rect? {
  match recipe {
    :load(file) => extents.of_file(file)
    :shift(input, by) => (try earlier[input].box).moved(by.x, by.y)
    :blur(input, radius) => (try earlier[input].box).grown(radius)
    :mask(input, _) => earlier[input].box
    :layer(top, bottom) => {
      above = earlier[top].box else return earlier[bottom].box
      above.hull(earlier[bottom].box else above)
    }
  }
}

// Returns a few guesses, since an edit can often be explained in more than one way.
pub fn Looks.guesses(self, before: Stack, after: Stack) -> List<List<Match>> {
  var was = before.elements(), now = after.elements(), guesses = List<List<Match>>()

  // Each element stayed in its place, whatever was done to it.
  if was.size == now.size { guesses.push(in_order(was, now)) }

  // The elements that weren't edited stayed, and others came and went around them.
  alike = @take_alike(edit was, edit now)
  similar = @closest_matches(was, now)
  for others in [
    similar,
    @first_matches(was, now),
    @first_matches(was.reversed(), now.reversed()),
  ] {
    guesses.push_unique(lined_up(before, after, @stillest_first(alike) + others))
  }

  // Those that weren't edited were reordered, around ones that were.
  candidates = @stillest_first(alike + similar)
  stayed = lined_up(before, after, candidates)
  moved = Set.of(candidates).difference(Set.of(stayed)).keys()
  guesses.push_unique(stayed)

  // Those that seem to have moved stayed, and the others passed them.
  guesses.push_unique(lined_up(before, after, moved + stayed))
  guesses
}

// The longer list's last elements are left over.
fn in_order(was: [Element], now: [Element]) -> List<Match> {
  List.filled_by(min(was.size, now.size), at => Match { before: was[at], after: now[at] })
}

// Takes out the elements whose makeup both stacks have equally often.
fn Looks.take_alike(self, edit was: List<Element>, edit now: List<Element>) -> List<Match> {
  by_makeup = now.group_by(element => @after[element.node].makeup)
  var matches = List<Match>(), taken = Set<Size>()
  for makeup, earlier in was.group_by(element => @before[element.node].makeup) {
    if by_makeup.get(makeup) is some(later) and later.size == earlier.size {
      matches.append(in_order(earlier, later))
      taken.add(makeup)
    }
  }

  was.retain(element => not taken.has(@before[element.node].makeup))
  now.retain(element => not taken.has(@after[element.node].makeup))
  matches
}

// Matches each old element with the first new one that does the same thing and is still free.
fn Looks.first_matches(self, was: [Element], now: [Element]) -> List<Match> {
  by_action = now.group_by(element => @after[element.node].action)
  var matches = List<Match>()
  for action, earlier in was.group_by(element => @before[element.node].action) {
    if by_action.get(action) is some(later) { matches.append(in_order(earlier, later)) }
  }

  matches
}

// Keeps taking out two elements that are each the other's closest.
fn Looks.closest_matches(self, take was: List<Element>, take now: List<Element>) -> List<Match> {
  var matches = List<Match>(), at = 0
  while not was.is_empty() {
    partner = now.find_max_by(other => @closeness(was[at], other)) else break
    closest = was.find_max_by(other => @closeness(other, now[partner])) else break
    if closest != at {
      at = closest
      continue
    }

    found = Match { before: was.remove(at), after: now.remove(partner) }
    if @have_same_action(found.before, found.after) { matches.push(found) }
    at = 0
  }

  matches
}

fn Looks.have_same_action(self, before: Element, after: Element) -> Bool {
  @before[before.node].action == @after[after.node].action
}

// It's highest for elements that do the same thing, and then for boxes that overlap and fit well.
fn Looks.closeness(self, before: Element, after: Element) -> (Bool, i128, i128) {
  if not @have_same_action(before, after) { return (false, 0, 0) }
  (some(was), some(now)) =
    (@before[before.node].box, @after[after.node].box) else return (true, 0, 0)
  (true, was.intersection(now)?.area() else 0, -was.hull(now).area())
}

// Puts first the elements that passed the fewest others, and of those the largest, so that it's the
// ones which changed places that fail to line up.
fn Looks.stillest_first(self, matches: [Match]) -> List<Match> {
  var drift = Map<Match, Int>()
  for rank, found in matches.sorted_by(found => found.before.part) { drift[found] = rank }
  for rank, found in matches.sorted_by(found => found.after.part) { drift[found] -= rank }
  matches.sorted_by(found => (drift[found].abs(), -(@after[found.after.node].box?.area() else 0)))
}

// Returns each candidate that lines up with those that were kept ahead of it, from the top down.
// Nearly all do, so it tries them together, and only halves a batch that fails.
fn lined_up(before: Stack, after: Stack, candidates: [Match]) -> List<Match> {
  var kept = List<Match>(), batches: List<List<Match>> = [candidates]
  while batches.pop() is some(untried) {
    batch = untried.filter(found => is_in_order(found, kept))
    if batch.is_empty() { continue }
    together = (copy kept + batch).sorted_by(found => found.before.part)
    if line_up(before, after, together) is not none {
      kept = together
    } else if batch.size > 1 {
      batches.push(batch[batch.size / 2..])
      batches.push(batch[..batch.size / 2])
    }
  }

  kept
}

// Whether as many of the kept elements are above this one in both stacks.
fn is_in_order(found: Match, kept: [Match]) -> Bool {
  kept.partition_point(other => other.before.part < found.before.part)
    == kept.partition_point(other => other.after.part < found.after.part)
}
