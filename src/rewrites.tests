// Random scripts with random edits, and the most that those may affect, by the table under
// "Editing the script" in README.md. It knows which step each edit was made to, and calls none of
// the program's logic.
import random
import ./image { Image }
import ./model { noise, places }
import ./rect { Rect }

const side = 16
const file_count = 4
pub const last_frame = 3

type Pixels = Set<(Int, Int)>

// A step keeps its number in both scripts. Where a script doesn't have it, it's `absent`.
type Step =
  | source(file: Text)
  | absent(input: Int)
  | shift(input: Int, x: Int, y: Int, speed: Int)
  | blur(input: Int, radius: Int)
  | mask(input: Int, matte: Int)
  | over(input: Int, element: Int)
  | under(input: Int, element: Int)
  | hold(input: Int, first: Int)

pub type Rewrite {
  was: List<Step>,
  now: List<Step>,
  pub footage: Map<Text, Image>,
  rng: random.Rng,
}

pub fn Rewrite.new(seed: u64, edits: Int) -> Rewrite {
  var rewrite = Rewrite { was: [], now: [], footage: Map(), rng: random.new(seed) }
  rewrite.draw_files()
  _ = rewrite.picture(7)

  // Each step was drawn twice. Only a few take their second form.
  edited = List.filled_by(edits, _ => rewrite.rng.below(rewrite.was.size))
  for at, step in rewrite.was {
    if not edited.has(at) { rewrite.now[at] = step }
  }

  rewrite
}

// Each file is a full-frame cel, and each drawing of a sequence adds a speck to the last.
fn Rewrite.draw_files(edit self) {
  for file in 0..file_count {
    var cel = Image.blank(Rect.sized(side, side))
    for frame in 1..=last_frame {
      size = if frame == 1 { 1 + @rng.below(6) } else { 1 }
      cel.paste(noise(Rect.sized(size, size).moved(@rng.below(9), @rng.below(9)), @rng.below(999)))
      @footage["f{file}_{frame}"] = cel
    }
  }
}

fn Rewrite.picture(edit self, length: Int) -> Int {
  @add(@any_source(), @any_source())
  for _ in 0..length {
    input = @was.size - 1
    kind = @rng.below(8)
    @add(@any_step(kind, input, length), @any_step(kind, input, length))
  }

  @was.size - 1
}

fn Rewrite.add(edit self, was: Step, now: Step) {
  @was.push(was)
  @now.push(now)
}

fn Rewrite.any_source(edit self) -> Step {
  :source("f{@rng.below(file_count)}_{["#", "1", "2"][@rng.below(3)]}")
}

fn Rewrite.any_step(edit self, kind: Int, input: Int, length: Int) -> Step {
  if @rng.below(4) == 0 { return :absent(input) }
  match kind {
    0 => :shift(input, 2 * @rng.below(3), 3 * @rng.below(2), 2 * @rng.below(2))
    1 => :blur(input, @rng.below(2))
    2 => :hold(input, 1 + @rng.below(2))
    3 => :mask(input, @any_picture(length))
    4 => :over(input, @any_picture(length))
    else => :under(input, @any_picture(length))
  }
}

// It's mostly a new picture, with fewer steps, and sometimes one that's already in use.
fn Rewrite.any_picture(edit self, length: Int) -> Int {
  if @rng.below(5) == 0 { @rng.below(@was.size) } else { @picture(@rng.below(min(length, 3))) }
}

// The two scripts have no name in common.
pub fn Rewrite.texts(self) -> (Text, Text) { (text_of(@was, "was"), text_of(@now, "now")) }

fn text_of(steps: [Step], prefix: Str) -> Text {
  var text = "size {side}x{side}\nframes 1-{last_frame}\n", names = List<Text>()
  for at, step in steps {
    operation = match step {
      :absent(input) => {
        names.push(names[input])
        continue
      }
      :source(file) => "source {file}"
      :shift(input, x, y, speed) => "shift {names[input]} by {x},{y} moving {speed},0"
      :blur(input, radius) => "blur {names[input]} by {radius}"
      :mask(input, matte) => "mask {names[input]} by {names[matte]}"
      :over(input, element) => "layer {names[input]} over {names[element]}"
      :under(input, element) => "layer {names[element]} over {names[input]}"
      :hold(input, first) => "hold {names[input]} frames {first}-{last_frame}"
    }

    names.push("{prefix}{at}")
    text.add("{prefix}{at} = {operation}\n")
  }

  "{text}{prefix} = hold {names[names.size - 1]} frames 1"
}

pub fn Rewrite.allowed(self, frame: Int) -> Set<(Int, Int)> {
  @reach(@was.size - 1, frame, @now.size - 1, frame)
}

fn Rewrite.reach(self, old_step: Int, old_frame: Int, step: Int, frame: Int) -> Pixels {
  both = @extent(@was, old_step, old_frame).union(@extent(@now, step, frame))
  if old_step != step { return both }
  (was, old_shown) = @was[step].at(old_frame)
  (now, shown) = @now[step].at(frame)
  if (was, now) is (:source(old_file), :source(file)) {
    return box_of_changes(@footage[old_file], @footage[file])
  }

  input = now.input()
  carried = @reach(input, old_shown, input, shown)
  match (was, now) {
    (:mask(_, old_matte), :mask(_, matte)) =>
      carried.union(@reach(old_matte, old_frame, matte, frame).intersection(both))
    (:over(_, old_element), :over(_, element)) | (:under(_, old_element), :under(_, element)) =>
      carried.union(@reach(old_element, old_frame, element, frame))
    (:over(_, element) | :under(_, element), _) => carried.union(@extent(@was, element, old_frame))
    (_, :over(_, element) | :under(_, element)) => carried.union(@extent(@now, element, frame))
    else => if was == now { now.spread(carried) } else { both }
  }
}

// Returns what a step does at a frame, and the frame of its input that it shows.
fn Step.at(self, frame: Int) -> (Step, Int) {
  match self {
    :source(file) => (:source(file.replace("#", "{frame}")), frame)
    :shift(input, x, 0, speed) if x + speed * (frame - 1) == 0 => (:absent(input), frame)
    :shift(input, x, y, speed) => (:shift(input, x + speed * (frame - 1), y, 0), frame)
    :blur(input, 0) => (:absent(input), frame)
    :hold(input, first) => (:absent(input), min(frame, first))
    else => (self, frame)
  }
}

fn Step.input(self) -> Int {
  match self {
    :source(_) => panic("a source has no input")
    :absent(input) | :shift(input, _, _, _) | :blur(input, _) | :hold(input, _) => input
    :mask(input, _) | :over(input, _) | :under(input, _) => input
  }
}

fn Step.spread(self, pixels: Pixels) -> Pixels {
  match self {
    :shift(_, dx, dy, _) => Set.of(pixels.map(((x, y)) => (x + dx, y + dy)))
    :blur(_, radius) =>
      Set.of(pixels.keys().flat_map(((x, y)) => places(Rect.sized(1, 1).moved(x, y).grown(radius))))
    else => pixels
  }
}

fn Rewrite.extent(self, steps: [Step], at: Int, frame: Int) -> Pixels {
  (step, shown) = steps[at].at(frame)
  if step is :source(file) {
    return box_of_changes(Image.blank(Rect.sized(1, 1)), @footage[file])
  }

  own = step.spread(@extent(steps, step.input(), shown))
  if step is :over(_, other) | :under(_, other) {
    own.union(@extent(steps, other, frame))
  } else {
    own
  }
}

fn box_of_changes(before: Image, after: Image) -> Pixels {
  all = places(Rect.sized(side, side))
  changed = all.filter(((x, y)) => before.at(x, y) != after.at(x, y))
  (xs, ys) = (changed.map(place => place.0), changed.map(place => place.1))
  Set.of(all.filter(((x, y)) => is_amid(x, xs) and is_amid(y, ys)))
}

fn is_amid(number: Int, others: [Int]) -> Bool {
  others.any(other => other <= number) and others.any(other => other >= number)
}
