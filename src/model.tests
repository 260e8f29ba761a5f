// Small random shots, and a slow renderer for them that's written from README.md's words. It works
// a pixel at a time from the steps as they were generated, and calls none of the program's logic.
import random
import ./image { Image }
import ./pixel { Pixel }
import ./rect { Rect }

pub const width = 6
pub const height = 4
pub const first_frame = 2
pub const last_frame = 6

pub type Frame = Int where 2 <= it <= 6
type Small = Int where -2 <= it <= 2
type Radius = Int where 0 <= it <= 2
type Length = Int where 1 <= it <= 3

// A step's first input is the step above it, so that most steps count toward the output.
pub type Move =
  | shift(Small, Small, Small, Small)
  | blur(Radius)
  | mask(other: u8)
  | over(other: u8)
  | under(other: u8)
  | freeze(Frame, Frame)
  | stutter(Frame, Frame, Length)

pub type Step = Int where 0 <= it <= 6

// Steps 0 and 1 are a still and a sequence, and the moves follow them.
pub data Shot { moves: [Move; 5], seed: u8 }

pub fn Shot.text(self) -> Text {
  var text = "size {width}x{height}\nframes {first_frame}-{last_frame}\n"
  text.add("s0 = source still\ns1 = source walk#\n")
  for above, move in @moves {
    step = above + 2
    input = "s{step - 1}"
    operation = match move {
      :shift(x, y, dx, dy) => "shift {input} by {x},{y} moving {dx},{dy}"
      :blur(radius) => "blur {input} by {radius}"
      :mask(other) => "mask {input} by s{Int(other) % step}"
      :over(other) => "layer {input} over s{Int(other) % step}"
      :under(other) => "layer s{Int(other) % step} over {input}"
      :freeze(a, b) => "hold {input} frames {min(a, b)}-{max(a, b)}"
      :stutter(a, b, length) => "hold {input} frames {min(a, b)}-{max(a, b)} every {length}"
    }

    text.add("s{step} = {operation}\n")
  }

  text
}

// The script as a user would cut it off by hand.
pub fn Shot.text_up_to(self, step: Step) -> Text { @text().cut_text("s{step + 1} = ").0 }

pub fn noise(rect: Rect, seed: Int) -> Image {
  var rng = random.new(u64(seed)), rows = List<List<Pixel>>()
  for _ in 0..rect.height() {
    var row = List<Pixel>()
    for _ in 0..rect.width() {
      alpha = if rng.below(2) == 0 { 255 } else { u8(rng.below(256)) }
      row.push(
        Pixel.from_straight(u8(rng.below(256)), u8(rng.below(256)), u8(rng.below(256)), alpha)
      )
    }

    rows.push(row)
  }

  Image.from_rows(rect, rows)
}

pub fn Shot.footage(self) -> Map<Text, Image> {
  var footage = Map<Text, Image>()
  footage["still"] = noise(Rect.sized(7, 5), @seed)
  for frame in first_frame..=last_frame {
    footage["walk{frame}"] = noise(Rect.sized(5, 4), Int(@seed) * 10 + frame)
  }

  footage
}

// `known` has each pixel that was asked for, by its step, frame, x and y.
pub type Model { shot: Shot, footage: Map<Text, Image>, known: Map<(Int, Int, Int, Int), [Int; 4]> }

pub fn Model.new(shot: Shot, take footage: Map<Text, Image>) -> Model {
  Model { shot, footage, known: Map() }
}

pub fn levels(pixel: Pixel) -> [Int; 4] { [pixel.red, pixel.green, pixel.blue, pixel.alpha] }

pub fn Model.output(edit self, frame: Int, x: Int, y: Int) -> [Int; 4] {
  @value(@shot.moves.size + 1, frame, x, y)
}

// Returns every pixel of every frame of the output, in order.
pub fn Shot.output_spots(self) -> List<Spot> {
  var spots = List<Spot>()
  for frame in first_frame..=last_frame {
    for (x, y) in places(Rect.sized(width, height)) {
      spots.push(("s{@moves.size + 1}", frame, x, y))
    }
  }

  spots.sorted()
}

// Returns the output pixels that differ between two versions of the sources.
pub fn Shot.altered(self, before: Map<Text, Image>, after: Map<Text, Image>) -> List<Spot> {
  var earlier = Model(self, before), later = Model(self, after)
  @output_spots()
    .filter(((_, frame, x, y)) => earlier.output(frame, x, y) != later.output(frame, x, y))
}

// Returns the least work that gives these output pixels.
pub fn Shot.work_for(self, outputs: [Spot]) -> List<Spot> {
  var slow = Model(self, @footage())
  for (_, frame, x, y) in outputs { _ = slow.output(frame, x, y) }
  slow.work()
}

// Returns the source files that these output pixels are made from.
pub fn Shot.files_for(self, outputs: [Spot]) -> Set<Text> {
  var files = Set<Text>()
  for (step, frame, _, _) in @work_for(outputs) {
    if step == "s0" { files.add("still") }
    if step == "s1" { files.add("walk{frame}") }
  }

  files
}

fn Model.value(edit self, step: Int, frame: Int, x: Int, y: Int) -> [Int; 4] {
  if @known.get((step, frame, x, y)) is some(value) { return value }
  value = @work_out(step, frame, x, y)
  @known[(step, frame, x, y)] = value
  value
}

fn Model.work_out(edit self, step: Int, frame: Int, x: Int, y: Int) -> [Int; 4] {
  if step == 0 { return levels(@footage["still"].at(x, y)) }
  if step == 1 { return levels(@footage["walk{frame}"].at(x, y)) }
  input = step - 1
  age = frame - first_frame
  match @shot.moves[step - 2] {
    :shift(x0, y0, dx, dy) => @value(input, frame, x - x0 - dx * age, y - y0 - dy * age)
    :blur(radius) => {
      var square = List<[Int; 4]>()
      for j in -radius..=radius {
        for i in -radius..=radius { square.push(@value(input, frame, x + i, y + j)) }
      }

      each_channel(c => nearest(square.sum(value => value[c]), square.size))
    }
    :mask(other) => {
      value = @value(input, frame, x, y)
      matte = @value(Int(other) % step, frame, x, y)
      each_channel(c => nearest(value[c] * (matte[..3].sum() / 3), 255))
    }
    :over(other) => layered(@value(input, frame, x, y), @value(Int(other) % step, frame, x, y))
    :under(other) => layered(@value(Int(other) % step, frame, x, y), @value(input, frame, x, y))
    :freeze(_, _) | :stutter(_, _, _) => @value(input, @shot.moves[step - 2].shown_at(frame), x, y)
  }
}

// Returns the frame of its input that a move shows.
fn Move.shown_at(self, frame: Int) -> Int {
  match self {
    :freeze(a, b) if min(a, b) <= frame <= max(a, b) => min(a, b)
    :stutter(a, b, length) if min(a, b) <= frame <= max(a, b) => {
      var shown = frame
      while (shown - min(a, b)) % length != 0 { shown -= 1 }
      shown
    }
    else => frame
  }
}

// Spells out how a step's picture is made at a frame. Frames that spell it alike share that
// picture.
fn Shot.picture(self, step: Int, frame: Int) -> Text {
  if step == 0 { return "still" }
  if step == 1 { return "walk{frame}" }
  move = @moves[step - 2]
  input = @picture(step - 1, move.shown_at(frame))
  match move {
    :shift(_, _, dx, dy) => "s{step}({input}, {dx * frame}, {dy * frame})"
    :blur(_) => "s{step}({input})"
    :mask(other) | :over(other) | :under(other) =>
      "s{step}({input}, {@picture(Int(other) % step, frame)})"
    :freeze(_, _) | :stutter(_, _, _) => input
  }
}

// A step's name, a frame, x and y.
pub type Spot = (Text, Int, Int, Int)

// Returns the least work that gives the pixels asked for so far, in order. A shared picture's
// pixels come once, under the first frame that has it, and a hold has none.
pub fn Model.work(self) -> List<Spot> {
  var first_frames = Map<(Int, Int), Int>(), work = Set<Spot>()
  for (step, frame, x, y), _ in @known {
    if step >= 2 and @shot.moves[step - 2] is :freeze(_, _) | :stutter(_, _, _) { continue }
    first = first_frames.get_or_insert_by((step, frame), () => @shot.first_alike(step, frame))
    work.add(("s{step}", first, x, y))
  }

  work.keys().sorted()
}

fn Shot.first_alike(self, step: Int, frame: Int) -> Int {
  var first = first_frame
  while @picture(step, first) != @picture(step, frame) { first += 1 }
  first
}

fn layered(top: [Int; 4], bottom: [Int; 4]) -> [Int; 4] {
  each_channel(c => top[c] + nearest(bottom[c] * (255 - top[3]), 255))
}

fn each_channel(f: fn(Int) -> Int) -> [Int; 4] { [f(0), f(1), f(2), f(3)] }
pub fn nearest(top: Int, bottom: Int) -> Int { (2 * top + bottom) / (2 * bottom) }

pub fn places(rect: Rect) -> List<(Int, Int)> {
  var all = List<(Int, Int)>()
  for y in rect.top..rect.bottom {
    for x in rect.left..rect.right { all.push((x, y)) }
  }

  all
}
