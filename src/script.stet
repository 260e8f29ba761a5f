// A shot as its script describes it.
import ./notation { Frame, Frames, Number, Offset }
import ./rect { Rect }

// A step only reads earlier steps, and the last one is the output.
pub data Script { canvas: Rect, frames: Frames, steps: List<Step> }
  where steps.size > 0 and every at in 0..steps.size { steps[at].op.fits(at, frames) }

pub data Step { name: Text, op: Op }

// A position in `Script.steps`.
pub type StepId = Size

pub type Op =
  | source(file: Text)  // A run of # in the name stands for the frame's number.
  | shift(input: StepId, start: Offset, per_frame: Offset)
  | blur(input: StepId, radius: Number)
  | mask(input: StepId, matte: StepId)
  | layer(top: StepId, bottom: StepId)
  | hold(input: StepId, Hold)

// Within `frames`, each picture stays up for `length` frames.
pub data Hold { frames: Frames, length: Int } where length >= 1

// Whether this is `whole` with its end cut off after the named step. With no name, or that of the
// last step, it's all of `whole`.
pub spec fn Script.is_cut_from(self, whole: Script, name: Str?) -> Bool {
  wanted = name else return self == whole
  @canvas == whole.canvas
    and @frames == whole.frames
    and @steps.is_prefix_of(whole.steps)
    and @steps[@steps.size - 1].name == wanted
    and if whole.steps[whole.steps.size - 1].name == wanted { self == whole }
}

// Whether a step can stand at this position, in a shot with these frames.
pub fn Op.fits(self, position: Int, shot: Frames) -> Bool {
  match self {
    :source(_) => true
    :shift(input, _, _) | :blur(input, _) => input < position
    :mask(first, second) | :layer(first, second) => first < position and second < position
    :hold(input, hold) => input < position and shot.contains(hold.frames)
  }
}

// Returns the frame of its input that a hold shows.
pub fn Hold.shown_at(self, frame: Frame) -> Frame {
  claim if @frames.has(frame) {
    @frames.first <= result <= frame < result + @length and (result - @frames.first) % @length == 0
  } else {
    result == frame
  }

  if not @frames.has(frame) { return frame }
  @frames.first + (frame - @frames.first) / @length * @length
}

const number_signs = ascii_set("#")

// Returns the file that a source shows at a frame. A name with no # is a still.
pub fn file_at(pattern: Str, frame: Frame) -> Text {
  start = pattern.find('#') else return pattern
  end = pattern.skip(start, number_signs)
  "{pattern[..start]}{frame.zero_pad(end - start)}{pattern[end..]}"
}

// `file_at` for spec functions, which can't suppose that building a name never runs out of memory.
// A proof reads this as none if it does.
pub fn known_file_at(pattern: Str, frame: Frame) -> Text? { file_at(pattern, frame) }

expect file_at("sky.ppm", 7) == "sky.ppm"
expect file_at("walk/###.pam", 7) == "walk/007.pam"
expect file_at("#.pam", 1001) == "1001.pam"

test "a hold on threes repeats each picture, and only within its frames" {
  hold = Hold { frames: Frames { first: 2, last: 8 }, length: 3 }
  expect List.filled_by(10, frame => hold.shown_at(frame)) == [0, 1, 2, 2, 2, 5, 5, 5, 8, 9]
}
