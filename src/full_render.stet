// What a full render is, in the script's own terms: each pixel of each step at each frame, with no
// nodes, regions or reuse. It's never run. The claims about what a user gets are stated against it.
import ./blur { box_mean }
import ./image { Image }
import ./meaning { Footage, source_level }
import ./notation { Frame }
import ./pixel { Channel, scaled }
import ./region { Region }
import ./script { Script, StepId, known_file_at }

pub spec fn step_level(
  script: Script,
  footage: Footage,
  step: Int,
  frame: Frame,
  channel: Channel,
  x: Int,
  y: Int,
) -> Int {
  decreases (step, 0, 0)

  if not 0 <= step < script.steps.size { return 0 }
  match script.steps[step].op {
    :source(pattern) => {
      file = known_file_at(pattern, frame) else return 0
      source_level(footage, file, channel, x, y)
    }
    :shift(input, start, per_frame) => {
      age = frame - script.frames.first
      dx = start.x + per_frame.x * age
      dy = start.y + per_frame.y * age
      step_level(script, footage, input, frame, channel, x - dx, y - dy)
    }
    :blur(input, radius) => {
      side = 2 * radius + 1
      sum = step_block_sum(
        script,
        footage,
        input,
        frame,
        channel,
        x - radius,
        y - radius,
        side,
        side,
      )
      box_mean(sum, radius)
    }
    :mask(input, matte) => {
      red = step_level(script, footage, matte, frame, :red, x, y)
      green = step_level(script, footage, matte, frame, :green, x, y)
      blue = step_level(script, footage, matte, frame, :blue, x, y)
      scaled(step_level(script, footage, input, frame, channel, x, y), (red + green + blue) / 3)
    }
    :layer(top, bottom) => {
      share = 255 - step_level(script, footage, top, frame, :alpha, x, y)
      step_level(script, footage, top, frame, channel, x, y)
        + scaled(step_level(script, footage, bottom, frame, channel, x, y), share)
    }
    :hold(input, hold) => step_level(script, footage, input, hold.shown_at(frame), channel, x, y)
  }
}

// Adds up the levels in a block of pixels, a column at a time.
pub spec fn step_block_sum(
  script: Script,
  footage: Footage,
  step: StepId,
  frame: Frame,
  channel: Channel,
  left: Int,
  top: Int,
  width: Int,
  height: Int,
) -> Int {
  decreases (step, 2, width)

  if width <= 0 { return 0 }
  step_block_sum(script, footage, step, frame, channel, left, top, width - 1, height)
    + step_strip_sum(script, footage, step, frame, channel, left + width - 1, top, height)
}

pub spec fn step_strip_sum(
  script: Script,
  footage: Footage,
  step: StepId,
  frame: Frame,
  channel: Channel,
  x: Int,
  top: Int,
  height: Int,
) -> Int {
  decreases (step, 1, height)

  if height <= 0 { return 0 }
  step_strip_sum(script, footage, step, frame, channel, x, top, height - 1)
    + step_level(script, footage, step, frame, channel, x, top + height - 1)
}

// The last step is the output.
pub spec fn frame_level(
  script: Script,
  footage: Footage,
  frame: Frame,
  channel: Channel,
  x: Int,
  y: Int,
) -> Int {
  step_level(script, footage, script.steps.size - 1, frame, channel, x, y)
}

// Whether the image has the colors of the same region of a full render. Frames are saved over
// black, so their alpha is no part of what a user gets.
pub spec fn shows(image: Image, script: Script, footage: Footage, frame: Frame) -> Bool {
  every channel: Channel, x: Int, y: Int {
    if channel != :alpha and image.rect.has(x, y) {
      image.level(channel, x, y) == frame_level(script, footage, frame, channel, x, y)
    }
  }
}

pub spec fn is_full_render(image: Image, script: Script, footage: Footage, frame: Frame) -> Bool {
  image.rect == script.canvas and shows(image, script, footage, frame)
}

// Whether going from one script and its sources to another leaves a frame as it was outside the
// region. The frame is `age` frames into the new shot.
pub spec fn alters_only(
  earlier: Script,
  before: Footage,
  script: Script,
  after: Footage,
  age: Int,
  region: Region,
) -> Bool {
  frame = Frame.of(script.frames.first + age) else return false
  every channel: Channel, x: Int, y: Int {
    if script.canvas.has(x, y) and not region.has(x, y) {
      frame_level(earlier, before, frame, channel, x, y)
        == frame_level(script, after, frame, channel, x, y)
    }
  }
}

// Whether the script makes a step's picture the same at two frames, whatever the sources are.
// That's so of a still and of a held frame, and of all that's made from those without moving.
pub spec fn is_same_picture(script: Script, step: Int, one: Frame, other: Frame) -> Bool {
  decreases step

  if not 0 <= step < script.steps.size { return false }
  match script.steps[step].op {
    :source(pattern) => one == other or not pattern.has('#')
    :shift(input, _, per_frame) => (one == other or (per_frame.x == 0 and per_frame.y == 0))
      and is_same_picture(script, input, one, other)
    :blur(input, _) => is_same_picture(script, input, one, other)
    :mask(first, second) | :layer(first, second) =>
      is_same_picture(script, first, one, other) and is_same_picture(script, second, one, other)
    :hold(input, hold) => is_same_picture(script, input, hold.shown_at(one), hold.shown_at(other))
  }
}
