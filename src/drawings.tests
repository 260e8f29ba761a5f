// Source files as an artist has them, and random edits to those. It writes the files itself, and
// works out their pixels for the model, without the program's reader or writer.
import random
import ./image { Image }
import ./model { Frame, Spot, first_frame, last_frame, places }
import ./pixel { Pixel }
import ./rect { Rect }

pub type Place = Int where 0 <= it <= 4
pub type Side = Int where 1 <= it <= 3
type Extent = Int where 1 <= it <= 8

// A patch of one frame of the walk, or else of the still.
pub data Stroke { walk: Frame?, left: Place, top: Place, width: Side, height: Side }

pub fn Stroke.file(self) -> Text { file_name(@walk) }
pub fn Stroke.patch(self) -> Rect { Rect.sized(@width, @height).moved(@left, @top) }

fn file_name(walk: Frame?) -> Text {
  if walk is some(frame) { "walk{frame}" } else { "still" }
}

pub type Edit =
  | paint(Stroke)
  | set_alpha(Stroke, u8)
  | resize(walk: Frame?, width: Extent, height: Extent)

// `samples` has red, green, blue and alpha for more pixels than `rect`, so that it can grow.
data Drawing { rect: Rect, samples: Map<(Int, Int), [u8; 4]> }

// Without alpha, the files are PPM, and otherwise they're PAM.
pub type Drawings { files: Map<Text, Drawing>, has_alpha: Bool, rng: random.Rng }

pub fn Drawings.new(seed: u8, has_alpha: Bool) -> Drawings {
  var rng = random.new(seed), files = Map<Text, Drawing>()
  files["still"] = sketch(edit rng, Rect.sized(7, 5))
  for frame in first_frame..=last_frame {
    files["walk{frame}"] = sketch(edit rng, Rect.sized(5, 4))
  }

  Drawings { files, has_alpha, rng }
}

fn sketch(edit rng: random.Rng, rect: Rect) -> Drawing {
  Drawing { rect, samples: Map.of(places(Rect.sized(8, 8)), place => (place, dab(edit rng))) }
}

// Many pixels are black, since only for those does a new alpha leave the premultiplied color alone.
fn dab(edit rng: random.Rng) -> [u8; 4] {
  alpha = [0, 255, 255, u8(rng.below(256)), u8(rng.below(256))][rng.below(5)]
  if rng.below(3) == 0 { return [0, 0, 0, alpha] }
  [u8(rng.below(256)), u8(rng.below(256)), u8(rng.below(256)), alpha]
}

pub fn Drawings.apply(edit self, change: Edit) {
  match change {
    :paint(stroke) => for place in places(stroke.patch()) {
      @files[stroke.file()].samples[place] = dab(edit @rng)
    }
    :set_alpha(stroke, alpha) => for place in places(stroke.patch()) {
      @files[stroke.file()].samples[place][3] = alpha
    }
    :resize(walk, width, height) => @files[file_name(walk)].rect = Rect.sized(width, height)
  }
}

pub fn Drawings.contents(self) -> Map<Text, List<u8>> {
  var contents = Map<Text, List<u8>>()
  for name, drawing in @files {
    (width, height) = (drawing.rect.width(), drawing.rect.height())
    header = if @has_alpha {
      "P7\nWIDTH {width}\nHEIGHT {height}\nDEPTH 4\nMAXVAL 255\nTUPLTYPE RGB_ALPHA\nENDHDR\n"
    } else {
      "P6\n{width} {height}\n255\n"
    }

    contents[name] = header.into_bytes()
    for place in places(drawing.rect) {
      contents[name].extend(drawing.samples[place][..if @has_alpha { 4 } else { 3 }])
    }
  }

  contents
}

pub fn Drawings.footage(self) -> Map<Text, Image> {
  Map.of_pairs(
    @files.map(
      (name, drawing) => (
        copy name,
        Image.drawn(drawing.rect, (x, y) => @premultiplied(drawing.samples[(x, y)])),
      )
    )
  )
}

fn Drawings.premultiplied(self, sample: [u8; 4]) -> Pixel {
  alpha = if @has_alpha { sample[3] } else { 255 }
  colors = sample.map(color => u8(model.nearest(Int(color) * Int(alpha), 255)))
  Pixel { red: colors[0], green: colors[1], blue: colors[2], alpha }
}

// Returns the pixels that differ between two versions of a file, each with frame 0.
pub fn changed_spots(file: Str, before: Image, after: Image) -> List<Spot> {
  places(Rect.sized(8, 8))
    .filter(((x, y)) => before.at(x, y) != after.at(x, y))
    .map(((x, y)) => (Text(file), 0, x, y))
}
