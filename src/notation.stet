// How numbers, frames and rectangles are written, in scripts, options and reports alike.
import ./rect { Rect }

// Six digits keep every position far from overflow, however a script combines them.
pub type Number = Int where 0 <= it <= 999_999
pub type Frame = Number

pub data Frames { first: Frame, last: Frame } where first <= last
pub data Offset { x: Int, y: Int }

pub fn Frames.has(self, frame: Int) -> Bool { @first <= frame <= @last }
pub fn Frames.contains(self, inner: Frames) -> Bool { @has(inner.first) and @has(inner.last) }
pub spec fn Frames.count(self) -> Int { @last - @first + 1 }

pub fn Frames.list(self) -> List<Frame> {
  claim result.size == @count() and every at in 0..result.size { result[at] == @first + at }

  List.filled_by(@last - @first + 1, i => Frame(@first + i))
}

pub fn read_number(text: Str) -> Number? { Number.of(try text.parse_digits(10)) }

fn read_signed(text: Str) -> Int? {
  if text.strip_prefix("-") is some(digits) { return -(try read_number(digits)) }
  read_number(text.trim_prefix("+"))
}

// Reads "7" or "7-12".
pub fn read_frames(text: Str) -> Frames? {
  (start, end) = text.cut('-')
  first = try read_number(start)
  last = try read_number(end else start)
  if first <= last { Frames { first, last } } else { none }
}

// Reads "3,-4".
pub fn read_offset(text: Str) -> Offset? {
  (x, y) = text.cut(',')
  Offset { x: try read_signed(x), y: try read_signed(try y) }
}

// Reads "64x36".
pub fn read_size(text: Str) -> Rect? {
  (across, down) = text.cut('x')
  width = try read_number(across)
  height = try read_number(try down)
  if width > 0 and height > 0 { Rect.sized(width, height) } else { none }
}

const signs = ascii_set("+-")

// Reads "8x4+10-2", which is 8 wide and 4 high, with its top left pixel at (10, -2).
pub fn read_rect(text: Str) -> Rect? {
  x_at = try text.find_in(signs)
  y_at = x_at + 1 + (try text[x_at + 1..].find_in(signs))
  size = try read_size(text[..x_at])
  size.moved(try read_signed(text[x_at..y_at]), try read_signed(text[y_at..]))
}

pub fn frames_text(frames: Frames) -> Text {
  if frames.first == frames.last { "{frames.first}" } else { "{frames.first}-{frames.last}" }
}

// Writes rising frames as in "1 5-7 12".
pub fn runs_text(frames: [Frame]) -> Text {
  var runs = List<Frames>()
  for frame in frames {
    if edit runs.last() is some(run) and run.last + 1 == frame {
      run.last = frame
    } else {
      runs.push(Frames { first: frame, last: frame })
    }
  }

  runs.map(run => frames_text(run)).join(" ")
}

pub fn rect_text(rect: Rect) -> Text {
  "{rect.width()}x{rect.height()}{with_sign(rect.left)}{with_sign(rect.top)}"
}

fn with_sign(number: Int) -> Text {
  if number < 0 { "{number}" } else { "+{number}" }
}

test "frames read back as they're written" (frames: Frames) {
  expect read_frames(frames_text(frames)) == frames
}

test "a rectangle reads back as it's written" (width: u8, height: u8, left: i16, top: i16) {
  rect = Rect.sized(Int(width) + 1, Int(height) + 1).moved(left, top)
  expect read_rect(rect_text(rect)) == rect
}

test "what's malformed is refused" {
  expect read_frames(each("", "3-", "-3", "5-4", "1-2-3", "1000000")) is none
  expect read_offset(each("3", "3,", "1,2,3", "--1,2", "+-1,2")) is none
  expect read_rect(each("4x4", "4x4+1", "0x4+1+1", "4+1+1", "4x4+1+1+1", "4x4++1")) is none
}
