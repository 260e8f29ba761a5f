// Reads PGM, PPM and PAM files, and writes PPM.
import ./image { Image }
import ./pixel { Pixel }
import ./rect { Rect }

pub table BadImage | message: Str {
  unknown_format   | "it isn't a PGM, PPM or PAM image"
  bad_header       | "its header is damaged"
  wrong_depth      | "its DEPTH isn't the number of channels that its TUPLTYPE has"
  bad_sample       | "a sample isn't a number from 0 to the header's maximum"
  too_short        | "it has fewer pixels than its header says"
  too_long         | "it has more pixels than its header says"
  unclear_start    | "its header ends in CR LF, so it's unclear where its pixels start"
}

// A pixel has `depth` samples: gray or red, green and blue, and then perhaps alpha.
data Header { width: Int, height: Int, depth: Int, max_sample: Int, is_plain: Bool }
  where width >= 1 and height >= 1 and 1 <= depth <= 4 and 1 <= max_sample <= 65_535

type Reader { bytes: [u8], at: Size }

pub fn decode(bytes: [u8]) -> Image {
  var reader = Reader { bytes, at: 0 }
  header = reader.header()
  is_at_lf_after_cr = bytes[reader.at - 1..].starts_with("\r\n")

  // Each sample takes at least a byte, so a false header can't make this allocate much.
  if i128(header.width) * header.height > bytes.size { fail BadImage.too_short }
  var rows = List<List<Pixel>>()
  for _ in 0..header.height {
    rows.push(List.filled_by(header.width, _ => reader.pixel(header)))
  }

  // That LF was read as a sample. If there are bytes to spare, it may have been meant as a blank.
  if is_at_lf_after_cr and not header.is_plain and reader.at < bytes.size {
    fail BadImage.unclear_start
  }

  if not reader.word().is_empty() { fail BadImage.too_long }
  Image.from_rows(Rect.sized(header.width, header.height), rows)
}

fn Reader.header(edit self) -> Header {
  var width = 0, height = 0, depth = 0, max_sample = 0
  var named_depths = List<Int>()
  format = @word()
  match format {
    "P2" | "P3" | "P5" | "P6" => {
      width = @header_number()
      height = @header_number()
      max_sample = @header_number()
      depth = if format is "P2" | "P5" { 1 } else { 3 }
    }
    "P7" => loop {
      match @word() {
        "WIDTH" => width = @header_number()
        "HEIGHT" => height = @header_number()
        "DEPTH" => depth = @header_number()
        "MAXVAL" => max_sample = @header_number()
        "TUPLTYPE" =>
          named_depths.push(tuple_depth(@word().utf8_lossy()) else fail BadImage.bad_header)
        "ENDHDR" => break
        else => fail BadImage.bad_header
      }
    }
    else => fail BadImage.unknown_format
  }

  if width < 1 or height < 1 or not 1 <= depth <= 4 or not 1 <= max_sample <= 65_535 {
    fail BadImage.bad_header
  }

  if named_depths.any(named => named != depth) { fail BadImage.wrong_depth }

  // A newline ends a PAM's header, and any one blank the others'. What follows may be samples.
  @skip_comment()
  if format == "P7" {
    @at = @bytes.skip(@at, blanks_in_line)
    if @byte() != '\n' { fail BadImage.bad_header }
  } else {
    _ = @byte()
  }

  Header { width, height, depth, max_sample, is_plain: format is "P2" | "P3" }
}

table tuple_depth(tuple_type: Str) -> Int? {
  "BLACKANDWHITE" or "GRAYSCALE"             => 1
  "BLACKANDWHITE_ALPHA" or "GRAYSCALE_ALPHA" => 2
  "RGB"                                      => 3
  "RGB_ALPHA"                                => 4
  else                                       => none
}

fn Reader.header_number(edit self) -> Int { @word().parse_digits(10) else fail BadImage.bad_header }

fn Reader.pixel(edit self, header: Header) -> Pixel {
  red = @sample(header)
  green = if header.depth >= 3 { @sample(header) } else { red }
  blue = if header.depth >= 3 { @sample(header) } else { red }
  alpha = if header.depth % 2 == 0 { @sample(header) } else { 255 }
  Pixel.from_straight(red, green, blue, alpha)
}

// Returns the next sample, on a scale of 0 to 255.
fn Reader.sample(edit self, header: Header) -> u8 {
  sample = if header.is_plain {
    word = @word()
    if word.is_empty() { fail BadImage.too_short }
    word.parse_digits(10) else fail BadImage.bad_sample
  } else if header.max_sample > 255 {
    high = Int(@byte())
    high * 256 + @byte()
  } else {
    Int(@byte())
  }

  if sample > header.max_sample { fail BadImage.bad_sample }
  if header.max_sample == 255 {
    u8(sample)
  } else {
    u8((sample * 255 + header.max_sample / 2) / header.max_sample)
  }
}

fn Reader.byte(edit self) -> u8 {
  byte = @bytes.get(@at) else fail BadImage.too_short
  @at += 1
  byte
}

const blanks = ascii_set(" \t\r\n\u{b}\u{c}")
const blanks_in_line = ascii_set(" \t\r")

// Returns the next word after any blanks and comments, which is empty at the end of the file.
fn Reader.word(edit self) -> [u8] {
  from self

  loop {
    @at = @bytes.skip(@at, blanks)
    if @bytes.get(@at) != '#' { break }
    @skip_comment()
  }

  start = @at
  while @bytes.get(@at) is some(byte) and byte != '#' and not blanks.has(byte) { @at += 1 }
  @bytes[start..@at]
}

fn Reader.skip_comment(edit self) {
  if @bytes.get(@at) != '#' { return }
  while @bytes.get(@at) is some(byte) and byte is not '\n' | '\r' { @at += 1 }
}

// PPM has no alpha, so both encodings show the image over black.
pub fn encode(image: Image) -> List<u8> {
  rect = image.rect
  var bytes = concat(["P6\n{rect.width()} {rect.height()}\n255\n"])
  for y in rect.top..rect.bottom {
    for x in rect.left..rect.right {
      pixel = image.at(x, y)
      bytes.extend([pixel.red, pixel.green, pixel.blue])
    }
  }

  bytes
}

// Writes the pixels as numbers that a person can read, with a line for each row.
pub fn encode_plain(image: Image, comment: Str) -> Text {
  rect = image.rect
  var text = "P3\n# {comment}\n{rect.width()} {rect.height()}\n255\n"
  for y in rect.top..rect.bottom {
    for x in rect.left..rect.right {
      pixel = image.at(x, y)
      if x > rect.left { text.add("  ") }
      text.add("{pixel.red} {pixel.green} {pixel.blue}")
    }

    text.push('\n')
  }

  text
}
