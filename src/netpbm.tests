import ./model { levels, places }

fn read_levels(bytes: [u8]) -> List<[Int; 4]> {
  image = decode(bytes)
  places(image.rect).map(((x, y)) => levels(image.at(x, y)))
}

const pam = "P7\nWIDTH 1\nHEIGHT 1\nDEPTH 4\nMAXVAL 255\nTUPLTYPE RGB_ALPHA\nENDHDR\n"

test "each format is read, and scaled to 255" {
  expect read_levels("P2 # a matte\n2 1\n4\n1 4") == [[64, 64, 64, 255], [255, 255, 255, 255]]
  expect read_levels("P3 1 1 255 1 2 3\n") == [[1, 2, 3, 255]]
  expect read_levels("P6 1 1 255\n\n #") == [[10, 32, 35, 255]]
  expect read_levels(concat(["P5 1 1 65535\n", [128, 0]])) == [[128, 128, 128, 255]]
  expect read_levels(concat([pam, [255, 100, 0, 51]])) == [[51, 20, 0, 51]]
  expect read_levels("P7 WIDTH 1 HEIGHT 1 DEPTH 2 MAXVAL 66 ENDHDR\nB!") == [[128, 128, 128, 128]]
}

test "a damaged file is refused" {
  expect decode(each("", "GIF89a", "P1 1 1 0")) fails :unknown_format
  expect decode(each("P2 0 1 9 0", "P2 1 1 0 0", "P2 1 x", "P7 WIDTH 1")) fails :bad_header
  expect decode(pam.replace("RGB_ALPHA", "CMYK") + "abcd") fails :bad_header
  expect decode(pam.replace("ENDHDR\n", "ENDHDR ") + "abcd") fails :bad_header
  expect decode(each("P2 1 1 9 10", "P2 1 1 9 -1", "P5 1 1 9 A")) fails :bad_sample
  expect decode(each("P2 2 1 9 1", "P6 1 1 255 ab", "P5 9999999999 9999999999 9 ")) fails :too_short
  expect decode("P2 1 1 9 1 2") fails :too_long
}

test "an opaque image reads back from both encodings" (colors: [(u8, u8, u8); 6]) {
  pixels = colors.map(((red, green, blue)) => Pixel.from_straight(red, green, blue, 255))
  image = Image.drawn(Rect.sized(3, 2), (x, y) => pixels[3 * y + x])
  expect decode(encode(image)) == image
  expect decode(encode_plain(image, "a comment")) == image
}

test "damage never causes a panic" (is_pam: Bool, position: u8, new_byte: u8?) {
  var bytes = concat([if is_pam { pam + "abcd" } else { "P2 #c\n2 1 300 7 299\n" }])
  index = Int(position) % bytes.size
  if new_byte is some(byte) { bytes[index] = byte } else { bytes.truncate(index) }
  _ = decode(bytes) catch _ { return }
}

test "a PAM's pixels start on the line after ENDHDR" {
  header = "P7\nWIDTH 2\nHEIGHT 1\nDEPTH 1\nMAXVAL 255\nENDHDR{each(" ", "\r")}\n"
  expect read_levels(header + "a ") == [[97, 97, 97, 255], [32, 32, 32, 255]]
}

test "a PAM that says it has no alpha doesn't get one from a spare channel" {
  expect decode(pam.replace("RGB_ALPHA", "RGB") + "abc\0") fails :wrong_depth
}

// The channels of each kind of PAM, from the format's manual. Y is gray.
table Tuple  | word: Str             | channels: Str {
  bit        | "BLACKANDWHITE"       | "Y"
  bit_alpha  | "BLACKANDWHITE_ALPHA" | "YA"
  gray       | "GRAYSCALE"           | "Y"
  gray_alpha | "GRAYSCALE_ALPHA"     | "YA"
  rgb        | "RGB"                 | "RGB"
  rgb_alpha  | "RGB_ALPHA"           | "RGBA"
}

test "a PAM is read as its header says, however that's laid out, or else refused" (
  first_line: u8,
  picks: [u8; 4],
) {
  (tuple, depth) = (each(Tuple.all), each(1..=4))
  line_end = each("\n", "\r\n", " \t\n", "\n\n# a comment\n")
  lines = ["WIDTH 1", "HEIGHT 1", "DEPTH {depth}", "MAXVAL 255", "TUPLTYPE {tuple.word}"]
  var header = "P7{line_end}"
  for at in 0..lines.size { header.add(lines[(at + first_line) % lines.size] + line_end) }

  // Most of these samples could be taken for a part of the header.
  samples = picks.map(pick => "\n\r #a".bytes[pick % 5])
  file = concat([header, "ENDHDR", line_end.cut('\n').0, "\n", samples[..depth]])
  if depth != tuple.channels.size {
    expect decode(file) fails :wrong_depth
    return
  }

  alpha = tuple.channels.find('A').map(at => Int(samples[at])) else 255
  colors = "RGB".bytes.map(color => Int(samples[tuple.channels.find(color) else 0]))
  shown = colors.map(color => model.nearest(color * alpha, 255))
  expect read_levels(file) == [[shown[0], shown[1], shown[2], alpha]]
}

test "a binary PGM or PPM gives the samples that were written, or else is refused" (
  picks: [u8; 6],
) {
  (format, depth) = each(("P5", 1), ("P6", 3))
  (max_sample, sample_size) = each((255, 1), (65_535, 2))
  header_end = each("\n", " ", "\r", "\r\n", "# note\n", "# note\r", "# note\r\n")
  trailer = each("", "\n", "\r\n", " ", "# note")

  // Most of these could be taken for a part of the header, or of what trails the samples.
  samples = picks[..depth * sample_size].map(pick => "\n\r #a".bytes[pick % 5])
  file = concat(["{format}\r\n1 1\r\n{max_sample}{header_end}", samples, trailer])
  is_unclear = header_end.ends_with("\r\n")
    or (header_end.ends_with("\r") and samples[0] == '\n' and not trailer.is_empty())
  found = read_levels(file) catch _ {
    expect is_unclear
    return
  }

  expect not is_unclear
  written = samples.chunks(sample_size).map(sample => Int(sample.be16(0) else sample[0]))
  shown = written.map(sample => model.nearest(sample * 255, max_sample))
  expect found == [[shown[0], shown[1 % depth], shown[2 % depth], 255]]
}

test "a plain image can have CR LF at the end of every line" {
  expect read_levels("P2\r\n1 1\r\n255\r\n7\r\n") == [[7, 7, 7, 255]]
}
