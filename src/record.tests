fn sample_record() -> Record {
  sources: SourceFiles = Map.of_pairs([("a.pgm", copy "P2 2 1 255 10 20".bytes)])
  Record { script: "size 2x1\nframes 1-2\na = source a.pgm", sources, digests: [1, 2] }
}

test "a record reads back as it was saved" (record: Record) {
  expect decode_record(encode_record(record)) == record
}

test "a record is refused if any bit is flipped, or it's cut short or added to" {
  contents = encode_record(sample_record())
  for at in 0..contents.size {
    for bit in 0..8 {
      var damaged = copy contents
      damaged[at] ^= u8(1 << bit)
      expect decode_record(damaged) is none
    }

    expect decode_record(contents[..at]) is none
  }

  expect decode_record(contents + [0]) is none
}

test "a record from before there was a checksum is refused" {
  expect decode_record(bytes.encode(sample_record())) is none
}
