// The record that a whole render leaves beside its frames, for later updates to build on.
import bytes { Bytes }
import xxh
import ./project { SourceFiles }

// Says that this script and these sources give frames with these digests, in order. That stays true
// whatever happens to the folder, so a frame that still has its digest is safe to build on.
pub data Record { script: Text, sources: SourceFiles, digests: List<Digest> }

Record is Bytes { is_saved = true }

pub type Digest = u64

pub fn digest_of(frame_file: [u8]) -> Digest { xxh.xxh64(frame_file) }

// Raise this whenever the same script and sources would give different pixels. It seeds the
// record's checksum, so no release builds on frames that it would have rendered differently.
pub const pixels_version: u64 = 1

const checksum_size = 8

// A record ends with a checksum. Damage to its copy of a source would usually still decode, and
// could then hide an edit to that source.
pub fn encode_record(record: Record) -> List<u8> {
  var contents = bytes.encode(record)
  contents.put_le64(checksum(contents))
  contents
}

// Returns none if the record is damaged or of another `pixels_version`.
pub fn decode_record(contents: [u8]) -> Record? {
  end = contents.size - checksum_size
  saved = try contents.le64(end)
  if saved != checksum(contents[..end]) { return none }
  bytes.try_decode<Record>(contents[..end])
}

fn checksum(contents: [u8]) -> u64 { xxh.xxh64(contents, seed: pixels_version) }
