// Finds what an output folder holds that an update can build on.
import ./meaning { Footage }
import ./notation { Frames }
import ./output { OutputFolder }
import ./parse { parse }
import ./project { decode_sources }
import ./record { Digest }
import ./script { Script }
import ./shot { Shot }

pub type Baseline = recorded(Rendered) | unusable(Unusable)

// Why nothing in the folder can be kept.
pub type Unusable = no_record | new_size

// The script and sources that the folder's frames were rendered from. `intact` has an item for each
// frame of the shot as it is now, which is none if that frame is missing or altered.
pub data Rendered { text: Text, script: Script, footage: Footage, intact: List<Digest?> }

pub fn read_baseline(shot: Shot, folder: OutputFolder) -> Baseline {
  // Only a record of the same size is built on, and with its own script, sources and digests.
  claim if succeeds and result is :recorded(past) {
    past.script.canvas == shot.script.canvas
      and past.intact.size == shot.script.frames.count()
      and any OutputFolder.read_record(_) returned some(record) {
        were_checked(past.intact, shot.script.frames, record.digests, past.script.frames)
          and (any parse(text) returned script { text == record.script and script == past.script })
          and any decode_sources(files) returned footage {
            identical(files, record.sources) and identical(footage, past.footage)
          }
      }
  }

  record = folder.read_record() else return :unusable(:no_record)
  script = parse(record.script) catch _ { return :unusable(:no_record) }
  if script.canvas != shot.script.canvas { return :unusable(:new_size) }
  if record.digests.size != script.frames.list().size { return :unusable(:no_record) }
  footage = decode_sources(record.sources) catch _ { return :unusable(:no_record) }
  intact = find_intact(folder, shot.script.frames, record.digests, script.frames)
  :recorded(Rendered { text: record.script, script, footage, intact })
}

// `digests` has an item for each of the `recorded` frames.
fn find_intact(
  folder: OutputFolder,
  frames: Frames,
  digests: [Digest],
  recorded: Frames,
) -> List<Digest?> {
  claim if succeeds {
    result.size == frames.count() and were_checked(result, frames, digests, recorded)
  }

  var intact = List<Digest?>()
  for frame in frames.list() {
    if digests.get(frame - recorded.first) is some(digest)
        and folder.read_intact(frame, digest) is not none {
      intact.push(digest)
    } else {
      intact.push(none)
    }
  }

  intact
}

// Whether each frame that counts as intact was read, and had the digest that's recorded for it.
spec fn were_checked(
  intact: [Digest?],
  frames: Frames,
  digests: [Digest],
  recorded: Frames,
) -> Bool {
  every at in 0..intact.size {
    if intact[at] is some(digest) {
      digests.get(frames.first + at - recorded.first) == digest
        and any OutputFolder.read_intact(_, frame, checked) returned some(_) {
          frame == frames.first + at and checked == digest
        }
    }
  }
}
