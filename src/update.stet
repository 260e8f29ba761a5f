// Brings a rendered folder up to date, by repainting just the pixels that are stale.
import ./affected { Patches, affected }
import ./compare { find_patches }
import ./full_render { alters_only }
import ./graph { Graph, NodeId }
import ./image { Image }
import ./meaning { Footage, level }
import ./netpbm
import ./notation { Frame }
import ./output { Digest, OutputFolder, Record }
import ./parse { parse }
import ./pixel { Channel }
import ./plan { Need, Request }
import ./rect { covers }
import ./region { Region }
import ./render { Renderer }
import ./report
import ./shot { BadInput, Shot, SourceFiles, decode_sources }

// `stale` and `intact` have an item for each frame. A frame that isn't intact is all stale.
pub type Update {
  pub readonly explanation: Text,
  pub readonly stale: List<Region>,
  intact: List<Digest?>,
  sources: SourceFiles,
  footage: Footage,
}

// What the folder's frames were rendered from, or why that can't be built on.
type Baseline = recorded(Footage, List<Digest>) | unusable(reason: Text)

pub fn Update.prepare(shot: Shot, folder: OutputFolder) -> Update {
  sources = shot.read_sources(shot.full_plan())
  footage = decode_sources(sources)
  frames = shot.script.frames.list()
  var stale = List.filled(frames.size, Region.of(shot.script.canvas))
  var intact = List<Digest?>.filled(frames.size, none)
  explanation = match read_baseline(shot, folder) {
    :unusable(reason) => "{reason}, so everything is rendered.\n\n"
    :recorded(before, digests) => {
      (patches, regions) = trace_changes(shot, before, footage)
      for at, region in regions {
        if folder.read_intact(frames[at], digests[at]) is none { continue }
        stale[at] = region
        intact[at] = digests[at]
      }

      report.changed_sources(patches) + report.lost_frames(intact.count(digest => digest is none))
    }
  }

  Update { explanation, stale, intact, sources, footage }
}

// `needs` is the plan for the stale regions. If this is cut short, the frames that it has saved no
// longer match the old record, so the next update redoes them whole.
pub fn Update.apply(self, shot: Shot, folder: OutputFolder, needs: [Need]) {
  var renderer = Renderer(shot.graph, @footage, needs), digests = List<Digest>()
  for at, frame in shot.script.frames.list() {
    var image = match @intact[at] {
      some(digest) if @stale[at].is_empty() => {
        digests.push(digest)
        continue
      }
      some(digest) => read_frame(folder, frame, digest)
      none => Image.blank(shot.script.canvas)
    }

    repaint(edit image, edit renderer, shot.graph.output_at(frame), @stale[at])
    digests.push(folder.save(frame, image))
  }

  folder.save_record(Record { script: shot.text, sources: @sources, digests })
}

fn read_baseline(shot: Shot, folder: OutputFolder) -> Baseline {
  no_record = Baseline.unusable("The folder has no usable record")
  record = folder.read_record() else return no_record
  script = parse(record.script) catch _ { return no_record }
  if script != shot.script { return :unusable("The script has changed") }
  if record.digests.size != script.frames.list().size { return no_record }
  :recorded(decode_sources(record.sources) catch _ { return no_record }, record.digests)
}

fn read_frame(folder: OutputFolder, frame: Frame, digest: Digest) -> Image {
  altered = BadInput { message: "frame {frame} was altered during the update, so run it again" }
  contents = folder.read_intact(frame, digest) else fail altered
  netpbm.decode(contents) catch _ { fail altered }
}

// Returns the changed patches, and the affected region of each frame.
fn trace_changes(shot: Shot, before: Footage, after: Footage) -> (Patches, List<Region>) {
  claim result.1.size == shot.script.frames.count()

  // However the sources were edited, a pixel that isn't listed is the same as it was.
  claim every at in 0..result.1.size { alters_only(shot.script, before, after, at, result.1[at]) }

  patches = find_patches(before, after)
  regions = shot.affected_output(patches)
  (patches, regions)
}

fn repaint(edit image: Image, edit renderer: Renderer, node: NodeId, stale: Region) {
  // Each stale pixel gets its value in a full render, and no other pixel is touched.
  claim every channel: Channel, x: Int, y: Int {
    image.level(channel, x, y)
      == if image.rect.has(x, y) and stale.has(x, y) {
        level(renderer.graph.nodes, renderer.footage, node, channel, x, y)
      } else {
        (old image).level(channel, x, y)
      }
  }

  claim image.rect == old image.rect
  claim identical(renderer.graph, old renderer.graph)
    and identical(renderer.footage, old renderer.footage)

  for at, rect in stale.rects {
    invariant every channel: Channel, x: Int, y: Int {
      image.level(channel, x, y)
        == if image.rect.has(x, y) and covers(stale.rects[..at], x, y) {
          level(renderer.graph.nodes, renderer.footage, node, channel, x, y)
        } else {
          (old image).level(channel, x, y)
        }
    }

    image.paste(renderer.render(Request { node, rect }))
  }
}
