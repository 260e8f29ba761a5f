// Brings a rendered folder up to date, by repainting just the pixels that are stale.
import ./affected { Patches, affected }
import ./compare { find_patches }
import ./full_render { alters_only, is_full_render }
import ./graph { Graph, NodeId }
import ./image { Image }
import ./meaning { Footage, level }
import ./netpbm
import ./notation { Frame }
import ./output { OutputFolder }
import ./parse { parse, rewritten_steps }
import ./pixel { Channel }
import ./plan { Need, Request }
import ./project { BadInput, Project, SourceFiles, decode_sources }
import ./record { Digest, Record }
import ./rect { covers }
import ./region { Region }
import ./render { Renderer }
import ./report
import ./revision { revised }
import ./script { Script }
import ./shot { Shot }

// `stale` and `intact` have an item for each frame. `earlier` and `before` are the script and the
// sources in the record.
pub type Update {
  shot: read Shot,
  text: Str,
  pub readonly explanation: Text,
  pub readonly stale: List<Region>,
  intact: List<Digest?>,
  sources: SourceFiles,
  footage: Footage,
  earlier: ProofOnly<Script>,
  before: ProofOnly<Footage>,
}
  claim @stale.size == @shot.script.frames.count() and @intact.size == @stale.size
  claim @earlier.canvas == @shot.script.canvas

  // A frame that isn't intact is all stale. In the others, the edits alter only stale pixels.
  claim every at in 0..@stale.size {
    if @intact[at] is none {
      @stale[at].rects == [@shot.script.canvas]
    } else {
      alters_only(@earlier, @before, @shot.script, @footage, at, @stale[at])
    }
  }

// A record, with its script and sources read.
data Rendered { text: Text, script: Script, footage: Footage, digests: List<Digest> }

// What the folder's frames were rendered from, or why that can't be built on.
type Baseline = recorded(Rendered) | unusable(reason: Text)

// A dry run has no folder if that's missing.
pub fn Update.prepare(project: Project, found: read OutputFolder?) -> Update {
  from project

  // The sources that will be recorded are the ones that are rendered.
  claim if succeeds {
    identical(result.shot, project.shot)
      and result.text == project.text
      and any decode_sources(files) returned footage {
        identical(files, result.sources) and identical(footage, result.footage)
      }
  }

  // A frame is only built on if its file has the digest that the record gives for that frame.
  claim if succeeds {
    every at in 0..result.intact.size {
      if result.intact[at] is some(digest) {
        any read_baseline(_, _) returned :recorded(past) {
          past.script == result.earlier
            and identical(past.footage, result.before)
            and past.has_digest(project.shot.script.frames.first + at, digest)
        }
          and any OutputFolder.read_intact(_, frame, checked) returned some(_) {
            frame == project.shot.script.frames.first + at and checked == digest
          }
      }
    }
  }

  shot = project.shot
  sources = project.read_sources(shot.graph, shot.full_plan())
  footage = decode_sources(sources)
  frames = shot.script.frames.list()
  var stale = List.filled(frames.size, Region.of(shot.script.canvas))
  var intact = List<Digest?>.filled(frames.size, none)
  baseline: Baseline = if found is some(folder) {
    read_baseline(shot, folder)
  } else {
    :unusable("The folder has no usable record")
  }

  match baseline {
    :unusable(reason) => {
      explanation = "{reason}, so everything is rendered.\n\n"
      Update {
        shot,
        text: project.text,
        explanation,
        stale,
        intact,
        sources,
        footage,
        earlier: proof_only(shot.script),
        before: proof_only(footage),
      }
    }
    :recorded(past) => {
      (patches, regions) = trace_changes(past.script, past.footage, shot, footage)
      for at, region in regions {
        invariant stale.size == regions.size and intact.size == regions.size
        invariant every i in 0..stale.size {
          if intact[i] is some(digest) {
            stale[i] == regions[i]
              and past.has_digest(shot.script.frames.first + i, digest)
              and any OutputFolder.read_intact(_, frame, checked) returned some(_) {
                frame == shot.script.frames.first + i and checked == digest
              }
          } else {
            stale[i].rects == [shot.script.canvas]
          }
        }

        digest = past.digests.get(frames[at] - past.script.frames.first) else continue
        if found?.read_intact(frames[at], digest) is none { continue }
        stale[at] = region
        intact[at] = digest
      }

      explanation = past.describe_changes(project.text, footage, patches)
        + report.lost_frames(intact.count(digest => digest is none))
      Update {
        shot,
        text: project.text,
        explanation,
        stale,
        intact,
        sources,
        footage,
        earlier: proof_only(past.script),
        before: proof_only(past.footage),
      }
    }
  }
}

spec fn Rendered.has_digest(self, frame: Int, digest: Digest) -> Bool {
  age = frame - @script.frames.first
  0 <= age < @digests.size and @digests[age] == digest
}

fn Rendered.describe_changes(self, text: Str, after: Footage, take patches: Patches) -> Text {
  heading = rewritten_steps(@text, text).map(steps => report.changed_script(steps)) else ""
  patches.retain((file, _) => @footage.has(file) and after.has(file))
  heading + report.changed_sources(patches)
}

// If this is cut short, the frames that it has saved no longer match the old record, so the next
// update redoes them whole.
pub fn Update.apply(self, folder: OutputFolder, needs: [Need]) {
  proved require needs == @shot.plan_regions(@stale)
  claim before Renderer.new(_, _, followed) { followed == needs }

  // Each frame that's saved is a full render of the new script and sources, if those that were read
  // back were full renders of the recorded script and sources.
  claim before OutputFolder.save(_, frame, image) {
    if every read_frame(_, read, _) returned kept {
      is_full_render(kept, @earlier, @before, read)
    } {
      is_full_render(image, @shot.script, @footage, frame)
    }
  }

  // A frame is only read back by the digest that was recorded for it.
  claim before OutputFolder.read_intact(_, frame, digest) {
    @intact.get(frame - @shot.script.frames.first) is some(some(recorded)) and digest == recorded
  }

  // The record comes after every frame that needed saving, and has each frame's own digest.
  claim before OutputFolder.save_record(_, record) {
    record.script == @text
      and identical(record.sources, @sources)
      and record.digests.size == @stale.size
      and every at in 0..@stale.size { @is_settled(at, record.digests[at]) }
  }

  claim if succeeds { OutputFolder.save_record returned _ }

  var renderer = Renderer(@shot.graph, @footage, needs), digests = List<Digest>()
  for at, frame in @shot.script.frames.list() {
    invariant digests.size == at and every i in 0..at { @is_settled(i, digests[i]) }

    var image = match @intact[at] {
      some(digest) if @stale[at].is_empty() => {
        digests.push(digest)
        continue
      }
      some(digest) => read_frame(folder, frame, digest)
      none => Image.blank(@shot.script.canvas)
    }

    @redraw(edit image, edit renderer, frame)
    digests.push(folder.save(frame, image, @shot.script.canvas))
  }

  folder.save_record(Record { script: @text, sources: @sources, digests })
}

// Whether a frame has been saved with this digest, or already had it and has nothing stale.
spec fn Update.is_settled(self, at: Int, digest: Digest) -> Bool {
  (0 <= at < @stale.size and @intact[at] == digest and @stale[at].is_empty())
    or any OutputFolder.save(_, frame, _) returned saved {
      frame == @shot.script.frames.first + at and saved == digest
    }
}

fn Update.redraw(self, edit image: Image, edit renderer: Renderer, frame: Frame) {
  proved require @shot.script.frames.has(frame)
  proved require identical(renderer.graph, @shot.graph) and identical(renderer.footage, @footage)
  claim identical(renderer.graph, @shot.graph) and identical(renderer.footage, @footage)

  // A frame that isn't intact can start as anything of the right size.
  claim if is_full_render(old image, @earlier, @before, frame)
      or (@intact[frame - @shot.script.frames.first] is none
        and old image.rect == @shot.script.canvas) {
    is_full_render(image, @shot.script, @footage, frame)
  }

  stale = @stale[frame - @shot.script.frames.first]
  repaint(edit image, edit renderer, @shot.graph.output_at(frame), stale)
}

fn read_baseline(shot: Shot, folder: OutputFolder) -> Baseline {
  // Only a record of the same size is built on, and with its own script, sources and digests.
  claim if succeeds and result is :recorded(past) {
    past.script.canvas == shot.script.canvas
      and any OutputFolder.read_record(_) returned some(record) {
        past.digests == record.digests
          and (any parse(text) returned script { text == record.script and script == past.script })
          and any decode_sources(files) returned footage {
            identical(files, record.sources) and identical(footage, past.footage)
          }
      }
  }

  no_record = Baseline.unusable("The folder has no usable record")
  record = folder.read_record() else return no_record
  script = parse(record.script) catch _ { return no_record }
  if script.canvas != shot.script.canvas { return :unusable("The script has changed") }
  if record.digests.size != script.frames.list().size { return no_record }
  footage = decode_sources(record.sources) catch _ { return no_record }
  :recorded(Rendered { text: record.script, script, footage, digests: record.digests })
}

fn read_frame(folder: OutputFolder, frame: Frame, digest: Digest) -> Image {
  altered = BadInput {
    message: "frame {frame} was altered during the update of \"{folder.path.display()}\", so run it again",
  }

  contents = folder.read_intact(frame, digest) else fail altered
  netpbm.decode(contents) catch _ { fail altered }
}

// Returns the changed patches, and the affected region of each frame.
fn trace_changes(
  earlier: Script,
  before: Footage,
  shot: Shot,
  after: Footage,
) -> (Patches, List<Region>) {
  claim result.1.size == shot.script.frames.count()

  // However the script and sources were edited, a pixel that isn't listed is the same as it was.
  claim every at in 0..result.1.size {
    alters_only(earlier, before, shot.script, after, at, result.1[at])
  }

  patches = find_patches(before, after)
  regions = if earlier == shot.script {
    shot.affected_output(patches)
  } else {
    revised(earlier, before, shot.script, after, patches)
  }

  (patches, regions)
}

fn repaint(edit image: Image, edit renderer: Renderer, node: NodeId, stale: Region) {
  // Each stale pixel gets its value in a full render, and no other pixel is touched.
  claim every channel: Channel, x: Int, y: Int {
    image.level(channel, x, y)
      == if image.rect.has(x, y) and stale.has(x, y) {
        level(renderer.graph.nodes, renderer.footage, node, channel, x, y)
      } else {
        (old image).level(channel, x, y)
      }
  }

  claim image.rect == old image.rect
  claim identical(renderer.graph, old renderer.graph)
    and identical(renderer.footage, old renderer.footage)

  for at, rect in stale.rects {
    invariant every channel: Channel, x: Int, y: Int {
      image.level(channel, x, y)
        == if image.rect.has(x, y) and covers(stale.rects[..at], x, y) {
          level(renderer.graph.nodes, renderer.footage, node, channel, x, y)
        } else {
          (old image).level(channel, x, y)
        }
    }

    image.paste(renderer.render(Request { node, rect }))
  }
}
