// Brings a rendered folder up to date, by repainting just the pixels that are stale.
import ./affected { Patches }
import ./baseline { Baseline, Rendered, Unusable, read_baseline }
import ./compare { find_patches }
import ./full_render { alters_only, is_full_render }
import ./graph { NodeId }
import ./image { Image }
import ./meaning { Footage, level }
import ./netpbm
import ./notation { Frame }
import ./output { OutputFolder }
import ./parse { rewritten_steps }
import ./pixel { Channel }
import ./plan { Need, Request }
import ./project { BadInput, Project, SourceFiles, decode_sources }
import ./record { Digest, Record }
import ./rect { covers }
import ./region { Region }
import ./render { Renderer }
import ./revision { revised }
import ./script { Script }
import ./shot { Shot }

pub type Update {
  project: read Project,
  sources: SourceFiles,
  footage: Footage,
  pub readonly findings: Findings,
  frames: List<FrameState>,
  whole_frame: Region,
  baseline: ProofOnly<Baseline>,
}
  claim can_build_on(@frames, @baseline, @project.shot.script, @footage)
  claim @whole_frame.rects == [@project.shot.script.canvas]

// A frame is lost if it's missing or altered, or if there's no record of it.
type FrameState = intact(digest: Digest, stale: Region) | lost

// Whether each frame has a state, those that count as intact are so in the baseline, and the edits
// since then alter only their stale pixels.
spec fn can_build_on(
  frames: [FrameState],
  baseline: Baseline,
  script: Script,
  footage: Footage,
) -> Bool {
  frames.size == script.frames.count() and every at in 0..frames.size {
    if frames[at] is :intact(digest, stale) {
      baseline is :recorded(past)
        and past.script.canvas == script.canvas
        and past.intact.get(at) is some(some(checked))
        and checked == digest
        and alters_only(past.script, past.footage, script, footage, at, stale)
    }
  }
}

// Why an update redoes what it does.
pub type Findings = compared(Changes) | unusable(Unusable)

// `steps` is none if the script hasn't changed, and `patches` has just the files that were
// repainted.
pub data Changes { steps: List<Text>?, patches: Patches, lost_frames: Int }

// Works out what's stale, and saves nothing. Only a dry run can have no folder.
pub fn Update.prepare(project: Project, folder: read OutputFolder?) -> Update {
  from project

  // The sources that will be recorded are the ones that are rendered.
  claim if succeeds {
    identical(result.project, project) and any decode_sources(files) returned footage {
      identical(files, result.sources) and identical(footage, result.footage)
    }
  }

  claim if succeeds and result.baseline is :recorded(past) {
    any read_baseline(shot, _) returned :recorded(found) {
      identical(shot, project.shot) and identical(found, past)
    }
  }

  sources = project.read_sources(project.shot.graph, project.shot.full_plan())
  footage = decode_sources(sources)
  baseline: Baseline = if folder is some(held) {
    read_baseline(project.shot, held)
  } else {
    :unusable(:no_record)
  }

  (findings, frames) = compare(baseline, project, footage)
  whole_frame = Region.of(project.shot.script.canvas)
  Update {
    project,
    sources,
    footage,
    findings,
    frames,
    whole_frame,
    baseline: proof_only(baseline),
  }
}

fn compare(baseline: Baseline, project: Project, footage: Footage) -> (Findings, List<FrameState>) {
  proved require if baseline is :recorded(past) { past.script.canvas == project.shot.script.canvas }
  claim can_build_on(result.1, baseline, project.shot.script, footage)

  match baseline {
    :unusable(reason) =>
      (:unusable(reason), project.shot.script.frames.list().map(_ => FrameState.lost))
    :recorded(past) => {
      (patches, regions) = trace_changes(past.script, past.footage, project.shot, footage)
      (
        :compared(changes_since(past, project, footage, patches)),
        frame_states(past.intact, regions),
      )
    }
  }
}

// Returns the changed patches, and the affected region of each frame.
fn trace_changes(
  earlier: Script,
  before: Footage,
  shot: Shot,
  after: Footage,
) -> (Patches, List<Region>) {
  claim result.1.size == shot.script.frames.count()

  // However the script and sources were edited, a pixel that isn't listed is the same as it was.
  claim every at in 0..result.1.size {
    alters_only(earlier, before, shot.script, after, at, result.1[at])
  }

  patches = find_patches(before, after)
  regions = if earlier == shot.script {
    shot.affected_output(patches)
  } else {
    revised(earlier, before, shot.script, after, patches)
  }

  (patches, regions)
}

fn changes_since(
  past: Rendered,
  project: Project,
  footage: Footage,
  take patches: Patches,
) -> Changes {
  patches.retain((file, _) => past.footage.has(file) and footage.has(file))
  Changes {
    steps: rewritten_steps(past.text, project.text),
    patches,
    lost_frames: past.intact.count(digest => digest is none),
  }
}

fn frame_states(intact: [Digest?], take regions: List<Region>) -> List<FrameState> {
  claim result.size == (old regions).size and every at in 0..result.size {
    if result[at] is :intact(digest, stale) { intact[at] == digest and stale == (old regions)[at] }
  }

  var frames = List<FrameState>()
  for at, stale in take regions {
    frames.push(if intact[at] is some(digest) { :intact(digest, stale) } else { :lost })
  }

  frames
}

// Returns the region of each frame that has to be redone. They're borrowed, since they can hold
// millions of rectangles.
pub fn Update.stale(self) -> List<read Region> {
  claim result.size == @frames.size and every at in 0..result.size {
    match @frames[at] {
      :intact(_, stale) => result[at] == stale
      :lost => result[at].rects == [@project.shot.script.canvas]
    }
  }

  List.filled_by(@frames.size, at => @stale_at(at))
}

fn Update.stale_at(self, at: Int) -> read Region {
  match @frames[at] {
    :intact(_, stale) => stale
    :lost => @whole_frame
  }
}

pub fn Update.plan(self) -> List<Need> { @project.shot.plan_regions(@stale()) }

// If this is cut short, the frames that it has saved no longer match the old record, so the next
// update redoes them whole.
pub fn Update.apply(self, folder: OutputFolder, needs: [Need]) {
  proved require needs == @plan()
  claim before Renderer.new(_, _, followed) { followed == needs }

  // Each frame that's saved is a full render of the new script and sources, if those that were read
  // back were full renders of the recorded script and sources.
  claim before OutputFolder.save(_, frame, image) {
    if every read_frame(_, read, _) returned kept { @is_as_recorded(kept, read) } {
      is_full_render(image, @project.shot.script, @footage, frame)
    }
  }

  // A frame is only read back by the digest that was recorded for it.
  claim before OutputFolder.read_intact(_, frame, digest) {
    @frames.get(frame - @project.shot.script.frames.first) is some(:intact(recorded, _))
      and digest == recorded
  }

  // The record comes after every frame that needed saving, and has each frame's own digest.
  claim before OutputFolder.save_record(_, record) {
    record.script == @project.text
      and identical(record.sources, @sources)
      and record.digests.size == @frames.size
      and every at in 0..@frames.size { @is_settled(at, record.digests[at]) }
  }

  claim if succeeds { OutputFolder.save_record returned _ }

  shot = @project.shot
  var renderer = Renderer(shot.graph, @footage, needs), digests = List<Digest>()
  for at, frame in shot.script.frames.list() {
    invariant digests.size == at and every i in 0..at { @is_settled(i, digests[i]) }

    var image = match @frames[at] {
      :intact(digest, stale) if stale.is_empty() => {
        digests.push(digest)
        continue
      }
      :intact(digest, _) => read_frame(folder, frame, digest)
      :lost => Image.blank(shot.script.canvas)
    }

    @redraw(edit image, edit renderer, frame)
    digests.push(folder.save(frame, image, shot.script.canvas))
  }

  folder.save_record(Record { script: @project.text, sources: @sources, digests })
}

// Whether the image is a full render of the recorded script and sources.
spec fn Update.is_as_recorded(self, image: Image, frame: Frame) -> Bool {
  @baseline is :recorded(past) and is_full_render(image, past.script, past.footage, frame)
}

// Whether a frame has been saved with this digest, or already had it and has nothing stale.
spec fn Update.is_settled(self, at: Int, digest: Digest) -> Bool {
  (@frames.get(at) is some(:intact(recorded, stale)) and recorded == digest and stale.is_empty())
    or any OutputFolder.save(_, frame, _) returned saved {
      frame == @project.shot.script.frames.first + at and saved == digest
    }
}

fn read_frame(folder: OutputFolder, frame: Frame, digest: Digest) -> Image {
  altered = BadInput {
    message: "frame {frame} was altered during the update of \"{folder.path.display()}\", so run it again",
  }

  contents = folder.read_intact(frame, digest) else fail altered
  netpbm.decode(contents) catch _ { fail altered }
}

fn Update.redraw(self, edit image: Image, edit renderer: Renderer, frame: Frame) {
  proved require @project.shot.script.frames.has(frame)
  proved require identical(renderer.graph, @project.shot.graph)
    and identical(renderer.footage, @footage)
  claim identical(renderer.graph, @project.shot.graph) and identical(renderer.footage, @footage)

  // A lost frame can start as anything of the right size.
  claim if old image.rect == @project.shot.script.canvas
      and (@is_as_recorded(old image, frame)
        or @frames[frame - @project.shot.script.frames.first] is :lost) {
    is_full_render(image, @project.shot.script, @footage, frame)
  }

  shot = @project.shot
  stale = @stale_at(frame - shot.script.frames.first)
  repaint(edit image, edit renderer, shot.graph.output_at(frame), stale)
}

fn repaint(edit image: Image, edit renderer: Renderer, node: NodeId, stale: Region) {
  // Each stale pixel gets its value in a full render, and no other pixel is touched.
  claim every channel: Channel, x: Int, y: Int {
    image.level(channel, x, y)
      == if image.rect.has(x, y) and stale.has(x, y) {
        level(renderer.graph.nodes, renderer.footage, node, channel, x, y)
      } else {
        (old image).level(channel, x, y)
      }
  }

  claim image.rect == old image.rect
  claim identical(renderer.graph, old renderer.graph)
    and identical(renderer.footage, old renderer.footage)

  for at, rect in stale.rects {
    invariant every channel: Channel, x: Int, y: Int {
      image.level(channel, x, y)
        == if image.rect.has(x, y) and covers(stale.rects[..at], x, y) {
          level(renderer.graph.nodes, renderer.footage, node, channel, x, y)
        } else {
          (old image).level(channel, x, y)
        }
    }

    image.paste(renderer.render(Request { node, rect }))
  }
}
