// The command line of `pixels`.
import cli
import io
import system
import ./full_render { shows }
import ./image { Image }
import ./meaning { Footage, includes }
import ./notation { Frame, Frames, frames_text, rect_text, runs_text }
import ./netpbm
import ./output { OutputFolder, check_folder }
import ./plan { Need }
import ./project { BadInput, Project, decode_sources }
import ./record { Digest, Record }
import ./rect { Rect }
import ./render { Renderer }
import ./report
import ./script { Script, StepId, file_at }
import ./shot { Shot }
import ./update { Update }

// Renders a compositing script, and computes only the pixels that are needed.
type Command =
  | plan(script: cli.File, PlanOptions)  // list the frames and rectangles that each step needs
  | render(script: cli.File, RenderOptions)  // render the shot or any --step, whole or in part
  | affected(script: cli.File, source: Text, AffectedOptions)  // list what a patch would affect
  | update(script: cli.File, UpdateOptions)  // redo just what edits to the script or sources reach

data PlanOptions {
  step: Text?,    // take this step as the output, and not the last
  frames: Text?,  // only these frames, such as 7 or 7-12
  region: Text?,  // only this rectangle, such as 16x8+40+10
}

data RenderOptions {
  step: Text?,     // take this step as the output, and not the last
  frames: Text?,   // only these frames, such as 7 or 7-12
  region: Text?,   // only this rectangle, such as 16x8+40+10
  out: cli.File?,  // save the frames in this folder, and don't print their pixels
}

data AffectedOptions {
  patch: Text,    // the rectangle of the source that changes, such as 4x4+10+2
  frames: Text?,  // the frames of the source that change, if not all
}

data UpdateOptions {
  out: cli.File,  // the folder that the shot was rendered to
  dry_run: Bool,  // list what would be redone, and save nothing
}

Command is cli.Cli
UpdateOptions is cli.Cli { out as "--out FOLDER" }
AffectedOptions is cli.Cli { patch as "--patch WxH+X+Y", frames as "--frames FIRST-LAST" }

RenderOptions is cli.Cli {
  step as "--step NAME",
  frames as "--frames FIRST-LAST",
  region as "--region WxH+X+Y",
  out as "--out FOLDER"
}

PlanOptions is cli.Cli {
  step as "--step NAME", frames as "--frames FIRST-LAST", region as "--region WxH+X+Y"
}

// An option that's malformed, or doesn't suit the script.
data BadOption { message: Text }

// Nothing is ever removed, renamed or written in place, or saved by way of a folder's name.
// package.stet keeps the saves in src/output.
claim never uses files except [files.read, io.Folder.save, io.Folder.open_or_create, io.Folder.lock]

// A folder is only used once it's been checked against the whole script as it now stands, so frames
// never go in one that holds a source, even one below the chosen step.
claim before OutputFolder.save_file(folder, _, _) { is_checked(folder) }
claim before OutputFolder.read_file(folder, _) { is_checked(folder) }

spec fn is_checked(folder: OutputFolder) -> Bool {
  last Project.open(_, _, _) returned project
    and any OutputFolder.check(held, checked) returned _ {
      identical(held, folder) and identical(checked, project)
    }
}

fn main() -> u8 {
  command = cli.read<Command>("pixels", reject_repeats: true) catch e { return cli.report(e) }
  run(command) catch e {
    return match e {
      BadOption(bad) => io.report(2, "pixels: {system.unquoted_line(bad.message)}")
      BadInput(bad) => io.report(1, "pixels: {system.unquoted_line(bad.message)}")
      io.Error(reason) => io.report(1, "pixels: {reason}")
    }
  }

  0
}

fn run(command: Command) {
  // A Renderer computes no pixel twice, so with only one of them, nor does a command.
  claim Renderer.new.calls.size <= 1

  match command {
    :plan(script, options) => print_plan(open(script).shot, options)
    :render(script, options) => {
      turn = if options.out is some(out) {
        refuse_early(open(script), options.step, out.path())
        OutputFolder.wait_to_save(out.path())
      } else {
        none
      }

      project = open(script)
      shortened = cut_at_step(project.shot, options.step)
      render_frames(shortened else project.shot, project, options, turn)
    }
    :affected(script, source, options) => print_affected(open(script), source, options)
    :update(script, options) => update_frames(script, options)
  }
}

fn open(script: cli.File) -> Project {
  Project.open(script.path(), script.text(), "{script.setting().parent_folder()}")
}

// A bad step or folder is refused before the wait, and so no folder is made for it.
fn refuse_early(project: Project, step: Str?, out: Path) {
  _ = chosen_step(project.shot.script, step)
  check_folder(out, project)
}

fn print_plan(whole: Shot, options: PlanOptions) {
  shortened = cut_at_step(whole, options.step)
  shot = shortened else whole
  needs =
    shot.plan(chosen_frames(shot.script, options.frames), chosen_rect(shot.script, options.region))
  print_work(shot, needs)
}

// With no turn at an output folder, this prints the frames.
fn render_frames(shot: Shot, project: Project, options: RenderOptions, turn: OutputFolder?) {
  proved require shot.script.is_cut_from(project.shot.script, options.step)

  // Whatever is saved or printed matches the same region of a full render of its frame.
  claim before OutputFolder.save(_, frame, image) { is_as_requested(image, shot.script, frame) }
  claim before netpbm.encode_plain(image, _) {
    last Shot.request(_, frame, _) returned _ and is_as_requested(image, shot.script, frame)
  }

  // The renderer follows the plan for just the chosen frames and rectangle.
  claim before Renderer.new(_, _, followed) {
    any Shot.plan(_, wanted_frames, wanted_rect) returned planned {
      planned == followed
        and (any chosen_frames(_, _) returned chosen { chosen == wanted_frames })
        and any chosen_rect(_, _) returned chosen { chosen == wanted_rect }
    }
  }

  // An earlier step's frames are never recorded, or an update would keep them as the output.
  claim if shot.script != project.shot.script { OutputFolder.save_record never called }

  // A record has the sources that were rendered, and the digest of each whole frame.
  claim before OutputFolder.save_record(_, record) {
    record.script == project.text
      and (last decode_sources(files) returned _ and identical(files, record.sources))
      and record.digests.size == shot.script.frames.count()
      and every at in 0..record.digests.size {
        any OutputFolder.save(_, frame, image) returned digest {
          frame == shot.script.frames.first + at
            and image.rect == shot.script.canvas
            and digest == record.digests[at]
        }
      }
  }

  frames = chosen_frames(shot.script, options.frames)
  rect = chosen_rect(shot.script, options.region)
  needs = shot.plan(frames, rect)
  sources = project.read_sources(shot.graph, needs)
  footage = decode_sources(sources)
  var renderer = Renderer(shot.graph, footage, needs), leftovers = List<Frame>()
  if turn is some(folder) {
    folder.check(project)
    var digests = List<Digest>()
    for at, frame in frames.list() {
      invariant identical(renderer.graph, shot.graph) and identical(renderer.footage, footage)
      invariant digests.size == at and every i in 0..at {
        any OutputFolder.save(_, saved, image) returned digest {
          saved == frames.first + i and image.rect == rect and digest == digests[i]
        }
      }

      image = renderer.render(shot.request(frame, rect))
      digests.push(folder.save(frame, image, shot.script.canvas))
    }

    if shot.script == project.shot.script
        and frames == shot.script.frames
        and rect == shot.script.canvas {
      folder.save_record(Record { script: project.text, sources, digests })
    }

    leftovers = folder.leftovers(shot.script.frames)
  } else {
    for frame in frames.list() {
      image = renderer.render(shot.request(frame, rect))
      io.write_stdout(netpbm.encode_plain(image, "frame {frame}, region {rect_text(rect)}"))
    }
  }

  io.print_error("Computed {report.summary(needs, shot.full_plan())}.")
  warn_of_leftovers(leftovers)
}

// Whether the image is the chosen rectangle of a full render, whatever is in the files that weren't
// needed and so weren't read.
spec fn is_as_requested(image: Image, script: Script, frame: Frame) -> Bool {
  (last chosen_rect(_, _) returned rect and image.rect == rect)
    and last decode_sources(_) returned loaded
    and every footage: Footage {
      if includes(footage, loaded) { shows(image, script, footage, frame) }
    }
}

fn update_frames(script: cli.File, options: UpdateOptions) {
  claim if options.dry_run {
    io.Folder.save never called and io.Folder.open_or_create never called
  }

  out = options.out.path()
  check_folder(out, open(script))
  found = if options.dry_run {
    OutputFolder.wait_to_read(out)
  } else {
    OutputFolder.wait_to_save(out)
  }

  // Files may have been edited during the wait.
  project = open(script)
  folder = take found else return print_first_update(project, out)
  folder.check(project)
  update = Update.prepare(project, folder)
  needs = project.shot.plan_regions(update.stale)

  // The listing comes last, so that a closed pipe can't cut the update short.
  if not options.dry_run { update.apply(folder, needs) }
  print_update(project.shot, update, needs)
  warn_of_leftovers(folder.leftovers(project.shot.script.frames))
}

// A dry run makes no folder, so if there's none, it lists what an update of an empty one would do.
fn print_first_update(project: Project, out: Path) {
  check_folder(out, project)
  update = Update.prepare(project, none)
  print_update(project.shot, update, project.shot.plan_regions(update.stale))
}

fn print_update(shot: Shot, update: Update, needs: [Need]) {
  io.write_stdout(update.explanation + report.affected_output(shot.script, update.stale))
  print_work(shot, needs)
}

fn warn_of_leftovers(frames: [Frame]) {
  if frames.is_empty() { return }
  io.print_error(
    "pixels: the output folder has frames that aren't in the shot: {runs_text(frames)}"
  )
}

fn print_affected(project: Project, source: Str, options: AffectedOptions) {
  shot = project.shot
  :source(pattern) = shot.script.steps.first_where(step => step.name == source)?.op
    else fail BadOption { message: "the script has no source named {source}" }
  patch = notation.read_rect(options.patch)
    else fail BadOption { message: "--patch has to be WxH+X+Y" }
  frames = chosen_frames(shot.script, options.frames)
  regions = shot.affected_output(project.patches(pattern, frames, patch))
  io.write_stdout(report.affected_output(shot.script, regions))
  print_work(shot, shot.plan_regions(regions))
}

fn print_work(shot: Shot, needs: [Need]) {
  io.write_stdout(report.work(shot.script, shot.graph, needs))
  Console.print("This takes {report.summary(needs, shot.full_plan())}.")
}

// Returns the shot as far as the chosen step, or none if that's the last, and so nothing is cut.
fn cut_at_step(whole: Shot, option: Str?) -> Shot? {
  claim if succeeds { (result else whole).script.is_cut_from(whole.script, option) }

  // Any step can be named, and nothing else.
  claim fails == (option is some(name) and every step in whole.script.steps { step.name != name })

  step = chosen_step(whole.script, option)
  if step == whole.script.steps.size - 1 { none } else { whole.ending_with(step) }
}

fn chosen_step(script: Script, option: Str?) -> StepId {
  name = option else return script.steps.size - 1
  script.steps.find_last_where(step => step.name == name)
    else fail BadOption { message: "the script has no step named {name}" }
}

fn chosen_frames(script: Script, option: Str?) -> Frames {
  text = option else return script.frames
  if notation.read_frames(text) is some(frames) and script.frames.contains(frames) { return frames }
  fail BadOption {
    message: "--frames has to be N or FIRST-LAST, within {frames_text(script.frames)}",
  }
}

fn chosen_rect(script: Script, option: Str?) -> Rect {
  text = option else return script.canvas
  if notation.read_rect(text) is some(rect) and script.canvas.contains(rect) { return rect }
  fail BadOption { message: "--region has to be WxH+X+Y, within {rect_text(script.canvas)}" }
}
