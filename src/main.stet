// The command line of `pixels`.
import cli
import io
import system
import ./deliver { print_frames, save_frames }
import ./notation { Frame, runs_text }
import ./output { OutputFolder, check_folder }
import ./plan { Need }
import ./project { BadInput, Project }
import ./region { Region }
import ./render { Renderer }
import ./report
import ./selection { BadOption, Selection, chosen_frames, chosen_step }
import ./shot { Shot }
import ./update { Update }

// Renders a compositing script, and computes only the pixels that are needed.
type Command =
  | plan(script: cli.File, PlanOptions)  // list the frames and rectangles that each step needs
  | render(script: cli.File, RenderOptions)  // render the shot or any --step, whole or in part
  | affected(script: cli.File, source: Text, AffectedOptions)  // list what a patch would affect
  | update(script: cli.File, UpdateOptions)  // redo just what edits to the script or sources reach

data PlanOptions {
  step: Text?,    // take this step as the output, and not the last
  frames: Text?,  // only these frames, such as 7 or 7-12
  region: Text?,  // only this rectangle, such as 16x8+40+10
}

data RenderOptions {
  step: Text?,     // take this step as the output, and not the last
  frames: Text?,   // only these frames, such as 7 or 7-12
  region: Text?,   // only this rectangle, such as 16x8+40+10
  out: cli.File?,  // save the frames in this folder, and don't print their pixels
}

data AffectedOptions {
  patch: Text,    // the rectangle of the source that changes, such as 4x4+10+2
  frames: Text?,  // the frames of the source that change, if not all
}

data UpdateOptions {
  out: cli.File,  // the folder that the shot was rendered to
  dry_run: Bool,  // list what would be redone, and save nothing
}

Command is cli.Cli
UpdateOptions is cli.Cli { out as "--out FOLDER" }
AffectedOptions is cli.Cli { patch as "--patch WxH+X+Y", frames as "--frames FIRST-LAST" }

RenderOptions is cli.Cli {
  step as "--step NAME",
  frames as "--frames FIRST-LAST",
  region as "--region WxH+X+Y",
  out as "--out FOLDER"
}

PlanOptions is cli.Cli {
  step as "--step NAME", frames as "--frames FIRST-LAST", region as "--region WxH+X+Y"
}

// Nothing is ever removed, renamed or written in place, or saved by way of a folder's name.
// package.stet keeps the saves in src/output.
claim never uses files except [files.read, io.Folder.save, io.Folder.open_or_create, io.Folder.lock]

// A folder is only used once it's been checked against the whole script as it now stands, so frames
// never go in one that holds a source, even one below the chosen step.
claim before OutputFolder.save_file(folder, _, _) { is_checked(folder) }
claim before OutputFolder.read_file(folder, _) { is_checked(folder) }

spec fn is_checked(folder: OutputFolder) -> Bool {
  last Project.open(_, _, _) returned project
    and any OutputFolder.check(held, checked) returned _ {
      identical(held, folder) and identical(checked, project)
    }
}

fn main() -> u8 {
  command = cli.read<Command>("pixels", reject_repeats: true) catch e { return cli.report(e) }
  run(command) catch e {
    return match e {
      BadOption(bad) => io.report(2, "pixels: {system.unquoted_line(bad.message)}")
      BadInput(bad) => io.report(1, "pixels: {system.unquoted_line(bad.message)}")
      io.Error(reason) => io.report(1, "pixels: {reason}")
    }
  }

  0
}

fn run(command: Command) {
  // A Renderer computes no pixel twice, so with only one of them, nor does a command.
  claim Renderer.new.calls.size <= 1

  match command {
    :plan(script, options) => print_plan(open(script), options)
    :render(script, options) => match options.out {
      some(out) => render_to_folder(script, out.path(), options)
      none => render_to_stdout(open(script), options)
    }
    :affected(script, source, options) => print_affected(open(script), source, options)
    :update(script, options) => update_frames(script, options)
  }
}

fn open(script: cli.File) -> Project {
  Project.open(script.path(), script.text(), "{script.setting().parent_folder()}")
}

fn print_plan(project: Project, options: PlanOptions) {
  selection = Selection(project, options.step, options.frames, options.region)
  print_work(selection.shot(), selection.needs)
}

fn render_to_stdout(project: Project, options: RenderOptions) {
  claim before print_frames(selection) { selection.ends_with(options.step) }

  selection = Selection(project, options.step, options.frames, options.region)
  print_frames(selection)
  print_cost(selection)
}

fn render_to_folder(script: cli.File, out: Path, options: RenderOptions) {
  claim before save_frames(selection, _) { selection.ends_with(options.step) }

  refuse_early(open(script), options.step, out)
  folder = OutputFolder.wait_to_save(out)

  // Files may have been edited during the wait.
  project = open(script)
  selection = Selection(project, options.step, options.frames, options.region)
  save_frames(selection, folder)
  leftovers = folder.leftovers(project.shot.script.frames)
  print_cost(selection)
  warn_of_leftovers(leftovers)
}

// A bad step or folder is refused before the wait, and so no folder is made for it.
fn refuse_early(project: Project, step: Str?, out: Path) {
  _ = chosen_step(project.shot.script, step)
  check_folder(out, project)
}

fn print_cost(selection: Selection) {
  io.print_error("Computed {report.summary(selection.needs, selection.shot().full_plan())}.")
}

fn update_frames(script: cli.File, options: UpdateOptions) {
  claim if options.dry_run {
    io.Folder.save never called and io.Folder.open_or_create never called
  }

  out = options.out.path()
  check_folder(out, open(script))
  found = if options.dry_run {
    OutputFolder.wait_to_read(out)
  } else {
    OutputFolder.wait_to_save(out)
  }

  // Files may have been edited during the wait.
  project = open(script)
  folder = take found else return print_first_update(project, out)
  folder.check(project)
  update = Update.prepare(project, folder)
  needs = update.plan()

  // The listing comes last, so that a closed pipe can't cut the update short.
  if not options.dry_run { update.apply(folder, needs) }
  print_update(project.shot, update, needs)
  warn_of_leftovers(folder.leftovers(project.shot.script.frames))
}

// A dry run makes no folder, so if there's none, it lists what an update of an empty one would do.
fn print_first_update(project: Project, out: Path) {
  check_folder(out, project)
  update = Update.prepare(project, none)
  print_update(project.shot, update, update.plan())
}

fn print_update(shot: Shot, update: Update, needs: [Need]) {
  io.write_stdout(
    report.explanation(update.findings) + report.affected_output(shot.script, update.stale())
  )
  print_work(shot, needs)
}

fn warn_of_leftovers(frames: [Frame]) {
  if frames.is_empty() { return }
  io.print_error(
    "pixels: the output folder has frames that aren't in the shot: {runs_text(frames)}"
  )
}

fn print_affected(project: Project, source: Str, options: AffectedOptions) {
  shot = project.shot
  :source(pattern) = shot.script.steps.first_where(step => step.name == source)?.op
    else fail BadOption { message: "the script has no source named {source}" }
  patch = notation.read_rect(options.patch)
    else fail BadOption { message: "--patch has to be WxH+X+Y" }
  frames = chosen_frames(shot.script, options.frames)
  affected = shot.affected_output(project.patches(pattern, frames, patch))
  regions: List<read Region> = affected.map(region => region)
  io.write_stdout(report.affected_output(shot.script, regions))
  print_work(shot, shot.plan_regions(regions))
}

fn print_work(shot: Shot, needs: [Need]) {
  io.write_stdout(report.work(shot.script, shot.graph, needs))
  Console.print("This takes {report.summary(needs, shot.full_plan())}.")
}
