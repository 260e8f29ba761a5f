// The part of a shot that `plan` or `render` is asked for, by --step, --frames and --region.
import ./notation { Frames, frames_text, rect_text }
import ./plan { Need }
import ./project { Project }
import ./rect { Rect }
import ./script { Script, StepId }
import ./shot { Shot }

// An option that's malformed, or doesn't suit the script.
pub data BadOption { message: Text }

// `needs` is the plan for the rectangle of those frames.
pub type Selection {
  pub readonly project: read Project,
  output: Output,
  pub readonly frames: Frames,
  pub readonly rect: Rect,
  pub readonly needs: List<Need>,
}

// An earlier step has a shot of its own, which ends with it.
type Output = last_step | earlier_step(Shot)

pub fn Selection.new(project: Project, step: Str?, frames: Str?, region: Str?) -> Selection {
  from project

  claim if succeeds {
    identical(result.project, project) and result.ends_with(step)
  }

  // It only fails for an option that's refused.
  claim fails == (chosen_step failed _ or chosen_frames failed _ or chosen_rect failed _)

  // The plan is for just the chosen frames and rectangle.
  claim if succeeds {
    (last chosen_frames(_, _) returned chosen_ones and chosen_ones == result.frames)
      and (last chosen_rect(_, _) returned chosen and chosen == result.rect)
      and any Shot.plan(_, wanted_frames, wanted_rect) returned planned {
        planned == result.needs and wanted_frames == result.frames and wanted_rect == result.rect
      }
  }

  script = project.shot.script
  at = chosen_step(script, step)
  output: Output = if at == script.steps.size - 1 {
    :last_step
  } else {
    :earlier_step(project.shot.ending_with(at))
  }

  var selection = Selection {
    project,
    output,
    frames: chosen_frames(script, frames),
    rect: chosen_rect(script, region),
    needs: [],
  }

  selection.needs = selection.shot().plan(selection.frames, selection.rect)
  selection
}

// The shot whose output is the chosen step.
pub fn Selection.shot(self) -> read Shot {
  match @output {
    :last_step => @project.shot
    :earlier_step(shot) => shot
  }
}

pub spec fn Selection.ends_with(self, step: Str?) -> Bool {
  @shot().script.is_cut_from(@project.shot.script, step)
}

// Whether it's every pixel of every frame of the last step.
pub fn Selection.is_everything(self) -> Bool {
  script = @project.shot.script
  @output is :last_step and @frames == script.frames and @rect == script.canvas
}

pub fn chosen_step(script: Script, option: Str?) -> StepId {
  // Any step can be named, and nothing else.
  claim fails == (option is some(name) and every step in script.steps { step.name != name })

  name = option else return script.steps.size - 1
  script.steps.find_last_where(step => step.name == name)
    else fail BadOption { message: "the script has no step named {name}" }
}

pub fn chosen_frames(script: Script, option: Str?) -> Frames {
  text = option else return script.frames
  if notation.read_frames(text) is some(frames) and script.frames.contains(frames) { return frames }
  fail BadOption {
    message: "--frames has to be N or FIRST-LAST, within {frames_text(script.frames)}",
  }
}

fn chosen_rect(script: Script, option: Str?) -> Rect {
  text = option else return script.canvas
  if notation.read_rect(text) is some(rect) and script.canvas.contains(rect) { return rect }
  fail BadOption { message: "--region has to be WxH+X+Y, within {rect_text(script.canvas)}" }
}
