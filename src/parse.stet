// Reads a script: a `size` line, a `frames` line, and then one step on each line.
import ./notation { Frames, Offset }
import ./script { Hold, Op, Script, Step, StepId }

pub data ScriptError { line: Int, message: Text }

// A line that isn't blank, without its comment.
data Line { number: Int, words: List<Str> }

// The steps so far, by name.
type Names = Map<Text, StepId>

table Verb | form: Str {
  source   | "source FILE"
  shift    | "shift STEP by X,Y [moving X,Y]"
  blur     | "blur STEP by RADIUS"
  mask     | "mask STEP by MATTE"
  layer    | "layer TOP over BOTTOM"
  hold     | "hold STEP frames FIRST-LAST [every N]"
}

pub fn parse(text: Str) -> Script {
  lines = lines_of(text)
  if lines.size < 3 {
    message = "a script needs a size, its frames and at least one step"
    fail ScriptError { line: lines.last()?.number else 1, message }
  }

  ["size", size] = lines[0].words else fail lines[0].error("expected: size WIDTHxHEIGHT")
  canvas = notation.read_size(size) else fail lines[0].misfit(size, "a size, such as 64x36")
  ["frames", range] = lines[1].words else fail lines[1].error("expected: frames FIRST-LAST")
  frames = lines[1].frames(range)

  var steps = List<Step>(), names = Names()
  for line in lines[2..] {
    [name, "=", verb, ..] = line.words else fail line.error("expected: NAME = OPERATION ...")
    if not is_name(name) {
      fail line.misfit(name, "a name of letters, digits and underscores")
    }

    if names.has(name) { fail line.error("there's already a step named {name}") }
    op = line.op(verb, names, frames)
    names[name] = steps.size
    steps.push(Step { name, op })
  }

  Script { canvas, frames, steps }
}

fn lines_of(text: Str) -> List<Line> {
  var lines = List<Line>()
  for index, line in text.trim_prefix("\u{feff}").lines() {
    words = line.cut_text("//").0.words().list()
    if not words.is_empty() { lines.push(Line { number: index + 1, words }) }
  }

  lines
}

// Returns the name of each step whose line isn't in the earlier script, word for word. It's none if
// the two scripts only differ in comments and spacing.
pub fn rewritten_steps(earlier: Str, text: Str) -> List<Text>? {
  old_lines = lines_of(earlier).map(line => line.words.join(" "))
  lines = lines_of(text).map(line => line.words.join(" "))
  if lines == old_lines { return none }
  known = Set.of(old_lines)
  var names = List<Text>()
  for line in lines {
    if line.cut_text(" = ") is (name, some(_)) and not known.has(line) { names.push(name) }
  }

  names
}

fn is_name(word: Str) -> Bool {
  word.bytes.all(c => c.is_letter() or c.is_digit() or c == '_')
}

fn Line.op(self, word: Str, names: Names, shot: Frames) -> Op {
  verb = Verb.from_name(word) else fail @misfit(word, "source, shift, blur, mask, layer or hold")
  match @words[2..] {
    ["source", file] => :source(@file(file))
    ["shift", input, "by", start] =>
      :shift(@step(input, names), @offset(start), Offset { x: 0, y: 0 })
    ["shift", input, "by", start, "moving", per_frame] =>
      :shift(@step(input, names), @offset(start), @offset(per_frame))
    ["blur", input, "by", radius] => :blur(
      @step(input, names),
      notation.read_number(radius) else fail @misfit(radius, "a radius from 0 to 999999"),
    )
    ["mask", input, "by", matte] => :mask(@step(input, names), @step(matte, names))
    ["layer", top, "over", bottom] => :layer(@step(top, names), @step(bottom, names))
    ["hold", input, "frames", range] => :hold(@step(input, names), @hold(range, none, shot))
    ["hold", input, "frames", range, "every", length] =>
      :hold(@step(input, names), @hold(range, length, shot))
    else => fail @error("expected: NAME = {verb.form}")
  }
}

fn Line.step(self, name: Str, names: Names) -> StepId {
  names.get(name) else fail @error("no step above this line is named {name}")
}

fn Line.file(self, name: Str) -> Text {
  if name.has(0) or name.split('/').any(part => part is "" | "." | "..") {
    fail @misfit(name, "a file within the script's folder")
  }

  if name.bytes.split_where(c => c != '#').count(run => not run.is_empty()) > 1 {
    fail @misfit(name, "just one run of # for the frame's number")
  }

  name
}

fn Line.offset(self, word: Str) -> Offset {
  notation.read_offset(word) else fail @misfit(word, "an offset, such as 3,-4")
}

fn Line.frames(self, word: Str) -> Frames {
  notation.read_frames(word) else fail @misfit(word, "frames, such as 1-24")
}

// With no length, the first of the frames stays up through them all.
fn Line.hold(self, range: Str, length_word: Str?, shot: Frames) -> Hold {
  frames = @frames(range)
  if not shot.contains(frames) {
    fail @misfit(range, "frames within {notation.frames_text(shot)}")
  }

  word = length_word else return Hold { frames, length: frames.last - frames.first + 1 }
  if notation.read_number(word) is some(length) and length >= 1 { return Hold { frames, length } }
  fail @misfit(word, "a count of frames from 1 to 999999")
}

fn Line.error(self, message: Str) -> ScriptError { ScriptError { line: @number, message } }

fn Line.misfit(self, word: Str, expected: Str) -> ScriptError {
  @error("expected {expected}, but found {word}")
}
