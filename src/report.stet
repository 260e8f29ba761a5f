// The tables and sentences that say what's computed and what has changed.
import unicode
import ./affected { Patches }
import ./graph { Graph }
import ./notation { Frame, Frames, frames_text, rect_text }
import ./plan { Need }
import ./rect { Rect }
import ./region { Region }
import ./script { Script }
import ./update { Findings }

// One row of a table, which stands for evenly spaced frames that have the same rectangles.
data Row { name: Text, frames: Frames, spacing: Int = 1, rects: Text }

// Lists the rectangles that each step computes, from the output back to the sources. A picture that
// several frames share is listed once, under the first of them.
pub fn work(script: Script, graph: Graph, needs: [Need]) -> Text {
  var by_step = List.filled(script.steps.size, List<Row>())
  for id, node in graph.nodes {
    add_row(edit by_step[node.step], script.steps[node.step].name, node.frame, needs[id].region)
  }

  layout("step", by_step.reversed().flat_map(rows => rows))
}

// Lists the affected rectangles of each output frame.
pub fn affected_output(script: Script, regions: [read Region]) -> Text {
  name = script.steps[script.steps.size - 1].name
  var rows = List<Row>()
  for at, frame in script.frames.list() { add_row(edit rows, name, frame, regions[at]) }

  if rows.is_empty() { "No output is affected.\n\n" } else { layout("affected", rows) }
}

// Says why an update redoes what it does.
pub fn explanation(findings: Findings) -> Text {
  match findings {
    :unusable(:no_record) => "The folder has no usable record, so everything is rendered.\n\n"
    :unusable(:new_size) => "The script has changed, so everything is rendered.\n\n"
    :compared(changes) => changed_script(changes.steps)
      + changed_sources(changes.patches)
      + lost_frames(changes.lost_frames)
  }
}

fn changed_script(rewritten: List<Text>?) -> Text {
  steps = rewritten else return ""
  if steps.is_empty() { return "The script has changed.\n\n" }
  "The script has changed: {steps.join(" ")}\n\n"
}

fn changed_sources(patches: Patches) -> Text {
  if patches.is_empty() { return "No source has changed.\n\n" }
  var cells: List<List<Text>> = [["changed", "rectangles"]]
  for file, region in patches { cells.push([file, region_text(region)]) }
  unicode.format_table(cells, []) + "\n"
}

fn lost_frames(count: Int) -> Text {
  if count == 0 { return "" }
  "{count.with_noun("frame is", "frames are")} missing or altered, and so rendered whole.\n\n"
}

pub fn summary(needs: [Need], full: [Need]) -> Text {
  part = pixel_count(needs)
  whole = pixel_count(full)
  percent = (100.0 * F64(part) / F64(whole)).to_fixed(1)
  "{"{part}".with_commas()} of the {"{whole}".with_commas()} pixels that a full render computes ({percent}%)"
}

fn pixel_count(needs: [Need]) -> i128 {
  var total: i128 = 0
  for need in needs { total += need.region.area() }
  total
}

fn add_row(edit rows: List<Row>, name: Str, frame: Frame, region: Region) {
  if region.is_empty() { return }
  rects = region_text(region)
  if edit rows.last() is some(row) and row.rects == rects {
    gap = frame - row.frames.last
    if row.frames.first == row.frames.last or gap == row.spacing {
      row.frames.last = frame
      row.spacing = gap
      return
    }
  }

  rows.push(Row { name, frames: Frames { first: frame, last: frame }, rects })
}

fn region_text(region: Region) -> Text {
  region.rects.sorted_by(rect => (rect.top, rect.left)).map(rect => rect_text(rect)).join(" ")
}

fn Row.frames_text(self) -> Text {
  if @spacing == 1 { return frames_text(@frames) }
  if @frames.first + @spacing == @frames.last { return "{@frames.first}, {@frames.last}" }
  "{frames_text(@frames)} every {@spacing}"
}

// Each table ends with a blank line.
fn layout(heading: Str, rows: [Row]) -> Text {
  if rows.is_empty() { return "" }
  var cells: List<List<Text>> = [[heading, "frames", "rectangles"]]
  for row in rows { cells.push([row.name, row.frames_text(), row.rects]) }
  unicode.format_table(cells, []) + "\n"
}

test "frames with the same rectangles share a row" {
  region = Region.of(Rect.sized(2, 2))
  var rows = List<Row>()
  for frame in [1, 2, 3, 5, 7, 9, 10, 20] { add_row(edit rows, "a", Frame(frame), region) }
  expect rows.map(row => row.frames_text()) == ["1-3", "5-9 every 2", "10, 20"]
}
