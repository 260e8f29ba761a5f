// Reads the printed tables back as a user would. It calls none of the program's logic.
import ./model { Spot }

// Returns each pixel in the table with this heading, as often as it's listed, in order. The table
// of changed files has no frames, so its pixels get frame 0.
pub fn pixels(printed: Str, heading: Str) -> List<Spot> {
  var spots = List<Spot>()
  for block in printed.split_text("\n\n") {
    lines = block.lines()
    if not block.starts_with("{heading}  ") { continue }
    for line in lines[1..] {
      cells = line.split_text("  ").map(cell => cell.trim()).filter(cell => not cell.is_empty())
      shown = if heading == "changed" { [0] } else { frames(cells[1]) }
      for rect in cells[cells.size - 1].words() {
        [width, height, left, top] = numbers(
          rect.replace("x", " ").replace("+", " ").replace("-", " -")
        ) else panic("{rect} isn't a rectangle")
        for frame in shown {
          for y in top..top + height {
            for x in left..left + width { spots.push((cells[0], frame, x, y)) }
          }
        }
      }
    }
  }

  spots.sorted()
}

// Reads "7", "7, 12", "7-12" or "7-13 every 2". A range has to land on its last frame.
fn frames(cell: Str) -> List<Int> {
  if not cell.has('-') { return numbers(cell.replace(",", "")) }
  (range, spacing) = cell.cut_text(" every ")
  [first, last, step] =
    numbers("{range.replace("-", " ")} {spacing else "1"}") else panic("{cell} isn't frames")
  expect (last - first) % step == 0
  List.filled_by((last - first) / step + 1, i => first + i * step)
}

fn numbers(text: Str) -> List<Int> {
  text.words().map(word => word.to_int() else panic("{word} isn't a number"))
}

// Returns the two pixel counts in "This takes 399 of the 80,544 pixels".
pub fn counts(printed: Str) -> List<Int> {
  summary = printed.cut_text("This takes").1 else panic("there's no summary")
  numbers(summary.cut_text("pixels").0.replace("of the", "").replace(",", ""))
}
