// The folder that frames are saved in. No other module writes files.
import io
import ./image { Image }
import ./netpbm
import ./notation { Frame, rect_text }
import ./rect { Rect }
import ./shot { BadInput, Shot }

pub type OutputFolder { path: Path, canvas: Rect }

// Refuses a folder that holds any source, since a frame could replace it.
pub fn OutputFolder.open(path: Path, shot: Shot) -> OutputFolder {
  for node in shot.graph.nodes {
    if node.recipe is :load(file) and io.is_within(shot.source_path(file), path) {
      fail BadInput { message: "the output folder mustn't hold a source, but it would hold {file}" }
    }
  }

  io.make_folders(path)
  OutputFolder { path, canvas: shot.script.canvas }
}

pub fn OutputFolder.save(self, frame: Frame, image: Image) {
  io.save(@frame_path(frame, image.rect), netpbm.encode(image))
}

// A part of a frame has its rectangle in its name, so that it can't be taken for the whole.
fn OutputFolder.frame_path(self, frame: Frame, rect: Rect) -> Path {
  part = if rect == @canvas { "" } else { ".{rect_text(rect)}" }
  name = "{frame.zero_pad(4)}{part}.ppm"
  "{@path}/{name}"
}
