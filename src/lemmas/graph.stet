part of graph

pub proof fn last_step_is_frame(graph: Graph, script: Script, frame: Frame) {
  require graph.unrolls(script), script.frames.has(frame)
  claim is_frame(graph.nodes, graph.cell(script.steps.size - 1, frame), script, frame)

  last = script.steps.size - 1
  prove every footage: Footage, channel: Channel, x: Int, y: Int {
    level(graph.nodes, footage, graph.cell(last, frame), channel, x, y)
      == step_level(script, footage, last, frame, channel, x, y)
  } by {
    node_matches_step(graph, script, footage, last, frame, channel, x, y)
  }
}

// A step's node has the step's pixels. This and the next two follow the recursion of `level`.
proof fn node_matches_step(
  graph: Graph,
  script: Script,
  footage: Footage,
  step: StepId,
  frame: Frame,
  channel: Channel,
  x: Int,
  y: Int,
) {
  require graph.unrolls(script), step < script.steps.size, script.frames.has(frame)
  decreases (step, 0, 0)
  claim level(graph.nodes, footage, graph.cell(step, frame), channel, x, y)
    == step_level(script, footage, step, frame, channel, x, y)

  age = frame - script.frames.first
  cell_is_right(graph, script, step, frame)
  match script.steps[step].op {
    :source(_) => {}
    :shift(input, start, per_frame) => {
      dx = start.x + per_frame.x * age
      dy = start.y + per_frame.y * age
      node_matches_step(graph, script, footage, input, frame, channel, x - dx, y - dy)
    }
    :blur(input, radius) => {
      side = 2 * radius + 1
      block_matches_step(
        graph,
        script,
        footage,
        input,
        frame,
        channel,
        x - radius,
        y - radius,
        side,
        side,
      )
    }
    :mask(input, matte) => {
      node_matches_step(graph, script, footage, input, frame, channel, x, y)
      node_matches_step(graph, script, footage, matte, frame, :red, x, y)
      node_matches_step(graph, script, footage, matte, frame, :green, x, y)
      node_matches_step(graph, script, footage, matte, frame, :blue, x, y)
    }
    :layer(top, bottom) => {
      node_matches_step(graph, script, footage, top, frame, channel, x, y)
      node_matches_step(graph, script, footage, top, frame, :alpha, x, y)
      node_matches_step(graph, script, footage, bottom, frame, channel, x, y)
    }
    :hold(input, hold) =>
      node_matches_step(graph, script, footage, input, hold.shown_at(frame), channel, x, y)
  }
}

proof fn block_matches_step(
  graph: Graph,
  script: Script,
  footage: Footage,
  step: StepId,
  frame: Frame,
  channel: Channel,
  left: Int,
  top: Int,
  width: Int,
  height: Int,
) {
  require graph.unrolls(script), step < script.steps.size, script.frames.has(frame)
  decreases (step, 2, width)
  claim block_sum(graph.nodes, footage, graph.cell(step, frame), channel, left, top, width, height)
    == step_block_sum(script, footage, step, frame, channel, left, top, width, height)

  if width > 0 {
    block_matches_step(graph, script, footage, step, frame, channel, left, top, width - 1, height)
    strip_matches_step(graph, script, footage, step, frame, channel, left + width - 1, top, height)
  }
}

proof fn strip_matches_step(
  graph: Graph,
  script: Script,
  footage: Footage,
  step: StepId,
  frame: Frame,
  channel: Channel,
  x: Int,
  top: Int,
  height: Int,
) {
  require graph.unrolls(script), step < script.steps.size, script.frames.has(frame)
  decreases (step, 1, height)
  claim strip_sum(graph.nodes, footage, graph.cell(step, frame), channel, x, top, height)
    == step_strip_sum(script, footage, step, frame, channel, x, top, height)

  if height > 0 {
    strip_matches_step(graph, script, footage, step, frame, channel, x, top, height - 1)
    node_matches_step(graph, script, footage, step, frame, channel, x, top + height - 1)
  }
}

// A node is only passed on from one frame to the next, so this goes back a frame at a time.
proof fn node_is_shared(graph: Graph, script: Script, step: StepId, one: Frame, later: Frame) {
  require graph.unrolls(script), script.frames.first <= one <= later <= script.frames.last
  require is_same_picture(script, step, one, later)
  decreases (step, later - one)
  claim graph.cell(step, one) == graph.cell(step, later)

  if one < later {
    previous = Frame(later - 1)
    cell_is_right(graph, script, step, previous)

    // The later frame's node follows the script, just as the previous one's does.
    cell_is_right(graph, script, step, later)
    is_same_between(script, step, one, previous, later)
    node_is_shared(graph, script, step, one, previous)
    match script.steps[step].op {
      :source(_) => {}
      :shift(input, _, _) | :blur(input, _) => node_is_shared(graph, script, input, previous, later)
      :mask(first, second) | :layer(first, second) => {
        node_is_shared(graph, script, first, previous, later)
        node_is_shared(graph, script, second, previous, later)
      }
      :hold(input, hold) =>
        node_is_shared(graph, script, input, hold.shown_at(previous), hold.shown_at(later))
    }
  }
}

proof fn cell_is_right(graph: Graph, script: Script, step: StepId, frame: Frame) {
  require graph.unrolls(script), step < script.steps.size, script.frames.has(frame)

  spec age = frame - script.frames.first
  claim is_right_node(
    script,
    graph.nodes,
    graph.sheet[..age],
    graph.sheet[age][..step],
    graph.cell(step, frame),
  )
}

// A picture never comes back once it has gone, since time never runs backward through a hold.
proof fn is_same_between(script: Script, step: StepId, one: Frame, middle: Frame, later: Frame) {
  require one <= middle <= later, is_same_picture(script, step, one, later)
  decreases step
  claim is_same_picture(script, step, one, middle) and is_same_picture(script, step, middle, later)

  match script.steps[step].op {
    :source(_) => {}
    :shift(input, _, _) | :blur(input, _) => is_same_between(script, input, one, middle, later)
    :mask(first, second) | :layer(first, second) => {
      is_same_between(script, first, one, middle, later)
      is_same_between(script, second, one, middle, later)
    }
    :hold(input, hold) => is_same_between(
      script,
      input,
      hold.shown_at(one),
      hold.shown_at(middle),
      hold.shown_at(later),
    )
  }
}
