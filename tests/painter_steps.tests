// Paints the frames that the generated steps of steps.tests draw.

import cellgrid { Colors, Screen }
import random
import ./model { Model }
import ./session { Session }
import ./steps { Scale, Step, draw_frames, take_step }
import ./terminal { Fill }

// Paints what each list of steps draws, with now and then a terminal that something else wrote to.
fn paint_frames(frames: [List<Step>], scale: Scale, colors: Colors, edit rng: random.Rng) {
  width = scale.widths[0]
  var screen = Screen.new(width, 4), model = Model.new(width, 4)
  var session = Session.new(screen, Fill.all[rng.below(2)], colors)
  for steps in frames {
    (width_before, height_before) = (screen.width, screen.height)
    for step in steps { take_step(step, scale, edit rng, edit screen, edit model) }
    if not screen.has_size(width_before, height_before) {
      session.spoil(screen)
    } else if rng.below(20) == 0 {
      session.spoil(screen)
      session.painter.forget()
    }

    hide_cursor = rng.below(4) == 0
    session.paint(screen, hide_cursor)
    expect session.paint(screen, hide_cursor) == ""
  }
}

test "a terminal shows each frame" (frames: List<List<Step>>, colors: Colors, seed: u32) {
  set_time_limit(120s)
  var rng = random.new(seed)
  paint_frames(frames, :small, colors, edit rng)
}

test "it still does after a long session, and on long rows with text of every kind" {
  set_time_limit(120s)
  (frame_count, scale) = each((2000, Scale.small), (300, Scale.large))
  var rng = random.new(1)
  paint_frames(draw_frames(frame_count, edit rng), scale, each(Colors.all), edit rng)
}
