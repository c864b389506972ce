// A track under a finger.

part of motion

pub data Hold {
  position: Position,
  // How much of the stretch a finger landed on or an edit left, which is undone pixel for pixel.
  slack: Viewport = 0,
  release: Release,
}

// What a held track will do if it's let go without a fling.
pub type Release =
  // It was at rest and nothing has disturbed it, so it stays even between two snap points.
  | stay
  // It eases to the nearest resting point.
  | settle
  // It goes on to its end. The finger has only paused the following.
  | follow

// If an edit adds to the stretch, or cuts into its slack, all that then shows is slack.
fn Hold.carried_on(self, layout: Layout, upset: Upset) -> Hold {
  proved require upset.is_complete(layout)

  release: Release = if @release != :stay or upset.needs_settling(layout) { :settle } else { :stay }
  stretch = layout.stretch_at(upset.offset)
  if is_beyond(stretch, upset.old_stretch, stretch) or stretch.abs() < @slack {
    return Hold { position: upset.offset, slack: stretch.abs(), release }
  }

  wanted = @position + upset.offset - upset.old_offset
  Hold { ..self, position: position_near(layout, upset.offset, @slack, wanted), release }
}
