// A saved state. It owns what was added to each stack between its own marks and the next choice's.
pub data Choice {
  // The heap's size when the choice was saved, less the cells below it that have been collected.
  boundary: Size,

  // Where the bindings that were made after it start in the trail.
  trail_start: Size,

  // Where its roots start among the saved roots.
  roots_start: Size,

  alternative: Int,
}
