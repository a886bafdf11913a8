// How many steps each of these frames brings. Their times are in milliseconds.
fn steps_at(frames: [F64]) -> List<Int> {
  var pace = Pace(0), counts = List<Int>()
  for now in frames {
    _ = pace.add_frame(now, true)
    var count = 0
    while pace.spend_step() { count += 1 }
    counts.push(count)
  }

  counts
}

test "the steps come evenly at 60 or 120 frames a second, though each frame is early or late" {
  frames_per_step = each(1, 2)
  frames = List.filled_by(600, k => F64(k + 1) * 1000 / F64(60 * frames_per_step) + F64(k % 3 - 1))
  expect steps_at(frames)
    == List.filled_by(600, k => if (k + 1) % frames_per_step == 0 { 1 } else { 0 })
}

test "a frame after a minute with none brings only a tenth of a second's steps" {
  expect steps_at([100, 60_100, 60_150]) == [6, 6, 3]
}
