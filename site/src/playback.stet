// Moves the flywheel a frame at a time. These keep no state, and call `turn` with each frame's
// degrees, so nothing else may turn the wheel until they've finished or been stopped.
import ./rules/air { run_ms, starting_crank }
import ./rules/angle { Angle, shortest_turn }
import ./rules/debrief { Debrief }
import ./rules/linkage { End }
import ./sound

// Turns the wheel as a hand would, slowing as it arrives.
pub fn wind(from: Angle, to: Angle, turn: fn(Int)) {
  var left = shortest_turn(from, to)
  while left != 0 {
    degrees = left / 6 + left.sign()
    turn(degrees)
    left -= degrees
    _ = await Window.next_frame()
  }
}

// Winds the wheel to where a run starts, and plays the run back, slowing to a halt at its end.
pub fn play(debrief: Debrief, from: Angle, turn: fn(Int)) {
  await wind(from, starting_crank, turn)
  length = F64(debrief.run.shown_ms)
  var crank = starting_crank, played = 0.0, last_frame = await Window.next_frame()
  while played < length {
    now = await Window.next_frame()
    pace = ((length - played) / 500.0).clamp(0.1, 1.0)

    // A hidden tab gets no frames, so a long gap counts as a short one.
    played += pace * min(now - last_frame, 50.0)
    last_frame = now
    next = debrief.run.crank_at(played.to_int_clamped(0, run_ms))
    for end in End.all {
      if debrief.puff(end, crank, next) is some(strength) { sound.puff(strength) }
    }

    turn(shortest_turn(crank, next))
    crank = next
  }
}
