// Why one leg stays at least as slow as another.

part of legs

// Leg `b` starts no faster than `a`, has moved at least as far, and has steps that keep it slower.
// A leg that starts from nothing is at its limit at any lower level, whatever its step.
pub proof fn is_no_faster(a: Leg, level_a: Level, b: Leg, level_b: Level) {
  require a.start <= b.start, a.limit_ms <= b.limit_ms, level_a + a.lead <= level_b + b.lead
  require a.step_up <= b.step_up, a.step_down >= b.step_down or a.start == 0
  claim a.time_at(level_a) <= b.time_at(level_b)

  steps_a = level_a + a.lead
  steps_b = level_b + b.lead
  if steps_a >= 0 {
    mul_monotonic(steps_a, steps_b, a.step_up)
    mul_monotonic(a.step_up, b.step_up, steps_b)
  } else if steps_b < 0 and a.start > 0 {
    mul_monotonic(steps_a, steps_b, a.step_down)
    mul_monotonic(b.step_down, a.step_down, -steps_b)
  }
}
