// The lemmas behind the claims in doubts.stet.
part of doubts

proof fn products_keep_order(a: Int, b: Int, c: Int, d: Int) {
  require 0 <= a <= b and 0 <= c <= d
  claim a * c <= b * d
}

proof fn roots_keep_order(a: Int, b: Int) {
  require b >= 0 and a * a <= b * b
  claim a <= b
}

// Two steps, of these lengths at most, go no further than their sum.
proof fn steps_add_up(x: Int, y: Int, first: Int, u: Int, v: Int, second: Int) {
  require first >= 0 and x * x + y * y <= first * first
  require second >= 0 and u * u + v * v <= second * second
  claim (x + u) * (x + u) + (y + v) * (y + v) <= (first + second) * (first + second)

  spec dot = x * u + y * v
  spec cross = x * v - y * u

  // So the dot product is at most the product of the two lengths.
  prove dot * dot + cross * cross == (x * x + y * y) * (u * u + v * v)
  products_keep_order(x * x + y * y, first * first, u * u + v * v, second * second)
  roots_keep_order(dot, first * second)
}

// If a track's bird could get to a later call from one reading, it could from all those before.
proof fn earlier_readings_agree(
  call: Reading,
  readings: [Reading],
  at: Size,
  assumptions: Assumptions,
) {
  require at < readings.size and keeps_to_speed(readings, assumptions.max_speed)
  require at == 0 or readings[at].time <= call.time
  claim if is_in_reach(call, readings[at], assumptions) {
    every own in readings[..at] { is_in_reach(call, own, assumptions) }
  }

  if at == 0 or not is_in_reach(call, readings[at], assumptions) { return }
  spec from = readings[at - 1]
  spec via = readings[at]
  steps_add_up(
    via.position.x - from.position.x,
    via.position.y - from.position.y,
    assumptions.max_speed * (via.time - from.time),
    call.position.x - via.position.x,
    call.position.y - via.position.y,
    assumptions.max_speed * (call.time - via.time) + 2 * assumptions.reading_error,
  )
  earlier_readings_agree(call, readings, at - 1, assumptions)
}
