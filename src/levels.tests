test "a steady sound's level may wander by 10 dB, and no more" {
  first = Sound { power: meter.power_at(-60.0), texture: texture.blank() }
  expect Sound { ..first, power: meter.power_at(each(-69.9, -50.1)) }.is_like(first)
  expect not Sound { ..first, power: meter.power_at(each(-70.1, -49.9)) }.is_like(first)
}
