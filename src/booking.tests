fn booked(start: Int, end: Int, delay: Int = 0) -> Booking {
  Booking { sent: Span { start: start - delay, end: end - delay }, effect: Span { start, end } }
}

test "bookings may touch, but not overlap" {
  expect find_conflict([]) is none
  expect find_conflict([booked(0, 5), booked(5, 6), booked(6, 9)]) is none
  expect find_conflict([booked(0, 5), booked(5, 7), booked(6, 9)]) == 2
  expect find_conflict([booked(5, 6), booked(5, 6)]) == 1
}

test "a booking with no ticks may come before or after another, but not once it has begun" {
  expect find_conflict([booked(0, 5), booked(5, 5), booked(5, 5), booked(5, 6)]) is none
  tick = each(0..5)
  expect find_conflict([booked(0, 5), booked(tick, tick)]) == 1
}

test "a slow command may not overtake the one before it" {
  expect find_conflict([booked(10, 11, delay: 1), booked(13, 14, delay: 3)]) is none
  expect find_conflict([booked(10, 11, delay: 1), booked(13, 14, delay: each(4, 9))]) == 1
}

test "commands that are sent apart may not take effect together" {
  expect find_conflict([booked(10, 11, delay: 5), booked(10, 11, delay: 1)]) == 1
}
