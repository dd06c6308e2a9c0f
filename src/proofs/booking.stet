// Why no tick is booked twice if no conflict is found.
part of booking

spec fn Span.covers(self, tick: Int) -> Bool { @start <= tick < @end }

pub proof fn no_tick_is_booked_twice(bookings: [Booking], one: Int, other: Int, tick: Int) {
  require every at in 1..bookings.size {
    bookings[at - 1].effect.start <= bookings[at].effect.start
  }

  require 0 <= one < other < bookings.size
  claim if find_conflict(bookings) is none {
    not (bookings[one].sent.covers(tick) and bookings[other].sent.covers(tick))
      and not (bookings[one].effect.covers(tick) and bookings[other].effect.covers(tick))
  }
}
