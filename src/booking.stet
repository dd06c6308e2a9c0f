// Decides whether two instructions need the same channel at once.
part proofs/booking

// The ticks from `start` up to, but not including, `end`. One with no ticks still has its place, so
// it can lie at either end of another, but not inside it.
pub data Span { start: Int, end: Int } where start <= end

// An instruction has its channel both while its commands are being sent and while they take effect.
// The two differ by more than a shift if a shutter opens and closes at different speeds.
pub data Booking { sent: Span, effect: Span }

pub fn Span.precedes(self, other: Span) -> Bool { @end <= other.start }

// Whether `first` is over before `second` begins, both at the device and at the atoms.
spec fn is_over_before(first: Booking, second: Booking) -> Bool {
  first.sent.end <= second.sent.start and first.effect.end <= second.effect.start
}

// Takes one channel's bookings in the order in which they take effect. Returns the position of one
// that conflicts with the booking before it. One with no ticks may not go ahead of its turn.
pub fn find_conflict(bookings: [Booking]) -> Int? {
  require every at in 1..bookings.size {
    bookings[at - 1].effect.start <= bookings[at].effect.start
  }

  claim match result {
    some(at) => 1 <= at < bookings.size
      and not is_over_before(bookings[at - 1], bookings[at])
      and (bookings[at].effect.start == bookings[at].effect.end
        or not is_over_before(bookings[at], bookings[at - 1]))
    none => every later in 0..bookings.size {
      every earlier in 0..later { is_over_before(bookings[earlier], bookings[later]) }
    }
  }

  for at, booking in bookings {
    if at == 0 { continue }
    before = bookings[at - 1]
    if not (before.sent.precedes(booking.sent) and before.effect.precedes(booking.effect)) {
      return at
    }
  }

  none
}
