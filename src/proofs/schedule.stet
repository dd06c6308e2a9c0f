// Why instructions that take turns give events that are on time, in order and safe.
part of schedule

pub proof fn nothing_is_due_before_the_trigger(track: Track, time: Fraction, delay: Fraction) {
  require time.top() >= 0, delay.is_at_most(track.lead_in)
  claim track.nearest_tick(time, delay.value()) >= 0

  prove track.lead_in.value().plus(time.value()).minus(delay.value()).top >= 0
}

proof fn turns_can_be_played(track: Track, placed: [Placed]) {
  require take_turns(placed), every each in placed { track.is_well_timed(each) }

  spec events = placed.flat_map(each => each.events())
  claim can_be_played(events) and every event in events { track.is_sent_on_time(event) }
  claim if placed.last() is some(last) {
    every event in events { event.tick <= last.ends().1.tick }
  }

  if placed.last() is some(last) {
    spec before = placed[..placed.size - 1]
    turns_can_be_played(track, before)
  }
}

proof fn turns_act_in_order(track: Track, placed: [Placed]) {
  require track.none_catches_up(placed)
  require every each in placed { not track.catches_up(each.ends().1, each.ends().0) }

  spec events = placed.flat_map(each => each.events())
  claim track.act_in_order(events)
  claim if placed.last() is some(last) {
    events.size > 0 and identical(events[events.size - 1], last.ends().1)
  }

  if not placed.is_empty() { turns_act_in_order(track, placed[..placed.size - 1]) }
}

proof fn events_are_safe(channel: Channel, placed: [Placed]) {
  require every each in placed { each.is_safe_on(channel) }
  claim every event in placed.flat_map(each => each.events()) { event.is_safe_on(channel) }

  if not placed.is_empty() { events_are_safe(channel, placed[..placed.size - 1]) }
}

proof fn edges_act_in_order(track: Track, earlier: Event, later: Event) {
  require track.is_sent_on_time(earlier), track.is_sent_on_time(later)
  require exact.whole(1)
    .over(track.clock.hertz.value())
    .is_at_most(later.time.value().minus(earlier.time.value()))
  claim not track.catches_up(later, earlier) and earlier.effect < later.effect

  clock.a_tick_apart_keeps_order(
    track.clock,
    track.lead_in.value(),
    (earlier.time.value(), later.time.value()),
    (exact.whole(0), exact.whole(0)),
  )
  clock.a_tick_apart_keeps_order(
    track.clock,
    track.lead_in.value(),
    (earlier.time.value(), later.time.value()),
    (track.delay_of(earlier), track.delay_of(later)),
  )
}

proof fn course_keeps_timing(track: Track, first: Event, last: Event, course: Course) {
  spec opening = Event { ..first, course }
  claim track.is_sent_on_time(opening) == track.is_sent_on_time(first)
  claim track.catches_up(last, opening) == track.catches_up(last, first)
}

proof fn same_instructions_are_accounted_for(
  track: Track,
  placed: [Placed],
  sorted: [Instruction],
  instructions: [Instruction],
  values: Values,
) {
  require every at in 0..sorted.size { track.accounts_for(placed, sorted[at], values) }
  require every given in instructions {
    any each in sorted { identical(each, given) }
  }

  claim every given in instructions { track.accounts_for(placed, given, values) }
}
