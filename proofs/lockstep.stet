// The lemmas that a Group's claims need.

part of lockstep

// The mover that's furthest out so far stays so, unless the next is out too and has a wider gap.
proof fn Group.compare_gaps(self, next: Size, rival: Size, readings: [Reading]) {
  require rival <= next < @tracks.size == readings.size

  spec (a, at_a) = (@tracks[next], readings[next].position)
  spec (b, at_b) = (@tracks[rival], readings[rival].position)

  claim if @is_furthest_out(rival, readings, next) and not @is_there(next, at_a) {
    is_wider = a.gap(at_a, @destination).is_wider_than(b.gap(at_b, @destination))
    @is_furthest_out(if is_wider { next } else { rival }, readings, next + 1)
  }

  gaps_are_in_order(a, at_a, b, at_b, @destination)

  // If it's as far off as the rival, it's as far off as all that the rival has beaten.
  prove every done in 0..next {
    (c, at_c) = (@tracks[done], readings[done].position)
    rules.is_as_far_off(a, at_a, c, at_c, @destination)
      or not rules.is_as_far_off(a, at_a, b, at_b, @destination)
      or not rules.is_as_far_off(b, at_b, c, at_c, @destination)
  } by {
    // Being as far off carries over from one pair to the next.
    further_still(a, at_a, b, at_b, @tracks[done], readings[done].position, @destination)
  }
}

proof fn Group.ramp_starts_from_last_drives(self) {
  claim every mover, servo in @servos {
    if @last_step is not none and @sent_drive(mover) is some(sent) { sent == servo.drive() }
  }
}
