// These tie the gaps that the code compares to the distances that the claims do.

part of track

pub proof fn gaps_are_in_order(a: Track, at_a: Int, b: Track, at_b: Int, place: Int) {
  require a.span == b.span and 0 <= place <= a.span

  claim if a.gap(at_a, place).is_wider_than(b.gap(at_b, place)) {
    rules.is_as_far_off(a, at_a, b, at_b, place)
  } else {
    rules.is_as_far_off(b, at_b, a, at_a, place)
  }

  a_units = rules.units_off(a, at_a, place)
  b_units = rules.units_off(b, at_b, place)
  scaled_order(a_units * b.length(), b_units * a.length(), a.span)
}

proof fn scaled_order(x: Int, y: Int, scale: Int) {
  claim if scale > 0 {
    (x * scale >= y * scale) == (x >= y) and (x * scale <= y * scale) == (x <= y)
  }
}

pub proof fn further_still(
  a: Track,
  at_a: Int,
  b: Track,
  at_b: Int,
  c: Track,
  at_c: Int,
  place: Int,
) {
  claim if rules.is_as_far_off(a, at_a, b, at_b, place)
      and rules.is_as_far_off(b, at_b, c, at_c, place) {
    rules.is_as_far_off(a, at_a, c, at_c, place)
  }
}
