// Why a segment's rows and lanes hold the points that they're meant to.
part of segment

pub spec fn Segment.has_left(self, now: Now) -> Bool {
  opaque
  @has_rows(now, 0, halo)
}

// Whether the first `count` lanes of a row have their points' media.
spec fn has_media(
  media: [Medium],
  from: Int,
  strip_size: Int,
  row: Int,
  own: Media,
  count: Int,
) -> Bool {
  every lane in 0..min(count, lanes) {
    medium = medium_in(media, place(from, strip_size, row, lane))
    identical(own.weight[lane], medium.weight) and identical(own.survival[lane], medium.survival)
  }
}

proof fn zeros_are_blank(blank: Now, from: Int, strip_size: Int) {
  require blank.is_blank()
  claim every row in 0..strip_size + 2 * halo {
    is_row_of(blank, from, strip_size, row, Values {})
  } by {
    prove every lane in 0..lanes { blank.has(place(from, strip_size, row, lane), Value {}) } by {
      scheme.zero_is_outside(blank, place(from, strip_size, row, lane))
    }
  }
}

proof fn zeros_are_outside(now: Now, from: Int, to: Int) {
  require now.is_within(from, to)
  claim every row in 0..halo {
    now.has(from - halo + row, Value {}) and now.has(to + row, Value {})
  } by {
    scheme.zero_is_outside(now, from - halo + row)
  }
}

// The lanes, as a pass sees them if it starts at the row `first`.
spec fn strips_of(now: Now, from: Int, strip_size: Int, first: Int) -> List<Strip> {
  opaque

  claim result.size == lanes
  claim every lane in 0..lanes {
    identical(result[lane], Strip {
      cone: now.cone,
      taken: now.taken,
      first: place(from, strip_size, first, lane),
    })
  }

  range_list(0, lanes).map(lane => Strip {
    cone: now.cone,
    taken: now.taken,
    first: place(from, strip_size, first, lane),
  })
}

proof fn rows_are_strips(segment: Segment, now: Now, first: Int) {
  require segment.has_all(now), 0 <= first <= halo

  spec rows = segment.rows[first..segment.rows.size - first]
  spec strips = strips_of(now, segment.from, segment.strip_size, first)
  claim leapfrog.all_fit(strips, 0, rows, 0, rows.size)
  claim identical(segment.media, now.cone.line.media)
}

proof fn strips_are_rows(segment: Segment, now: Now, first: Int, steps: Int) {
  require 0 <= first <= halo,
    first == halo - 2 * steps,
    identical(segment.media, now.cone.line.media)

  spec rows = segment.rows[first..segment.rows.size - first]
  spec strips = strips_of(now, segment.from, segment.strip_size, first)

  require leapfrog.all_fit(strips, steps, rows, 2 * steps, rows.size - 2 * steps)

  claim segment.has_own(now.after(steps))
}

proof fn level_is_medium(now: Now, from: Int, strip_size: Int, first: Int, weight: F64) {
  require 0 <= first <= halo, is_ground_of(now.cone.line.media, from, strip_size, :level(weight))

  spec strips = strips_of(now, from, strip_size, first)
  spec size = strip_size + 2 * (halo - first)
  claim every row in 0..size { leapfrog.are_weights(strips, row, [weight; lanes]) } by {
    row_has_ground(now, from, strip_size, first, row, :level(weight))
    unfold leapfrog.are_weights(strips, row, [weight; lanes])
  }

  claim every row in 0..size {
    every parts: Row { leapfrog.is_absorbed(strips, row, parts, parts) }
  } by {
    row_has_ground(now, from, strip_size, first, row, :level(weight))
    prove every lane in 0..lanes {
      agrees(
        parts[lane],
        strips[lane].cone.line.medium(strips[lane].first + row).survival * parts[lane],
      )
    } by {
      scheme.equals_agree(
        parts[lane],
        strips[lane].cone.line.medium(strips[lane].first + row).survival * parts[lane],
      )
    }

    unfold leapfrog.is_absorbed(strips, row, parts, parts)
  }
}

proof fn varied_is_medium(now: Now, from: Int, strip_size: Int, first: Int, own: List<Media>) {
  require 0 <= first <= halo,
    strip_size >= 0,
    own.size == strip_size + 2 * halo,
    own.size <= 1 << 48
  require is_ground_of(now.cone.line.media, from, strip_size, :varied(own))

  spec strips = strips_of(now, from, strip_size, first)
  spec media = own[first..own.size - first]
  claim every row in 0..media.size { leapfrog.are_weights(strips, row, media[row].weight) }

  claim every row in 0..media.size {
    every parts: Row {
      leapfrog.is_absorbed(strips, row, parts, times(media[row].survival, parts))
    }
  }
}

proof fn row_has_ground(
  now: Now,
  from: Int,
  strip_size: Int,
  first: Int,
  row: Int,
  ground: Ground,
) {
  require 0 <= first + row < strip_size + 2 * halo,
    is_ground_of(now.cone.line.media, from, strip_size, ground)

  spec strips = strips_of(now, from, strip_size, first)
  claim every lane in 0..lanes {
    is_medium(ground, first + row, lane, strips[lane].cone.line.medium(strips[lane].first + row))
  }
}

proof fn point_is_known(segment: Segment, now: Now, row: Int, lane: Int) {
  require segment.has_all(now), 0 <= row < segment.rows.size, 0 <= lane < lanes
  claim now.has(place(segment.from, segment.strip_size, row, lane), segment.rows[row].get(lane))
}

proof fn ends_are_known(segment: Segment, now: Now) {
  require segment.has_own(now)
  claim every row in 0..halo {
    now.has(segment.from + row, segment.rows[halo + row].get(0))
      and now.has(segment.end() - halo + row, segment.rows[segment.strip_size + row].get(lanes - 1))
  } by {
    unfold segment.has_own(now)
  }
}

// Whether one lane's own points are right, but for those in `from..to`.
spec fn has_strip(
  now: Now,
  first: Int,
  strip_size: Int,
  rows: [Values],
  lane: Int,
  from: Int,
  to: Int,
) -> Bool {
  0 <= lane < lanes and halo + strip_size <= rows.size and every row in halo..halo + strip_size {
    at = place(first, strip_size, row, lane)
    from <= at < to or now.has(at, rows[row].get(lane))
  }
}

proof fn start_writing(segment: Segment, now: Now, next: Now, from: Int, to: Int) {
  require segment.has_all(now), now.carries_over(next, segment.from, segment.end(), from, to)
  claim identical(segment.media, next.cone.line.media)
  claim every lane in 0..lanes {
    has_strip(next, segment.from, segment.strip_size, segment.rows, lane, from, to)
  } by {
    prove every row in halo..halo + segment.strip_size {
      at = place(segment.from, segment.strip_size, row, lane)
      from <= at < to or next.has(at, segment.rows[row].get(lane))
    } by {
      point_is_known(segment, now, row, lane)
    }
  }
}

proof fn scaled_is_row(
  now: Now,
  from: Int,
  strip_size: Int,
  row: Int,
  values: Values,
  factor: F64,
) {
  require is_row_of(now, from, strip_size, row, values), now.can_scale(factor)
  claim is_row_of(now.scaled(factor), from, strip_size, row, scaled(values, factor))

  prove every lane in 0..lanes {
    now.scaled(factor).has(place(from, strip_size, row, lane), scaled(values, factor).get(lane))
  } by {
    scheme.scaling_keeps(now, place(from, strip_size, row, lane), values.get(lane), factor)
  }
}

pub proof fn chain_is_within(segments: [Segment], from: Int, to: Int) {
  require is_chain(segments, from, to)
  claim every segment in segments { from <= segment.from and segment.end() <= to }

  if segments.size > 1 {
    chain_is_within(segments[..segments.size - 1], from, segments[segments.size - 1].from)
  }
}

proof fn density_is_plain(segment: Segment, now: Now, row: Int, lane: Int) {
  spec at = place(segment.from, segment.strip_size, row, lane)

  require segment.has_all(now), halo <= row < halo + segment.strip_size, 0 <= lane < lanes
  require now.can_measure(at, at + 1)

  claim agrees(segment.density(row, lane), now.cone.line.density(now.steps(), at))

  weight = segment.weight(row, lane)

  rows = segment.rows
  scheme.density_agrees(
    now,
    at,
    rows[row - 1].get(lane),
    rows[row].get(lane),
    rows[row + 1].get(lane),
    weight,
  )
}
