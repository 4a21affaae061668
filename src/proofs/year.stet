// Why equal factors scale every row alike, and why larger ones can't round a year's damage down.
part of year

proof fn scaled_alike(
  rows: [Row],
  cycles: [Cycle],
  log: Timeline,
  repeats: [Bounds],
  common_factor: F64,
) {
  require every bounds in repeats {
    identical(bounds.least, common_factor) and identical(bounds.most, common_factor)
  }

  require repeats.size == cycles.size
  require every row in rows {
    identical(row.damage, added_up(members_of(row.source, cycles, log), cycles, repeats))
  }

  claim identical(
    rows.sum(row => row.damage.least),
    rows.sum(row => scaled_by(row.source, cycles, log, common_factor)),
  )
  claim identical(rows.sum(row => row.damage.most), rows.sum(row => row.damage.least))

  if rows.size > 0 {
    scaled_alike(rows[..rows.size - 1], cycles, log, repeats, common_factor)
    members_scaled_alike(
      members_of(rows[rows.size - 1].source, cycles, log),
      cycles,
      repeats,
      common_factor,
    )
  }
}

proof fn members_scaled_alike(
  members: [Int],
  cycles: [Cycle],
  repeats: [Bounds],
  common_factor: F64,
) {
  spec alike = members.sum(at => cycles[at].damage * common_factor)

  require repeats.size == cycles.size and every at in members { 0 <= at < cycles.size }
  require every bounds in repeats {
    identical(bounds.least, common_factor) and identical(bounds.most, common_factor)
  }

  claim identical(members.sum(at => cycles[at].damage * repeats[at].least), alike)
  claim identical(members.sum(at => cycles[at].damage * repeats[at].most), alike)

  if members.size > 0 {
    members_scaled_alike(members[..members.size - 1], cycles, repeats, common_factor)
  }
}

spec fn is_no_less(after: Bounds, before: Bounds) -> Bool {
  not (after.least < 0.0)
    and not (after.most < 0.0)
    and not (before.least < 0.0)
    and not (before.most < 0.0)
    and not (after.least < before.least)
    and not (after.most < before.most)
}

proof fn product_grows(recorded: F64, less: F64, more: F64) {
  require not (recorded < 0.0) and 0.0 <= less <= more
  claim not (recorded * more < recorded * less)
    and not (recorded * less < 0.0)
    and not (recorded * more < 0.0)
}

proof fn sum_grows(a: F64, b: F64, more_a: F64, more_b: F64) {
  require not (more_a < a) and not (more_b < b)
  require not (a < 0.0) and not (b < 0.0)
  claim not (more_a + more_b < a + b)

  if not [a, b, more_a, more_b].any(term => term.is_nan()) { prove a + b <= more_a + b }
}

spec fn is_no_smaller(high: Bounds, low: Bounds) -> Bool {
  0.0 <= low.least <= high.least and 0.0 <= low.most <= high.most
}

proof fn factors_grow(
  cycle: Cycle,
  log: Timeline,
  less: Duty,
  more: Duty,
  before: [F64],
  after: [F64],
  low: Bounds,
  high: Bounds,
) {
  require every maneuver in 0..log.names.size {
    is_at_least(more.plans.get(maneuver), less.plans.get(maneuver))
  }

  require before.size == after.size
    and every at in 0..before.size { 0.0 <= before[at] <= after[at] }
  require are_its_repeats(low, cycle, log, less, before)
    and are_its_repeats(high, cycle, log, more, after)

  claim is_no_smaller(high, low)

  // Both duties plan the same maneuvers by runs, so the cycle goes by the same ones under each.
  prove every maneuver in 0..before.size {
    goes_by(cycle, maneuver, log, less) == goes_by(cycle, maneuver, log, more)
  }
}

proof fn row_grows(members: [Int], cycles: [Cycle], low: [Bounds], high: [Bounds]) {
  require low.size == cycles.size and high.size == cycles.size
  require every at in members { 0 <= at < cycles.size }
  require every at, cycle in cycles {
    not (cycle.damage < 0.0) and is_no_smaller(high[at], low[at])
  }

  claim is_no_less(added_up(members, cycles, high), added_up(members, cycles, low))

  if members.size > 0 {
    (earlier, last) = (members[..members.size - 1], members[members.size - 1])
    (before, after) = (added_up(earlier, cycles, low), added_up(earlier, cycles, high))
    damage = cycles[last].damage
    row_grows(earlier, cycles, low, high)
    product_grows(damage, low[last].least, high[last].least)
    product_grows(damage, low[last].most, high[last].most)
    sum_grows(before.least, damage * low[last].least, after.least, damage * high[last].least)
    sum_grows(before.most, damage * low[last].most, after.most, damage * high[last].most)
  }
}

proof fn total_grows(before: [Row], after: [Row]) {
  require before.size == after.size
  require every at in 0..before.size { is_no_less(after[at].damage, before[at].damage) }

  claim has_no_sign(before.sum(row => row.damage.least))
    and has_no_sign(before.sum(row => row.damage.most))
  claim has_no_sign(after.sum(row => row.damage.least))
    and has_no_sign(after.sum(row => row.damage.most))
  claim not (after.sum(row => row.damage.least) < before.sum(row => row.damage.least))
  claim not (after.sum(row => row.damage.most) < before.sum(row => row.damage.most))

  if before.size > 0 {
    last = before.size - 1
    total_grows(before[..last], after[..last])
    sum_grows(
      before[..last].sum(row => row.damage.least),
      before[last].damage.least,
      after[..last].sum(row => row.damage.least),
      after[last].damage.least,
    )
    sum_grows(
      before[..last].sum(row => row.damage.most),
      before[last].damage.most,
      after[..last].sum(row => row.damage.most),
      after[last].damage.most,
    )
  }
}

spec fn has_no_sign(number: F64) -> Bool { not (number < 0.0) and not identical(number, -0.0) }

proof fn life_shrinks(less: F64, more: F64) {
  require has_no_sign(less) and has_no_sign(more) and not (more < less)
  claim not (1.0 / more > 1.0 / less)
}
