// Why equal factors scale every row alike, and why larger ones can't round a year's damage down.
part of year

proof fn scaled_alike(rows: [Row], factors: [F64], times: F64) {
  require times >= 0.0
  require every factor in factors { identical(factor, times) }
  require every row in rows { is_scaled(row, factors) }

  claim identical(rows.sum(row => row.damage.least), rows.sum(row => row.recorded * times))
  claim identical(rows.sum(row => row.damage.most), rows.sum(row => row.recorded * times))

  if rows.size > 0 { scaled_alike(rows[..rows.size - 1], factors, times) }
}

spec fn is_no_less(after: Range, before: Range) -> Bool {
  not (after.least < 0.0)
    and not (after.most < 0.0)
    and not (before.least < 0.0)
    and not (before.most < 0.0)
    and not (after.least < before.least)
    and not (after.most < before.most)
}

proof fn no_negative_damage(cycles: [Cycle]) {
  require every cycle in cycles { not (cycle.damage < 0.0) }
  claim not (cycles.sum(cycle => cycle.damage) < 0.0)

  if cycles.size > 0 { no_negative_damage(cycles[..cycles.size - 1]) }
}

proof fn product_grows(recorded: F64, less: F64, more: F64) {
  require not (recorded < 0.0) and 0.0 <= less <= more
  claim not (recorded * more < recorded * less)
    and not (recorded * less < 0.0)
    and not (recorded * more < 0.0)
}

proof fn sum_grows(a: F64, b: F64, more_a: F64, more_b: F64) {
  require not (more_a < a) and not (more_b < b)
  require not (a < 0.0) and not (b < 0.0)
  claim not (more_a + more_b < a + b)

  if not [a, b, more_a, more_b].any(term => term.is_nan()) { prove a + b <= more_a + b }
}

proof fn row_grows(before: Row, after: Row, less: [F64], more: [F64]) {
  require less.size == more.size and every at in 0..less.size { 0.0 <= less[at] <= more[at] }
  require before.source == after.source and identical(before.recorded, after.recorded)
  require not (before.recorded < 0.0) and is_scaled(before, less) and is_scaled(after, more)
  claim is_no_less(after.damage, before.damage)

  match before.source {
    :own(at) => product_grows(before.recorded, less[at], more[at])
    :shared(peak, valley) => {
      product_grows(before.recorded, min(less[peak], less[valley]), min(more[peak], more[valley]))
      product_grows(before.recorded, max(less[peak], less[valley]), max(more[peak], more[valley]))
    }
  }
}

proof fn total_grows(before: [Row], after: [Row]) {
  require before.size == after.size
  require every at in 0..before.size { is_no_less(after[at].damage, before[at].damage) }

  claim has_no_sign(before.sum(row => row.damage.least))
    and has_no_sign(before.sum(row => row.damage.most))
  claim has_no_sign(after.sum(row => row.damage.least))
    and has_no_sign(after.sum(row => row.damage.most))
  claim not (after.sum(row => row.damage.least) < before.sum(row => row.damage.least))
  claim not (after.sum(row => row.damage.most) < before.sum(row => row.damage.most))

  if before.size > 0 {
    last = before.size - 1
    total_grows(before[..last], after[..last])
    sum_grows(
      before[..last].sum(row => row.damage.least),
      before[last].damage.least,
      after[..last].sum(row => row.damage.least),
      after[last].damage.least,
    )
    sum_grows(
      before[..last].sum(row => row.damage.most),
      before[last].damage.most,
      after[..last].sum(row => row.damage.most),
      after[last].damage.most,
    )
  }
}

spec fn has_no_sign(number: F64) -> Bool { not (number < 0.0) and not identical(number, -0.0) }

proof fn life_shrinks(less: F64, more: F64) {
  require has_no_sign(less) and has_no_sign(more) and not (more < less)
  claim not (1.0 / more > 1.0 / less)
}
