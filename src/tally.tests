import ./fixtures { assess_plain, is_close }

type Small = Int where -9 <= it <= 9
type Activity = pump | generate | idle | gap

test "a shared cycle has its own account, and isn't added to its maneuvers'" {
  assessed = assess_plain([0, 150, 50, 200], "0,1,Start\n1,3,Run\n")
  [shared, own] = accounts(assessed.cycles) else panic("there are two accounts")
  expect shared.is_shared() and shared.maneuvers == [0, 1] and shared.total.cycles == 0.5
  expect is_close(shared.total.damage, 4e-6)
  expect not own.is_shared() and own.maneuvers == [1] and own.total.cycles == 1.0
  expect is_close(own.total.damage, 1e-6)
}

// The second at which a cycle's span ends, from the samples alone. The way back is followed until
// it's at or past the cycle's first point, and then for as far as it goes on before it turns.
fn span_end_of(cycle: Cycle, stresses: [Int]) -> Int {
  (start, end) = (cycle.start / 1_000_000, cycle.end / 1_000_000)
  if cycle.kind == :half { return end }

  back = (stresses[start] - stresses[end]).sign()
  var closing = end
  while back * stresses[closing] < back * stresses[start] { closing += 1 }
  for at in closing + 1..stresses.size {
    if back * stresses[at] < back * stresses[closing] { break }
    if stresses[at] != stresses[closing] { closing = at }
  }

  closing
}

// Each step is a second, with what the machine did in it and the stress at its end.
test "each cycle is charged once, to just the maneuvers it spans" (
  first: (Activity, Small),
  rest: List<(Activity, Small)>,
) {
  var steps: List<(Activity, Small)> = [first], log = ""
  steps.extend(rest)
  for at, (activity, _) in steps {
    if activity != :gap { log.add("{at},{at + 1},{activity}\n") }
  }

  var stresses: List<Int> = [0]
  stresses.extend(steps.map(step => Int(step.1)))
  assessed = assess_plain(stresses, log)

  var expected = Map<List<Text>, F64>()
  for cycle in assessed.cycles {
    var names = List<Text>()
    for (activity, _) in steps[cycle.start / 1_000_000..span_end_of(cycle, stresses)] {
      names.push_unique(if activity == :gap { "(not logged)" } else { "{activity}" })
    }

    expected.get_or_insert(names.sorted(), 0.0) += cycle.damage
  }

  found = accounts(assessed.cycles)
  expect found.size == expected.size
  for account in found {
    names = account.maneuvers.map(maneuver => assessed.timeline.names[maneuver]).sorted()
    expect expected.get(names) == account.total.damage
  }

  expect is_close(found.sum(account => account.total.damage), assessed.damage)
}
