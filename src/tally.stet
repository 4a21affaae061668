// Adds up cycles by any key, and by maneuver. A shared cycle is in one account, for the set of
// maneuvers that it spans.
part proofs/tally

import ./assessment { Cycle }
import ./blame
import ./timeline { Maneuver }

pub data Total { cycles: F64, damage: F64 }
pub data Account { maneuvers: List<Maneuver>, total: Total }

pub fn Account.is_shared(self) -> Bool { blame.is_shared(@maneuvers) }

// The most damaging account comes first.
pub fn accounts(cycles: [Cycle]) -> List<Account> {
  // Each cycle has just one account, which is the one for its own set of maneuvers.
  claim every cycle in cycles {
    result.count(account => account.maneuvers == cycle.maneuvers) == 1
  }

  // An account's total is of those cycles, each once, and of no others.
  claim every account in result {
    is_total_of(account.total, cycles.filter(cycle => cycle.maneuvers == account.maneuvers))
  }

  // The chart blames the first, and puts the last ones together if it runs out of room.
  claim every j in 0..result.size {
    every i in 0..j { not (result[i].total.damage < result[j].total.damage) }
  }

  var found = groups_by(cycles, cycle => cycle.maneuvers)
    .map(group => Account { maneuvers: group.key, total: group.total })
  found.sort_by(account => -account.total.damage)
  found
}

// The cycles that have one key. `members` are their positions among all the cycles.
pub data Group<K> { key: K, members: List<Size>, total: Total }

// Groups the cycles by a key, and adds up each group.
pub fn groups_by<K: Key + Copy>(cycles: [Cycle], key_of: fn(Cycle) -> K) -> List<Group<K>> {
  // Each cycle has just one group, which is the one for its own key.
  claim every cycle in cycles { result.count(group => group.key == key_of(cycle)) == 1 }

  // A group has those cycles, each once, and no others.
  claim every group in result {
    group.members == range_list(0, cycles.size).filter(at => key_of(cycles[at]) == group.key)
  }

  claim every group in result {
    is_total_of(group.total, cycles.filter(cycle => key_of(cycle) == group.key))
  }

  keys = cycles.map(cycle => key_of(cycle))
  positions = positions_by_key(keys)
  var groups = List<Group<K>>()

  // The map lists each key once, and its loop makes a group for each in that order.
  spec in_order = positions.keys()
  prove every key in keys { in_order.count(other => other == key) == 1 } by {
    listed_once(in_order, key)
  }

  for key, members in take positions {
    invariant groups.map(group => group.key) == in_order[..groups.size]

    invariant every group in groups {
      group.members == range_list(0, cycles.size).filter(at => key_of(cycles[at]) == group.key)
    }

    invariant every group in groups {
      is_total_of(group.total, cycles.filter(cycle => key_of(cycle) == group.key))
    }

    prove identical(
      members.map(at => cycles[at]),
      cycles.filter(cycle => key_of(cycle) == key),
    ) by {
      prove every n in 0..=keys.size {
        identical(
          range_list(0, n).filter(at => keys[at] == key).map(at => cycles[at]),
          cycles[..n].filter(cycle => key_of(cycle) == key),
        )
      }
    }

    groups.push(Group { key, members, total: total_of(cycles, members) })
  }

  prove groups.map(group => group.key) == in_order
  prove every at in 0..cycles.size { groups.count(group => group.key == keys[at]) == 1 }
  groups
}

fn positions_by_key<K: Key + Copy>(keys: [K]) -> Map<K, List<Size>> {
  // Each position is listed under its own key, just once, and under no other.
  claim every at in 0..keys.size {
    result.get(keys[at]) is some(members) and members.count(member => member == at) == 1
  }

  claim every key, members in result {
    every member in members { member < keys.size and keys[member] == key }
  }

  // No group is empty, and each is in order, which fixes how its floats are added up.
  claim every key, members in result {
    members.size > 0 and members == range_list(0, keys.size).filter(at => keys[at] == key)
  }

  var groups = Map<K, List<Size>>()
  for next, key in keys {
    invariant every at in 0..next {
      groups.get(keys[at]) is some(members) and members.count(member => member == at) == 1
    }

    invariant every other, members in groups {
      every member in members { member < next and keys[member] == other }
    }

    invariant every other, members in groups {
      members.size > 0 and members == range_list(0, next).filter(at => keys[at] == other)
    }

    groups.get_or_insert(key, []).push(next)
  }

  groups
}

// Whether there are some cycles, and this is what they add up to.
pub spec fn is_total_of(total: Total, cycles: [Cycle]) -> Bool {
  cycles.size > 0
    and identical(total.cycles, cycles.sum(cycle => cycle.kind.cycles()))
    and identical(total.damage, cycles.sum(cycle => cycle.damage))
}

fn total_of(cycles: [Cycle], members: [Size]) -> Total {
  proved require members.size > 0 and every at in members { at < cycles.size }
  claim is_total_of(result, members.map(at => cycles[at]))

  proof members_add_up(cycles, members)
  Total {
    cycles: members.sum(at => cycles[at].kind.cycles()),
    damage: members.sum(at => cycles[at].damage),
  }
}
