// Adds up damage by maneuver. A shared cycle is in one account, for the set of maneuvers it spans.
part proofs/tally

import ./assessment { Cycle }
import ./blame
import ./timeline { Maneuver }

pub data Total { cycles: F64, damage: F64 }
pub data Account { maneuvers: List<Maneuver>, total: Total }

pub fn Account.is_shared(self) -> Bool { blame.is_shared(@maneuvers) }

// The most damaging account comes first.
pub fn accounts(cycles: [Cycle]) -> List<Account> {
  // Each cycle has just one account, which is the one for its own set of maneuvers.
  claim every cycle in cycles {
    result.count(account => account.maneuvers == cycle.maneuvers) == 1
  }

  // An account's total is of those cycles, each once, and of no others.
  claim every account in result {
    is_total_of(account.total, cycles.filter(cycle => cycle.maneuvers == account.maneuvers))
  }

  // The chart blames the first, and puts the last ones together if it runs out of room.
  claim every j in 0..result.size {
    every i in 0..j { not (result[i].total.damage < result[j].total.damage) }
  }

  keys = cycles.map(cycle => cycle.maneuvers)
  groups = group(keys)
  var found = List<Account>()
  for maneuvers, members in groups {
    invariant every cycle in cycles {
      found.count(account => account.maneuvers == cycle.maneuvers)
        == if _rest.has(cycle.maneuvers) { 0 } else { 1 }
    }

    invariant every account in found {
      is_total_of(account.total, cycles.filter(cycle => cycle.maneuvers == account.maneuvers))
    }

    prove identical(
      members.map(at => cycles[at]),
      cycles.filter(cycle => cycle.maneuvers == maneuvers),
    ) by {
      prove every n in 0..=keys.size {
        identical(
          range_list(0, n).filter(at => keys[at] == maneuvers).map(at => cycles[at]),
          cycles[..n].filter(cycle => cycle.maneuvers == maneuvers),
        )
      }
    }

    found.push(Account { maneuvers, total: total_of(cycles, members) })
  }

  found.sort_by(account => -account.total.damage)
  found
}

// Returns the positions at which each key is found.
pub fn group<K: Key + Copy>(keys: [K]) -> Map<K, List<Size>> {
  // Each position is listed under its own key, just once, and under no other.
  claim every at in 0..keys.size {
    result.get(keys[at]) is some(members) and members.count(member => member == at) == 1
  }

  claim every key, members in result {
    every member in members { member < keys.size and keys[member] == key }
  }

  // No group is empty, and each is in order, which fixes how its floats are added up.
  claim every key, members in result {
    members.size > 0 and members == range_list(0, keys.size).filter(at => keys[at] == key)
  }

  var groups = Map<K, List<Size>>()
  for next, key in keys {
    invariant every at in 0..next {
      groups.get(keys[at]) is some(members) and members.count(member => member == at) == 1
    }

    invariant every other, members in groups {
      every member in members { member < next and keys[member] == other }
    }

    invariant every other, members in groups {
      members.size > 0 and members == range_list(0, next).filter(at => keys[at] == other)
    }

    groups.get_or_insert(key, []).push(next)
  }

  groups
}

// Whether there are some cycles, and this is what they add up to.
pub spec fn is_total_of(total: Total, cycles: [Cycle]) -> Bool {
  cycles.size > 0
    and identical(total.cycles, cycles.sum(cycle => cycle.kind.cycles()))
    and identical(total.damage, cycles.sum(cycle => cycle.damage))
}

pub fn total_of(cycles: [Cycle], members: [Size]) -> Total {
  proved require members.size > 0 and every at in members { at < cycles.size }
  claim is_total_of(result, members.map(at => cycles[at]))

  proof members_add_up(cycles, members)
  Total {
    cycles: members.sum(at => cycles[at].kind.cycles()),
    damage: members.sum(at => cycles[at].damage),
  }
}
