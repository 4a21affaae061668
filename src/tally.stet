// Adds up damage by maneuver. A shared cycle is in one account, for the set of maneuvers it spans.
import ./assessment { Cycle }
import ./timeline { Maneuver }

pub data Total { cycles: F64, damage: F64 }
pub data Account { maneuvers: List<Maneuver>, total: Total }

pub fn Account.is_shared(self) -> Bool { @maneuvers.size > 1 }

// The most damaging account comes first.
pub fn accounts(cycles: [Cycle]) -> List<Account> {
  var found = List<Account>()
  for maneuvers, members in group(cycles.map(cycle => cycle.maneuvers)) {
    found.push(Account { maneuvers, total: total_of(cycles, members) })
  }

  found.sort_by(account => -account.total.damage)
  found
}

// Returns the positions at which each key is found.
pub fn group<K: Key + Copy>(keys: [K]) -> Map<K, List<Size>> {
  // Each position is listed under its own key, just once, and under no other.
  claim every at in 0..keys.size {
    result.get(keys[at]) is some(members) and members.count(member => member == at) == 1
  }

  claim every key, members in result {
    every member in members { member < keys.size and keys[member] == key }
  }

  var groups = Map<K, List<Size>>()
  for next, key in keys {
    invariant every at in 0..next {
      groups.get(keys[at]) is some(members) and members.count(member => member == at) == 1
    }

    invariant every other, members in groups {
      every member in members { member < next and keys[member] == other }
    }

    groups.get_or_insert(key, []).push(next)
  }

  groups
}

pub fn total_of(cycles: [Cycle], members: [Size]) -> Total {
  Total {
    cycles: members.sum(at => cycles[at].kind.cycles()),
    damage: members.sum(at => cycles[at].damage),
  }
}
