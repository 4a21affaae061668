// Why each key has one group, and why adding that up by its positions adds up its cycles.
part of tally

proof fn members_add_up(cycles: [Cycle], members: [Size]) {
  require every at in members { at < cycles.size }

  claim identical(
    members.sum(at => cycles[at].kind.cycles()),
    members.map(at => cycles[at]).sum(cycle => cycle.kind.cycles()),
  )
  claim identical(
    members.sum(at => cycles[at].damage),
    members.map(at => cycles[at]).sum(cycle => cycle.damage),
  )

  if members.size > 0 { members_add_up(cycles, members[..members.size - 1]) }
}

proof fn listed_once<K: Exact + Equal>(keys: [K], key: K) {
  require every j in 0..keys.size {
    every i in 0..j { keys[i] != keys[j] }
  }

  claim keys.count(other => other == key) == if keys.has(key) { 1 } else { 0 }

  if keys.size > 0 { listed_once(keys[..keys.size - 1], key) }
}
