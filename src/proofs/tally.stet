// Why adding up a group by its positions is the same as adding up its cycles.
part of tally

proof fn members_add_up(cycles: [Cycle], members: [Size]) {
  require every at in members { at < cycles.size }

  claim identical(
    members.sum(at => cycles[at].kind.cycles()),
    members.map(at => cycles[at]).sum(cycle => cycle.kind.cycles()),
  )
  claim identical(
    members.sum(at => cycles[at].damage),
    members.map(at => cycles[at]).sum(cycle => cycle.damage),
  )

  if members.size > 0 { members_add_up(cycles, members[..members.size - 1]) }
}
