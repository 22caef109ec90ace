// Lemmas for the claims in figure.stet.
part of figure

proof fn strings_without(joints: [Joint], removed: Size) {
  require removed < joints.size, not joints[removed].has_string

  claim string_names(joints[..removed] + joints[removed + 1..]) == string_names(joints)
}

proof fn same_strings(a: [Joint], b: [Joint]) {
  require a.size == b.size
  require every at in 0..a.size {
    a[at].name == b[at].name and a[at].has_string == b[at].has_string
  }

  claim string_names(a) == string_names(b)

  if a.size > 0 { same_strings(a[..a.size - 1], b[..b.size - 1]) }
}

// Each weight is on the heir, on the removed joint, or on another that's before or after the heir.
proof fn weights_split(influences: [Influence], removed: Size, heir: Size) {
  require heir != removed

  claim influences.sum(item => item.weight)
    == influences.sum(item => if item.joint == heir { item.weight } else { 0 })
      + influences.sum(item => if item.joint == removed { item.weight } else { 0 })
      + influences
        .filter(other => other.joint < heir and other.joint != removed)
        .sum(item => item.weight)
      + influences
        .filter(other => other.joint > heir and other.joint != removed)
        .sum(item => item.weight)
}

// A joint's weight is kept by the filter for its side of the heir, and is in neither otherwise.
proof fn weight_after_filters(influences: [Influence], removed: Size, heir: Size, joint: Int) {
  require joint != removed

  claim weight_in(influences.filter(other => other.joint < heir and other.joint != removed), joint)
    == if joint < heir { weight_in(influences, joint) } else { 0 }
  claim weight_in(influences.filter(other => other.joint > heir and other.joint != removed), joint)
    == if joint > heir { weight_in(influences, joint) } else { 0 }
}

proof fn weight_after_renumbering(
  before: [Influence],
  after: [Influence],
  removed: Size,
  joint: Int,
) {
  require after.size == before.size
  require every at in 0..before.size {
    before[at].joint == old_place(after[at].joint, removed)
      and before[at].weight == after[at].weight
  }

  claim weight_in(after, joint) == weight_in(before, old_place(joint, removed))
}

// Looking up the joints that a trimmed point follows finds the weights that were kept.
proof fn same_weights(before: [Influence], kept: [Influence], after: [Influence]) {
  require is_ascending(before), every influence in kept { before.has(influence) }
  require after.size == kept.size, every at in 0..kept.size { after[at].joint == kept[at].joint }

  claim every at in 0..kept.size { weight_in(before, after[at].joint) == kept[at].weight }
  claim after.sum(item => weight_in(before, item.joint)) == kept.sum(item => item.weight)

  if kept.size > 0 {
    same_weights(before, kept[..kept.size - 1], after[..kept.size - 1])
  }
}
