// What a Matcher's trie has to be like, for it to find just the patterns that match.
part of patterns

proof fn tables_agree() {
  claim every class in 0..class_members.size {
    every c in 0..256 {
      ((class_bits[c] >> class) & 1 == 1) == class_members[class].has(u8(c))
    }
  }
}

// Each branch adds its slot to the path, and a node lists only patterns that are its path.
spec fn has_only(nodes: [Node], paths: [List<Slot>], patterns: [Pattern]) -> Bool {
  nodes.size >= 1
    and paths.size == nodes.size
    and paths[0].size == 0
    and every at in 0..nodes.size {
      every branch in nodes[at].branches {
        branch.node < nodes.size and paths[branch.node] == paths[at] + [branch.slot]
      }
    }
    and every at in 0..nodes.size {
      every index in nodes[at].patterns { index < patterns.size and patterns[index] == paths[at] }
    }
}

// Whether there's a branch for each slot, from the root through these nodes.
spec fn is_trail(nodes: [Node], trail: [u32], slots: [Slot]) -> Bool {
  trail.size == slots.size + 1
    and trail[0] == 0
    and every i in 0..trail.size { trail[i] < nodes.size }
    and every i in 0..slots.size {
      nodes[trail[i]].branches.has(Branch { slot: slots[i], node: trail[i + 1] })
    }
}

// Each pattern leads to a node that lists it.
spec fn has_all(nodes: [Node], trails: [List<u32>], patterns: [Pattern]) -> Bool {
  trails.size == patterns.size and patterns.size <= 1 << 32 and every index in 0..patterns.size {
    is_trail(nodes, trails[index], patterns[index])
      and nodes[trails[index][patterns[index].size]].patterns.has(u32(index))
  }
}

// Whether all that the old nodes had is still there.
spec fn has_grown(before: [Node], after: [Node]) -> Bool {
  before.size <= after.size
    and every at in 0..before.size {
      every branch in before[at].branches { after[at].branches.has(branch) }
    }
    and every at in 0..before.size {
      every index in before[at].patterns { after[at].patterns.has(index) }
    }
}

proof fn growth_keeps_all(before: [Node], after: [Node], trails: [List<u32>], patterns: [Pattern]) {
  require has_grown(before, after), has_all(before, trails, patterns)

  claim has_all(after, trails, patterns)
}

spec fn are_children_for(children: [u32], parent: Node, c: u8) -> Bool {
  every branch in parent.branches {
    if branch.slot.can_hold(c) { children.has(branch.node) }
  }
    and every child in children {
      any branch in parent.branches { branch.node == child and branch.slot.can_hold(c) }
    }
}
