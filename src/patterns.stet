// Every piece of an address is a pattern: a row of slots that each hold one byte. A known piece
// fixes all of its bytes. A number, an escape or an identifier leaves some open, and the code says
// which member of the slot's class each one is.
part proofs/patterns

pub type CharClass =
  | digit
  | nonzero_digit
  | lower_hex
  | upper_hex
  | lower
  | upper
  | lower_or_digit
  | upper_or_digit
  | letter_or_digit
  | base64_url
  | not_ascii
  | octal_digit
  | lower_c_or_d
  | upper_c_or_d
  | lower_8_to_b
  | upper_8_to_b

pub type Slot = exactly(u8) | one_of(CharClass)
pub type Pattern = List<Slot>

fn CharClass.has(self, c: u8) -> Bool {
  match self {
    :digit => c is '0'..='9'
    :nonzero_digit => c is '1'..='9'
    :lower_hex => c is '0'..='9' | 'a'..='f'
    :upper_hex => c is '0'..='9' | 'A'..='F'
    :lower => c is 'a'..='z'
    :upper => c is 'A'..='Z'
    :lower_or_digit => c is '0'..='9' | 'a'..='z'
    :upper_or_digit => c is '0'..='9' | 'A'..='Z'
    :letter_or_digit => c is '0'..='9' | 'A'..='Z' | 'a'..='z'
    :base64_url => c is '0'..='9' | 'A'..='Z' | 'a'..='z' | '-' | '_'
    :not_ascii => c >= 0x80
    :octal_digit => c is '0'..='7'
    :lower_c_or_d => c is 'c' | 'd'
    :upper_c_or_d => c is 'C' | 'D'
    :lower_8_to_b => c is '8' | '9' | 'a' | 'b'
    :upper_8_to_b => c is '8' | '9' | 'A' | 'B'
  }
}

pub const every_byte: List<u8> = List.filled_by(256, i => u8(i))
const class_members = CharClass.all.map(class => every_byte.filter(c => class.has(c)))

// For each byte, a bit for each class that has it.
const class_bits =
  every_byte.map(c => { CharClass.all.sum(class => Int(class.has(c)) << Int(class)) })

// The members are in ascending order.
pub fn CharClass.members(self) -> [u8] {
  claim never panics
  claim 1 <= result.size <= 256

  class_members[Int(self)]
}

pub spec fn Slot.can_hold(self, c: u8) -> Bool {
  match self {
    :exactly(only) => c == only
    :one_of(class) => class.members().has(c)
  }
}

pub fn Slot.accepts(self, c: u8) -> Bool {
  claim never panics
  claim result == @can_hold(c)

  proof tables_agree()
  match self {
    :exactly(only) => c == only
    :one_of(class) => (class_bits[c] >> Int(class)) & 1 == 1
  }
}

// Whether the text begins with bytes that the pattern's slots can hold.
pub spec fn begins_with(text: [u8], pattern: [Slot]) -> Bool {
  pattern.size <= text.size and every i in 0..pattern.size { pattern[i].can_hold(text[i]) }
}

pub fn literal(text: [u8]) -> Pattern { text.map(c => Slot.exactly(c)) }

pub fn run_of(class: CharClass, size: Size) -> Pattern { List.filled(size, Slot.one_of(class)) }

// Finds all the patterns that a text begins with. It's a trie, in which a byte may follow several
// branches.
pub type Matcher {
  nodes: List<Node>,
  first_nodes: List<List<u32>>,  // For each byte, the root's children that accept it.
  pub readonly patterns: ProofOnly<List<Pattern>>,
  paths: ProofOnly<List<List<Slot>>>,  // For each node, the slots that lead to it.
  trails: ProofOnly<List<List<u32>>>,  // For each pattern, the nodes that it leads through.
}
  claim has_only(@nodes, @paths, @patterns)
  claim has_all(@nodes, @trails, @patterns)
  claim @first_nodes.size == 256
  claim every c in 0..256 { are_children_for(@first_nodes[c], @nodes[0], u8(c)) }

type Node { branches: List<Branch> = [], patterns: List<u32> = [] }
type Branch { slot: Slot, node: u32 }

// An empty pattern is never found.
pub fn Matcher.new(patterns: [Pattern]) -> Matcher {
  // So that a u32 can number the nodes.
  require patterns.size <= 1 << 24, every pattern in patterns { pattern.size < 256 }

  claim never panics
  claim terminates
  claim result.patterns == patterns

  var nodes: List<Node> = [Node {}]
  spec var paths: List<List<Slot>> = [[]]
  spec var trails: List<List<u32>> = []
  for index, pattern in patterns {
    // The trie has the patterns so far, and nothing else.
    invariant has_only(nodes, paths, patterns) and has_all(nodes, trails, patterns[..index])

    var at: u32 = 0
    spec var trail: List<u32> = [0]
    for depth, slot in pattern {
      invariant has_only(nodes, paths, patterns) and has_all(nodes, trails, patterns[..index])
      invariant is_trail(nodes, trail, pattern[..depth]) and trail[depth] == at
      invariant paths[at] == pattern[..depth] and nodes.size <= 1 + 255 * index + depth

      spec before = nodes
      child = child_of(edit nodes, at, slot)
      proof growth_keeps_all(before, nodes, trails, patterns[..index])
      spec paths = if nodes.size > before.size { paths + [paths[at] + [slot]] } else { paths }
      spec trail = trail + [child]
      at = child
    }

    nodes[at].patterns.push(u32(index))
    spec trails = trails + [trail]
  }

  first_nodes = List.filled_by(256, c => nodes[0].children_for(u8(c)))
  Matcher {
    nodes,
    first_nodes,
    patterns: proof_only(patterns),
    paths: proof_only(paths),
    trails: proof_only(trails),
  }
}

// Adds the child if there's none.
fn child_of(edit nodes: List<Node>, parent: u32, slot: Slot) -> u32 {
  require parent < nodes.size < 1 << 32

  claim never panics
  claim has_grown(old nodes, nodes) and nodes[parent].branches.has(Branch { slot, node: result })
  claim nodes == old nodes
    or result == old nodes.size
      and nodes == (old nodes).with_item_at(parent, nodes[parent]) + [Node {}]
      and nodes[parent].patterns == (old nodes)[parent].patterns
      and nodes[parent].branches == (old nodes)[parent].branches + [Branch { slot, node: result }]

  if nodes[parent].branches.first_where(branch => branch.slot == slot) is some(branch) {
    return branch.node
  }

  child = u32(nodes.size)
  nodes[parent].branches.push(Branch { slot, node: child })
  nodes.push(Node {})
  child
}

fn Node.children_for(self, c: u8) -> List<u32> {
  claim are_children_for(result, self, c)

  @branches.filter(branch => branch.slot.accepts(c)).map(branch => branch.node)
}

// Whether the text begins with the pattern that has this index.
pub spec fn Matcher.matches(self, index: Int, text: [u8]) -> Bool {
  0 <= index < @patterns.size and @patterns[index].size > 0 and begins_with(text, @patterns[index])
}

// Returns the patterns' indexes, in no special order.
pub fn Matcher.prefixes_of(self, text: [u8]) -> List<u32> {
  claim never panics except ["deep recursion"]
  claim terminates
  claim every index in result { @matches(index, text) }
  claim every index in 0..@patterns.size {
    if @matches(index, text) { result.has(u32(index)) }
  }

  var found = List<u32>()
  if text.first() is some(c) {
    prove are_children_for(@first_nodes[c], @nodes[0], c)
    for i, node in @first_nodes[c] {
      invariant every index in 0..@patterns.size {
        if @matches(index, text) and @first_nodes[c][..i].has(@trails[index][1]) {
          found.has(u32(index))
        }
      }

      @collect(node, text, 1, edit found)
    }
  }

  found
}

// Adds the matches at this node and below it. The text's first `depth` bytes have led here.
fn Matcher.collect(self, node: u32, text: [u8], depth: Size, edit found: List<u32>) {
  proved require node < @nodes.size and depth == @paths[node].size and depth >= 1
  proved require begins_with(text, @paths[node])
  decreases text.size - depth

  claim never panics except ["deep recursion"]
  claim terminates
  claim every index in old found { found.has(index) }
  claim every index in found { (old found).has(index) or @matches(index, text) }
  claim every index in 0..@patterns.size {
    if @matches(index, text) and @trails[index].get(depth) == node { found.has(u32(index)) }
  }

  for i, index in @nodes[node].patterns {
    invariant found == old found + @nodes[node].patterns[..i]

    found.push(index)
  }

  c = text.get(depth) else return
  for i, branch in @nodes[node].branches {
    invariant every index in @nodes[node].patterns { found.has(index) }
    invariant every index in 0..@patterns.size {
      if @matches(index, text)
          and @patterns[index].size > depth
          and @nodes[node].branches[..i].has(Branch {
            slot: @patterns[index][depth],
            node: @trails[index][depth + 1],
          }) {
        found.has(u32(index))
      }
    }

    if branch.slot.accepts(c) { @collect(branch.node, text, depth + 1, edit found) }
  }
}
