// Every piece of an address is a pattern: a row of slots that each hold one byte. A known piece
// fixes all of its bytes. A number, an escape or an identifier leaves some open, and the code says
// which member of the slot's class each one is.

pub type CharClass =
  | digit
  | nonzero_digit
  | lower_hex
  | upper_hex
  | lower
  | upper
  | lower_or_digit
  | upper_or_digit
  | letter_or_digit
  | base64_url
  | not_ascii
  | octal_digit
  | lower_c_or_d
  | upper_c_or_d
  | lower_8_to_b
  | upper_8_to_b

pub type Slot = exactly(u8) | one_of(CharClass)
pub type Pattern = List<Slot>

fn CharClass.has(self, c: u8) -> Bool {
  match self {
    :digit => c is '0'..='9'
    :nonzero_digit => c is '1'..='9'
    :lower_hex => c is '0'..='9' | 'a'..='f'
    :upper_hex => c is '0'..='9' | 'A'..='F'
    :lower => c is 'a'..='z'
    :upper => c is 'A'..='Z'
    :lower_or_digit => c is '0'..='9' | 'a'..='z'
    :upper_or_digit => c is '0'..='9' | 'A'..='Z'
    :letter_or_digit => c is '0'..='9' | 'A'..='Z' | 'a'..='z'
    :base64_url => c is '0'..='9' | 'A'..='Z' | 'a'..='z' | '-' | '_'
    :not_ascii => c >= 0x80
    :octal_digit => c is '0'..='7'
    :lower_c_or_d => c is 'c' | 'd'
    :upper_c_or_d => c is 'C' | 'D'
    :lower_8_to_b => c is '8' | '9' | 'a' | 'b'
    :upper_8_to_b => c is '8' | '9' | 'A' | 'B'
  }
}

pub const every_byte: List<u8> = List.filled_by(256, i => u8(i))
const class_members = CharClass.all.map(class => every_byte.filter(c => class.has(c)))

// For each byte, a bit for each class that has it.
const class_bits =
  every_byte.map(c => { CharClass.all.sum(class => Int(class.has(c)) << Int(class)) })

// The members are in ascending order.
pub fn CharClass.members(self) -> [u8] { class_members[Int(self)] }

pub fn Slot.accepts(self, c: u8) -> Bool {
  match self {
    :exactly(only) => c == only
    :one_of(class) => (class_bits[c] >> Int(class)) & 1 == 1
  }
}

pub fn literal(text: [u8]) -> Pattern { text.map(c => Slot.exactly(c)) }

pub fn run_of(class: CharClass, size: Size) -> Pattern { List.filled(size, Slot.one_of(class)) }

// Finds all the patterns that a text begins with. It's a trie, in which a byte may follow several
// branches.
pub type Matcher {
  nodes: List<Node>,
  first_nodes: List<List<u32>>,  // For each byte, the root's children that accept it.
}

type Node { branches: List<Branch> = [], patterns: List<u32> = [] }
type Branch { slot: Slot, node: u32 }

// An empty pattern is never found.
pub fn Matcher.new(patterns: [Pattern]) -> Matcher {
  var nodes: List<Node> = [Node {}]
  for index, pattern in patterns {
    var at: u32 = 0
    for slot in pattern {
      if nodes[at].branches.first_where(branch => branch.slot == slot) is some(branch) {
        at = branch.node
      } else {
        child = u32(nodes.size)
        nodes[at].branches.push(Branch { slot, node: child })
        nodes.push(Node {})
        at = child
      }
    }

    nodes[at].patterns.push(u32(index))
  }

  first_nodes = every_byte.map(c => {
    nodes[0].branches.filter(branch => branch.slot.accepts(c)).map(branch => branch.node)
  })

  Matcher { nodes, first_nodes }
}

// Returns the patterns' indexes, in no special order.
pub fn Matcher.prefixes_of(self, text: [u8]) -> List<u32> {
  var found = List<u32>()
  if text.first() is some(c) {
    for node in @first_nodes[c] { @collect(node, text[1..], edit found) }
  }

  found
}

fn Matcher.collect(self, node: u32, rest: [u8], edit found: List<u32>) {
  for index in @nodes[node].patterns { found.push(index) }
  c = rest.first() else return
  for branch in @nodes[node].branches {
    if branch.slot.accepts(c) { @collect(branch.node, rest[1..], edit found) }
  }
}
