// Shows how an address is divided, so that its owner can see which parts are worth removing.
import ./builtins { Kind }
import ./cost
import ./division { Lattice }
import ./model { Model }

type Line { kind: Kind, first: Int, end: Int, cost: Int }

// A line for each piece, and one for the total. Neighboring characters share a line.
pub fn explain(model: Model, address: [u8]) -> Text {
  lattice = Lattice(model, address)
  var lines = List<Line>(), at = 0
  for piece in lattice.cheapest() {
    kind = model.lexicon.entries[piece.symbol].kind
    if kind is not :character or lines.last()?.kind != kind {
      lines.push(Line { kind, first: at, end: at, cost: 0 })
    }

    at += piece.size
    edit line = lines[lines.size - 1]
    line.end = at
    line.cost += piece.cost
  }

  lines.push(Line { kind: :end, first: at, end: at, cost: lattice.end_cost() })

  var text = ""
  for line in lines {
    text.add(row(line.cost, line.kind.name, printable(address[line.first..line.end])))
  }

  text + row(lines.sum(line => line.cost), "bits in all", "")
}

fn row(amount: Int, label: Str, detail: Str) -> Text {
  bits = cost.in_bits(amount).to_fixed(1).pad_start(7)
  if detail.is_empty() { "{bits}  {label}\n" } else { "{bits}  {label.pad_end(10)}  {detail}\n" }
}

// A piece may end in the middle of a UTF-8 character, so all but printable ASCII is shown in hex.
fn printable(bytes: [u8]) -> Text {
  bytes.map(c => if c is ' '..='~' { "{Char(c)}" } else { "\\x{Int(c).hex(2)}" }).join("")
}
