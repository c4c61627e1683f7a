import ./model { Learned }

// Each line, without its cost.
fn labels(text: Str) -> List<Text> { text.lines().map(line => copy line[9..]) }

test "each piece has a line, and neighboring characters share one" {
  expect labels(explain(Model(Learned { words: [copy "?id=".bytes] }), "a.b/%20?id=20270612")) == [
    "character   a.b/",
    "escape      %20",
    "known       ?id=",
    "number      20270612",
    "end",
    "bits in all",
  ]
}

test "the end costs its share of the built-in weights" {
  expect explain(Model(Learned {}), "") == "    5.1  end\n    5.1  bits in all\n"
}

test "control characters aren't sent to the terminal" {
  expect labels(explain(Model(Learned {}), [27, 255]))[0].starts_with("character   \\x1b")
}
