// These tests run the real main on a simulated machine. What several commands' tests need comes
// first, then each command's tests after their own helpers, and last those of unknown options.
import server/scenarios {
  CommandResult, check_all_or_nothing, check_concurrent, read_file_bytes, run_command, write_file,
}
import ./fixtures { Blank, blank_text, wedding_model }

const gift_samples = """
  https://gifts.example/list/4821?guest=ann
  https://gifts.example/list/1937?guest=ben

  https://gifts.example/list/7702?guest=cy
  """

const card_samples = """
  https://maps.example/place/Rose+Barn/@51.38,-2.35
  https://maps.example/place/Town+Hall/@51.45,-2.59
  https://gifts.example/list/4417?from=card
  https://gifts.example/list/9082?from=card
  """

// The line that's printed for a gift list's address.
fn gift_line(list: Int) -> Text { "https://gifts.example/list/{list}?from=card\n" }

const link_samples = """
  https://www.google.com/maps/place/Rose+Barn/@51.3811204,-2.3590123,17z
  https://www.google.com/maps/place/Old+Mill/@52.2053370,0.1218170,17z
  https://www.google.com/maps/place/Town+Hall/@53.4792510,-2.2446330,17z
  https://www.amazon.com/wedding/registry/2XK7Q9ZL4MB1T
  https://www.amazon.com/wedding/registry/3HD8W2PN6RC5V
  https://www.amazon.com/wedding/registry/1JF4Y7TA9GE0S
  """

// This is too long for one of a model's words.
const guest_list = "https://gifts.example/list?key="
  + "L4v5HttlejQ9kd9HzoKZCAd4cEZiT6NWgAj0sC908CETDszjx97MEufqW1wWWRPVwRrEVQs6OKaHpPCYOXvNTZ"

const guest_samples = """
  https://maps.example/place/Rose+Barn/@51.38,-2.35
  https://maps.example/place/Town+Hall/@51.45,-2.59
  {guest_list}&guest=11
  {guest_list}&guest=25
  {guest_list}&guest=38
  {guest_list}&guest=42
  """

const empty_model = model_file.write(model.Learned {})

fn with_machine(files: [(Str, [u8])] = [], scene: fn()) {
  scenarios.run(main, autostart: false, files: files, scene)
}

type ModelSource = trained_on(Str) | trained_within(Str, ModelSize) | saved([u8])

// The model is in the file "m". If it's trained, its samples are in the file "samples".
fn with_model(source: ModelSource, scene: fn()) {
  (listed, options) = match source {
    :trained_on(text) => (text, "")
    :trained_within(text, max_bytes) => (text, "--max-bytes {max_bytes}")
    :saved(file) => return with_machine([("m", file)], scene)
  }

  with_machine([("samples", listed)], () => {
    trained = run_command("train samples --out m {options}")
    expect trained.exit_code == 0 and trained.stdout == ""
    scene()
  })
}

fn failure(exit_code: u8, message: Str) -> CommandResult {
  CommandResult { exit_code, stderr: "shortlink: {message}\n" }
}

// The characters are written out as README.md describes them, and not taken from `Preset`.
const digits = "0123456789"
const capitals = "ABCDEFGHIJKLMNOPQRSTUVWXYZ"
const small_letters = "abcdefghijklmnopqrstuvwxyz"

type Choice = unchosen | qr | url | typed | digits | ascii | own

fn Choice.option(self) -> Text {
  match self {
    :unchosen => ""
    :own => "--characters -m"
    :qr | :url | :typed | :digits | :ascii => "--alphabet {@name}"
  }
}

fn Choice.allowed(self) -> List<u8> {
  match self {
    :unchosen | :qr => concat([digits, capitals, "$%*+-./:"])
    :url => concat([digits, capitals, small_letters, "-_"])
    :typed => concat([digits, capitals]).filter(c => not "ILOU".bytes.has(c))
    :digits => concat([digits])
    :ascii => List.filled_by(94, i => u8('!' + i))
    :own => concat(["-m"])
  }
}

// ---- train: saving the model ----

test "train keeps to its size, and needs samples" with scenarios {
  with_machine([("samples", gift_samples)], () => {
    expect run_command("train - --out m --max-bytes 12", input: gift_samples)
      == CommandResult { stderr: "the model has 0 words in 12 bytes\n" }
    expect read_file_bytes("m")?.size == 12
    expect run_command("train samples --out n --max-bytes 11").exit_code == 2
    expect run_command("train samples --out n --max-bytes 65537").exit_code == 2
    expect run_command("train - --out n", input: "\n")
      == failure(2, "there are no sample addresses")
    expect read_file_bytes("n") is none
  })
}

test "train says how many words and bytes the model has" with scenarios {
  with_machine([("samples", guest_samples)], () => {
    expect run_command("train samples --out m --max-bytes 200")
      == CommandResult { stderr: "the model has 4 words in 195 bytes\n" }
    expect read_file_bytes("m")?.size == 195
  })
}

test "train never replaces a file" with scenarios {
  with_model(:trained_on(gift_samples), () => {
    before = read_file_bytes("m")
    expect run_command("train samples --out m --max-bytes 12")
      == failure(2, "m exists, and printed codes may need it, so choose another name")
    expect read_file_bytes("m") == before
  })
}

test "of two runs that save to one name, just one does" with scenarios {
  with_machine([("samples", gift_samples)], () => {
    check_concurrent("train samples --out m", "train samples --out m --max-bytes 12")
  })
}

test "whatever fails, the model is saved whole or not at all" with scenarios {
  with_machine([("samples", gift_samples)], () => {
    check_all_or_nothing("train samples --out m --max-bytes 20")
  })
}

// ---- train: reading the samples ----

test "train skips empty lines, and ignores how lines end" with scenarios {
  with_model(:trained_on(gift_samples), () => {
    lines = gift_samples.lines().filter(line => not line.is_empty())
    expect run_command("train - --out n", input: lines.join("\r\n")).exit_code == 0
    expect read_file_bytes("n") == read_file_bytes("m")
  })
}

test "a line of spaces and tabs isn't a sample" with scenarios {
  with_machine(() => {
    expect run_command("train - --out m", input: " \n\t \n")
      == failure(2, "there are no sample addresses")
  })
}

test "a sample that's repeated with a space after it keeps its secret" with scenarios {
  private = "https://a.example/list?secret=Zq8Kd02mXw7Lp4Tn"
  with_machine(() => {
    input = "{card_samples}\n{private}\n{private} \n"
    expect run_command("train - --out m", input: input).exit_code == 0
    expect not (read_file_bytes("m") else panic("train saved it")).contains("Zq8Kd02mXw7Lp4Tn")
  })
}

test "train ignores spaces and tabs at the ends of a line, and pack keeps them" with scenarios {
  padded = [
    "  https://maps.example/place/Rose+Barn/@51.38,-2.35\n",
    "https://maps.example/place/Town+Hall/@51.45,-2.59 \t\r\n",
    " \t \n",
    "\thttps://gifts.example/list/4417?from=card\n",
    "https://gifts.example/list/9082?from=card\n",
    "https://gifts.example/list/9082?from=card \n",
  ]

  addresses = [
    "https://gifts.example/list/2750?from=card\n",
    "https://gifts.example/list/2750?from=card \n",
    "https://maps.example/place/Rose+Barn/@51.38,-2.35\n",
  ]

  with_machine(() => {
    trained = run_command("train - --out m", input: padded.join(""))
    expect trained.exit_code == 0 and trained.stdout == ""
    expect run_command("pack --model m", input: addresses.join(""))
      == CommandResult { stdout: "J29V:B\nJ29V:CWW5\nON$KZDVOGNRO499G8LM\n" }
  })
}

// A line with one of the card samples or none, and what's around that.
type PaddedLine { before: List<Blank>, sample: SampleIndex?, after: List<Blank>, has_cr: Bool }
type SampleIndex = Int where 0 <= it < 4

test "spaces and tabs around the samples never change the model" (lines: List<PaddedLine>)
    with scenarios {
  var padded = "", plain = Set<Text>()
  for line in lines {
    sample = if line.sample is some(index) { copy card_samples.lines()[index] } else { "" }
    ending = if line.has_cr { "\r\n" } else { "\n" }
    padded.add("{blank_text(line.before)}{sample}{blank_text(line.after)}{ending}")
    plain.add(sample)
  }

  with_machine(() => {
    expect run_command("train - --out m", input: padded)
      == run_command("train - --out n", input: plain.keys().join("\n"))
    expect read_file_bytes("m") == read_file_bytes("n")
  })
}

// ---- train: warning of samples that aren't web addresses ----

// What train adds to standard error before it says how large the model is.
fn training_warnings(input: [u8]) -> List<Text> {
  write_file("listed", input)
  result = run_command("train listed --out m")
  expect result.exit_code == 0 and result.stdout == "" and read_file_bytes("m") is not none
  lines = result.stderr.lines()
  expect lines[lines.size - 1].starts_with("the model has")
  lines[..lines.size - 1].map(line => copy line)
}

fn warning_of(count: Int, first: Int) -> Text {
  lines = if count == 1 { "1 line has" } else { "{count} lines have" }
  "shortlink: warning: {lines} a sample that isn't a web address, starting at line {first}"
}

test "train warns once of samples that aren't web addresses" with scenarios {
  lines = [
    " https://maps.example/place/Rose+Barn/@51.38,-2.35\n",
    "\n",
    "\"https://maps.example/place/Town+Hall/@51.45,-2.59\"\n",
    "https://gifts.example/list/4417?from=card\n",
    "17,https://gifts.example/list/9082?from=card\n",
  ]

  with_machine(() => {
    expect training_warnings(lines.join("")) == [warning_of(2, 3)]
  })
}

test "train warns of a file with CR alone between its lines" with scenarios {
  input = card_samples.replace("\n", "\r")
  with_machine(() => { expect training_warnings(input) == [warning_of(1, 1)] })
}

test "train warns of a file in UTF-16" with scenarios {
  input = concat([[0xff, 0xfe], card_samples.bytes.flat_map(c => concat([[c, 0]]))])
  with_machine(() => { expect training_warnings(input) == [warning_of(4, 1)] })
}

const sample_forms: List<List<u8>> = [
  concat([""]),
  concat(["https://a.example/list"]),
  concat(["HTTP://A.example:80/é"]),
  concat(["https://a.example/list,17,Ann"]),
  concat(["17,https://a.example/list"]),
  concat(["\"https://a.example/list\""]),
  concat(["a.example/list"]),
  concat(["https://a.example/list\t17"]),
  concat(["https://a.example/list\u{a0}"]),
  concat(["https://ann@a.example/"]),
  concat(["https://a.example/", [0xe9]]),
]

type SampleForm = Int where 0 <= it < sample_forms.size

test "train warns of just the lines whose samples link refuses, and learns from them all" (
  lines: List<(List<Blank>, SampleForm, List<Blank>)>,
) with scenarios {
  listed = lines.map(((_, form, _)) => sample_forms[form]).filter(sample => not sample.is_empty())
  if listed.is_empty() { return }

  with_machine([("empty.model", empty_model)], () => {
    var input = List<u8>(), refused = List<Int>()
    for index, (before, form, after) in lines {
      sample = sample_forms[form]
      input.append(concat([blank_text(before), sample, blank_text(after), "\n"]))
      linked = run_command("link --model empty.model --page https://w.example/", input: sample)
      if linked.exit_code != 0 { refused.push(index + 1) }
    }

    warnings = training_warnings(input)
    if refused.first() is some(first) {
      expect warnings == [warning_of(refused.size, first)]
    } else {
      expect warnings.is_empty()
    }

    expect read_file_bytes("m") == model_file.write(training.train(listed, 4096))
  })
}

// ---- pack, and unpack on what it prints ----

test "each alphabet's name gives its characters, in their order" with scenarios {
  choice = each(Choice.all)
  address = List.filled_by(300, i => "{i * 7919 % 10_007}").join("/")
  with_model(:trained_on(gift_samples), () => {
    trained = Model(model_file.read(read_file_bytes("m") else panic("train saved it")))
    code = codec.pack(trained, Alphabet(choice.allowed()), address).utf8_lossy()
    expect Set.of(code.bytes) == Set.of(choice.allowed())

    options = "--model m {choice.option()}"
    expect run_command("pack {options} {address}") == CommandResult { stdout: "{code}\n" }
    expect run_command("explain {options} {address}").stdout.ends_with(" characters: {code}\n")
    expect run_command("unpack {options}", input: code) == CommandResult { stdout: "{address}\n" }
  })
}

test "lines come back exactly, from codes in the chosen alphabet" with scenarios {
  choice = each(Choice.all)
  input = "https://gifts.example/list/5150?guest=Dee\n\n HTTP://b.EXAMPLE/%c3%A9?z=1&a=é \n"
  with_model(:trained_on(gift_samples), () => {
    codes = run_command("pack --model m {choice.option()}", input: input).stdout
    expect codes.lines().size == 3
    expect codes.bytes.all(c => c == '\n' or choice.allowed().has(c))
    expect run_command("unpack --model m {choice.option()}", input: codes)
      == CommandResult { stdout: input }
  })
}

test "operands and CR LF lines give the same codes as plain lines" with scenarios {
  with_model(:trained_on(gift_samples), () => {
    packed = run_command("pack --model m", input: "a.example/x\n-b\n")
    expect run_command("pack --model m -- a.example/x -b") == packed
    expect run_command("pack --model m", input: "a.example/x\r\n-b") == packed
    expect run_command("unpack --model m {packed.stdout.lines().join(" ")}")
      == CommandResult { stdout: "a.example/x\n-b\n" }
  })
}

test "a byte-order mark is dropped only at the start of standard input" with scenarios {
  mark = "\u{feff}"
  with_model(:trained_on(gift_samples), () => {
    packed = run_command("pack --model m", input: "{mark}a\n{mark}b\n")
    expect packed == run_command("pack --model m a {mark}b")
    expect run_command("unpack --model m", input: packed.stdout)
      == CommandResult { stdout: "a\n{mark}b\n" }
  })
}

test "a small model gives the same codes as ever, for a long key and for odd lines" with scenarios {
  input = "\u{feff}{guest_list}&guest=57\r\n\nHTTP://b.example/caf%c3%A9?z=1&a=2 \n"
  odd_code = "112151437766254306086058305056824435974480970374276138045254907820924983749725"
  with_model(:trained_within(guest_samples, 200), () => {
    expect run_command("pack --model m --alphabet digits", input: input)
      == CommandResult { stdout: "46006\n\n{odd_code}\n" }
  })
}

test "a bad model or alphabet is refused" with scenarios {
  with_model(:trained_on(gift_samples), () => {
    expect run_command("pack --model none a") == failure(2, "none: no such file or folder")
    expect run_command("pack --model samples a") == failure(2, "samples: this isn't a model")
    write_file("cut", (read_file_bytes("m") else panic("train saved it"))[..15])
    expect run_command("unpack --model cut A") == failure(2, "cut: the model is damaged")
    expect run_command("pack --model m --characters aba a")
      == failure(2, "an alphabet can't have a character twice")
    for options in ["--characters ab --alphabet qr", "--alphabet qr --characters ab"] {
      result = run_command("pack --model m {options} a")
      expect result.exit_code == 2 and result.stdout == "" and result.stderr.contains("not both")
    }
  })
}

// ---- unpack ----

const unpack_typed = "unpack --model m --alphabet typed"

test "unpack stops at a code that it can't read" with scenarios {
  with_model(:trained_on(gift_samples), () => {
    code = run_command("pack --model m a.example").stdout
    expect run_command("unpack --model m", input: "{code}AB_\n{code}") == CommandResult {
      ..failure(1, "character 3 of code 2 isn't in the alphabet"),
      stdout: "a.example\n",
    }

    expect run_command("unpack --model m --alphabet typed Au")
      == failure(1, "character 2 of code 1 isn't in the alphabet")
    expect run_command("unpack --model m {code.trim()}0")
      == failure(1, "code 1 is mistyped, or was made with another model or alphabet")
  })
}

test "unpack forgives slips in operands, with no warning" with scenarios {
  with_model(:trained_on(card_samples), () => {
    expect run_command("{unpack_typed} dvbd4ba ' hv4r RBWE 2msm 1B4Z p2dk r '") == CommandResult {
      stdout: "{gift_line(2750)}https://maps.example/place/Rose+Barn/@51.38,-2.35\n",
    }

    expect run_command("unpack --model m 'j29 v:b' 'j29b*m'")
      == CommandResult { stdout: gift_line(2750) + gift_line(88) }
    expect run_command("unpack --model m --alphabet digits '432 96l 595' '432 96O o94'")
      == CommandResult { stdout: gift_line(1306) + gift_line(88) }
    expect run_command("unpack --model m --characters acgt 'CGTGT CCGTC ATGCT'")
      == CommandResult { stdout: gift_line(2750) }
  })
}

test "unpack forgives slips in lines, and takes stray spaces for the empty code" with scenarios {
  with_model(:trained_on(card_samples), () => {
    line = gift_line(9486)
    expect run_command(unpack_typed, input: "DVCOIL\r\n\tdvc oil \n  \nDVC011\n")
      == CommandResult { stdout: "{line}{line}\n{line}" }
    expect run_command("{unpack_typed} ' \t'", input: "DVC011\n") == CommandResult { stdout: "\n" }
  })
}

test "a foreign character's position counts the spaces and tabs before it" with scenarios {
  with_model(:trained_on(card_samples), () => {
    stopped = CommandResult {
      ..failure(1, "character 8 of code 2 isn't in the alphabet"),
      stdout: gift_line(88),
    }

    expect run_command("{unpack_typed} 'dvb 7gb' ' dvb d4-ba' DVBD4BA") == stopped
    for foreign in ["u", "\r", "\u{a0}", "ı"] {
      expect run_command(unpack_typed, input: "dvb 7gb\n\tdvb d4{foreign}ba\nDVBD4BA\n") == stopped
    }
  })
}

test "a space that's in the alphabet is part of the code, even at either end" with scenarios {
  with_model(:saved(empty_model), () => {
    options = "--model m --characters 'a '"
    input = "a.example/1\nb.example/2\n/3\n4\n~5\n"
    codes = run_command("pack {options}", input: input).stdout
    expect codes.lines().any(code => code.starts_with(" "))
    expect codes.lines().any(code => code.ends_with(" "))
    for typed in [codes, codes.replace("a", "\tA")] {
      expect run_command("unpack {options}", input: typed) == CommandResult { stdout: input }
    }
  })
}

// ---- explain ----

test "explain ends with the code that pack prints" with scenarios {
  with_model(:trained_on(gift_samples), () => {
    code = run_command("pack --model m a.example").stdout
    shown = run_command("explain --model m a.example").stdout
    expect shown.ends_with("bits in all\n{code.size - 1} characters: {code}")
  })
}

test "explain shows each piece's bits, kind and text" with scenarios {
  shown = [
    "    0.2  known       https://",
    "    4.8  character   gift",
    "    0.6  known       s.example/list?key=L4v5HttlejQ9kd9HzoKZCA",
    "    0.3  known       d4cEZiT6NWgAj0sC908CETDszjx97MEufqW1wWWRPVwRrEVQs6OKaHpPCYOXvNTZ",
    "    3.1  character   &g",
    "    1.3  known       uest=",
    "    6.8  number      57",
    "   59.5  character   &note=caf",
    "   21.7  escape      %C3%A9",
    "    0.6  end",
    "   98.9  bits in all",
    "17 characters: TSQD5L-pDQ7PirHTn",
  ]

  with_model(:trained_within(guest_samples, 200), () => {
    expect run_command("explain --model m --alphabet url {guest_list}&guest=57&note=caf%C3%A9")
      == CommandResult { stdout: shown.join("\n") + "\n" }
  })
}

// ---- link ----

const wedding_page = "https://wedding.example/go/"
const link_command = "link --model m --page {wedding_page}"

const registry = "https://www.amazon.com/wedding/registry/2XK7Q9ZL4MB1T"
const registry_link = "{wedding_page}#a6SACB-tFOKZP"
const barn = "https://www.google.com/maps/place/Rose+Barn/@51.3811204,-2.3590123,17z"
const barn_link = "{wedding_page}#oJBgjsUtslsF_kSS7yMQ3hG"
const hall = "HTTP://Maps.Example:8080/Château?b=%2f&a=%2F#Hall"
const hall_link = "{wedding_page}#7FERMBXKGRf0Dyw95PpTIZ0otJYPgjYWsY7bmpn7bS_C2fZYeWeqtaTQJ"

test "link prints a link for each address, and warns of one that's no shorter" with scenarios {
  with_model(:trained_on(link_samples), () => {
    expect run_command("{link_command} {registry} {hall}") == CommandResult {
      stdout: "{registry_link}\n{hall_link}\n",
      stderr: "shortlink: warning: link 2 is no shorter than its address\n",
    }
  })
}

test "the warning begins where a link has as many bytes as its address" with scenarios {
  with_model(:trained_on(link_samples), () => {
    // With "#" and the 13 characters after it, this page's link has 52 bytes, but 51 characters.
    page = "https://wedding.example/é/our-big-day"
    expect registry.size == 53
    expect run_command("link --model m --page {page} {registry}")
      == CommandResult { stdout: "{page}#a6SACB-tFOKZP\n" }
    expect run_command("link --model m --page {page}/ {registry}").stderr.contains("no shorter")
  })
}

test "link stops at the first address that isn't a web address" with scenarios {
  with_model(:trained_on(link_samples), () => {
    bad = each(registry.trim_prefix("https://"), "", "{registry} ")
    expect run_command(link_command, input: "{barn}\r\n{bad}\n{registry}\n")
      == CommandResult { ..failure(2, "address 2 isn't a web address"), stdout: "{barn_link}\n" }
    expect run_command("{link_command} https://www.amazon.com@gifts.example/")
      == failure(2, "address 1 isn't a web address")
  })
}

test "link needs a page that's a web address with no fragment" with scenarios {
  with_model(:trained_on(link_samples), () => {
    for page in ["{wedding_page}#top", "{wedding_page}#", "wedding.example/go/"] {
      for operand in [registry, ""] {
        expect run_command("link --model m --page {page} {operand}")
          == failure(2, "--page has to be a web address with no #")
      }
    }

    expect run_command("link --model m {registry}").exit_code == 2
  })
}

test "link has no choice of alphabet" with scenarios {
  with_model(:trained_on(link_samples), () => {
    result = run_command("{link_command} {each("--alphabet url", "--characters ab")} {registry}")
    expect result.exit_code == 2 and result.stdout == ""
  })
}

// ---- follow ----

test "follow reads a link to any page, or just what's after the #" with scenarios {
  with_model(:trained_on(link_samples), () => {
    given = [hall_link, "http://moved.example/#oJBgjsUtslsF_kSS7yMQ3hG", "a6SACB-tFOKZP"]
    expected = CommandResult { stdout: "{hall}\n{barn}\n{registry}\n" }
    expect run_command("follow --model m", input: given.join("\n") + "\n") == expected
    expect run_command("follow --model m", input: "\u{feff}" + given.join("\r\n")) == expected
    expect run_command("follow --model m {given.join(" ")}") == expected
  })
}

test "follow stops at a link that it can't read" with scenarios {
  with_model(:trained_on(link_samples), () => {
    stopped = CommandResult {
      ..failure(1, "link 2 is mistyped or cut short, or was made with another model"),
      stdout: "{barn}\n",
    }

    // A wrong code, a foreign character, a wrong check, no check and nothing at all.
    for bad in ["a6S2CB-tFOKZP", "a6S.CB-tFOKZP", "a6SACB-tFOKZQ", "a6SACB-tFOKZ", ""] {
      expect run_command("follow --model m {barn_link} {wedding_page}#{bad} {registry_link}")
        == stopped
    }

    expect run_command("follow --model m", input: "{barn_link}\n\n{registry_link}\n") == stopped
    expect run_command("follow --model m {wedding_page}#7BrKA6tUqsaQu_CUJ-YLQKYhAACkMY2lSmw")
      == failure(1, "link 1 doesn't hold a web address")
    expect run_command("follow --model samples {barn_link}")
      == failure(2, "samples: this isn't a model")
  })
}

test "follow forgives none of the slips that unpack does" with scenarios {
  with_model(:trained_on(card_samples), () => {
    command = "follow --model m https://w.example/#RjRI84m"
    expect run_command("{command} https://w.example/#RjQHK6q")
      == CommandResult { stdout: gift_line(2750) + gift_line(1306) }
    for bad in ["RjQ HK6q", "RjQ\tHK6q", "RjQHK6q ", "rjqhk6q", "RJQHK6Q"] {
      expect run_command("{command} 'https://w.example/#{bad}'") == CommandResult {
        ..failure(1, "link 2 is mistyped or cut short, or was made with another model"),
        stdout: gift_line(2750),
      }
    }
  })
}

// ---- Unknown options, and operands that look like them ----

fn unknown_option(name: Str) -> CommandResult { failure(2, "unknown option {name} (see --help)") }

test "a mistyped option isn't packed as an address" with scenarios {
  with_model(:trained_on(gift_samples), () => {
    result = run_command("pack --model m --alphabt url a.example")
    expect result.exit_code == 2 and result.stdout == "" and result.stderr.contains("--alphabt")
  })
}

type Letter = u8 where 'a' <= it <= 'z'

// An argument that has an option's form, such as -a, --all or --all=url.
type Option { is_long: Bool, first: Letter, rest: List<Letter>, has_value: Bool }

fn Option.name(self) -> Text {
  concat([if @is_long { "--" } else { "-" }, [@first], @rest.map(c => u8(c))]).utf8_lossy()
}

fn Option.text(self) -> Text {
  @name() + if @has_value { "=url" } else { "" }
}

// Letters after one dash are each an option, so any argument that begins with -h asks for help.
fn Option.exists(self) -> Bool {
  @name().starts_with("-h")
    or @name() is "--help" | "--out" | "--model" | "--alphabet" | "--characters"
}

// unpack has its own tests below, since such an argument may be a code.
test "an option that doesn't exist is refused, wherever it is" (option: Option) with scenarios {
  if option.exists() { return }
  with_model(:saved(empty_model), () => {
    write_file("samples", gift_samples)  // So that train has no other reason to refuse.
    for command in [
      "pack --model m",
      "pack --model m a.example",
      "explain --model m",
      "explain --model m a.example",
      "link --model m --page https://w.example/",
      "link --model m --page https://w.example/ https://a.example/",
      "train --out n",
      "train --out n samples",
    ] {
      arguments = command.words().list()
      for at in 1..=arguments.size {
        line = "{arguments[..at].join(" ")} {option.text()} {arguments[at..].join(" ")}"
        result = run_command(line, input: "b.example\n")
        expect result.exit_code == 2 and result.stdout == "" and read_file_bytes("n") is none
      }
    }
  })
}

test "after --, any option is an address" (option: Option) with scenarios {
  with_model(:saved(empty_model), () => {
    packed = run_command("pack --model m -- {option.text()}")
    expect run_command("unpack --model m", input: packed.stdout)
      == CommandResult { stdout: "{option.text()}\n" }
  })
}

test "unpack refuses an unknown option as pack does, and prints no address" with scenarios {
  option = each("--quiet", "-q", "-c")
  with_model(:trained_on(card_samples), () => {
    expect run_command("pack --model m {option}") == unknown_option(option)
    expect run_command("unpack --model m {option} J29V:B") == unknown_option(option)
    expect run_command("unpack --model m J29V:B {option}") == unknown_option(option)
  })
}

test "unpack reports an unknown option before a missing model" with scenarios {
  with_machine(() => {
    expect run_command("unpack --model missing --quiet") == unknown_option("--quiet")
  })
}

test "an option isn't unpacked, even where its capitals would be a code" with scenarios {
  option = each("--quiet", "-q")
  with_model(:saved(wedding_model), () => {
    expect run_command("unpack --model m -- {option}").stdout.starts_with("https://www.waze.com/")
    expect run_command("unpack --model m {option} PH4187DPH58TH4") == unknown_option(option)
  })
}

test "a code that starts with a dash is still a code" with scenarios {
  with_model(:saved(empty_model), () => {
    options = "--model m --characters -m"
    code = run_command("pack {options} a.example").stdout
    expect code.starts_with("-")
    expect run_command("unpack {options} {code}") == CommandResult { stdout: "a.example\n" }
  })
}

test "a code with a dash first may have slips only after -- or on standard input" with scenarios {
  command = "unpack --model m --characters ABC-DEFGH"
  with_model(:trained_on(card_samples), () => {
    expect run_command("{command} -HAEEGFGD -- '-haef bed-c'")
      == CommandResult { stdout: gift_line(88) + gift_line(2750) }
    expect run_command(command, input: "-haee gfgd\n") == CommandResult { stdout: gift_line(88) }
    expect run_command("{command} '-HAEE GFGD' -- -HAEEGFGD") == unknown_option("-HAEE GFGD")
  })
}

// Between them, these are in each alphabet, a slip in it, and foreign to it. None spells an option
// that exists.
const keys = ["-", "Q", "q", "m", "0", "O", " ", "=", "é"]

type Key = Int where 0 <= it < keys.size
type Argument { has_dash: Bool, first: Key, rest: List<Key> }

fn Argument.text(self) -> Text {
  letters = ([@first] + @rest.first_items(3)).map(key => keys[key]).join("")
  if @has_dash { "-{letters}" } else { letters }
}

fn quoted(texts: [Text]) -> Text { texts.map(text => "'{text}'").join(" ") }

test "unpack refuses just the operands before -- that have a dash first and aren't exact" (
  choice: Choice,
  before: List<Argument>,
  after: List<Argument>?,
) with scenarios {
  early = before.first_items(3).map(argument => argument.text())
  late = (after else []).first_items(3).map(argument => argument.text())
  if early.any(text => text == "--") { return }  // That's the divider, and not an operand.

  divider = if after is none { "" } else { "--" }
  option = early.first_where(text => {
    text.starts_with("-") and not text.bytes.all(c => choice.allowed().has(c))
  })

  command = "unpack --model m {choice.option()}"
  with_model(:saved(empty_model), () => {
    result = run_command("{command} {quoted(early)} {divider} {quoted(late)}")
    if option is some(name) {
      expect result == unknown_option(name)
    } else {
      expect result == run_command(command, input: (early + late).map(text => "{text}\n").join(""))
    }
  })
}

test "a link that starts with a dash is still a link" with scenarios {
  with_model(:trained_on(link_samples), () => {
    expect run_command("follow --model m -m#a6SACB-tFOKZP -- --model#a6SACB-tFOKZP")
      == CommandResult { stdout: "{registry}\n{registry}\n" }
    expect run_command("follow --model m --alphabet").exit_code == 1
  })
}
