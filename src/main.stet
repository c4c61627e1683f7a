// The command line. Only this module reads or writes anything.
import cli
import io
import system
import ./alphabet { Alphabet, ForeignCharacter, Preset }
import ./codec
import ./coder { Unreadable }
import ./explanation
import ./links { Page }
import ./model { Model }
import ./model_file
import ./samples { Samples, is_bare }
import ./slips
import ./training { ModelSize }
import ./web_address

// Packs a web address into a short printable code that holds all of it.
type Command =
  | train(samples: cli.FileOrDash, Training)  // learn a model from addresses, one on each line
  | pack(addresses: List<Text>, Coding)  // print each address's code (with none, read lines)
  | unpack(codes: List<Operand>, Coding)  // print each code's address (with none, read lines)
  | explain(address: Text, Coding)  // show how an address is divided, and what each piece costs
  | link(addresses: List<Text>, Linking)  // print each web address's link (with none, read lines)
  // print each link's address (with none, read lines)
  | follow(links: List<cli.AnyText>, Following)

// unpack has to know which of its operands came after `--`.
type Operand = word(cli.AnyText) | end_of_options

data Training {
  out: cli.File,                // where to save the model, which mustn't exist yet
  max_bytes: ModelSize = 4096,  // the most bytes that the model may take
}

// These have no short names, since a code such as "-m3" would look like one. That's also why a
// code is an AnyText. An address mustn't be one, or a mistyped option would be packed.
data Coding {
  model: cli.File,           // the model that train saved
  alphabet: Preset?,         // the code's alphabet, which is qr unless you choose
  characters: cli.AnyText?,  // an alphabet of your own
} where alphabet is none or characters is none, "give --alphabet or --characters, and not both"

data Linking {
  model: cli.File,  // the model that's beside the page
  page: Text,       // the page's web address
}

data Following {
  model: cli.File,  // the model that the links were made with
}

Command is cli.Cli
Operand is cli.Cli { word as "CODES", end_of_options as "--" }
Training is cli.Cli { out as "--out MODEL", max_bytes as "--max-bytes N" }
Linking is cli.Cli { model as "--model MODEL", page as "--page PAGE" }
Following is cli.Cli { model as "--model MODEL" }

Coding is cli.Cli {
  model as "--model MODEL", alphabet as "--alphabet", characters as "--characters TEXT"
}

const program_name = "shortlink"

type Failure =
  | unreadable(Text)  // A code or a link can't be read.
  | mistake(Text)     // Anything else is wrong, such as an option, a model or an address.

fn main() -> u8 {
  command = cli.read<Command>(program_name) catch e { return cli.report(e) }
  run(command) catch e {
    return match e {
      Failure(:unreadable(message)) => report(1, message)
      Failure(:mistake(message)) => report(2, message)
      io.Error(error) => report(2, error.unquoted())
    }
  }

  0
}

fn run(command: Command) {
  // Only train writes a file, which is a new one, and no larger than was asked.
  claim never uses files except [files.read, io.save_new]
  claim before io.save_new(_, file, _) {
    command is :train(_, options) and file.size <= options.max_bytes
  }

  match command {
    :train(samples, options) => train(samples.path(), options.out.path(), options.max_bytes)
    :pack(addresses, coding) => pack(addresses, coding)
    :unpack(operands, coding) => unpack(operands, coding)
    :explain(address, coding) => explain(address, coding)
    :link(addresses, options) => link(addresses, options)
    :follow(operands, options) => follow(operands, options)
  }
}

fn train(source: Path?, out: Path, max_bytes: ModelSize) {
  // A stray space would make two samples of one, and the model would then hold all of its text.
  claim before training.train(listed, _) {
    every sample in listed { is_bare(sample) }
  }

  samples = read_samples(source)
  if samples.warning() is some(warning) { warn(warning) }

  learned = training.train(samples.all, max_bytes)
  file = model_file.write(learned)
  save_model(out, file)
  words = learned.words.size.with_noun("word", "words")
  io.print_error("the model has {words} in {file.size} bytes")
}

fn pack(addresses: [Text], coding: Coding) {
  claim before codec.pack(_, used, _) { coding.asks_for(used) }

  (letters, trained) = (coding.letters(), load_model(coding.model.path()))
  answer_each(addresses, (address, _) => codec.pack(trained, letters, address))
}

fn unpack(operands: [Operand], coding: Coding) {
  claim before codec.unpack(_, used, _) { coding.asks_for(used) }

  letters = coding.letters()
  (codes, trained) = (codes_in(operands, letters), load_model(coding.model.path()))
  answer_each(codes, (code, number) => {
    slips.unpack(trained, letters, code) catch e {
      fail Failure.unreadable(match e {
        ForeignCharacter(foreign) =>
          "character {foreign.at + 1} of code {number} isn't in the alphabet"
        Unreadable(_) => "code {number} is mistyped, or was made with another model or alphabet"
      })
    }
  })
}

fn explain(address: Text, coding: Coding) {
  claim before codec.pack(_, used, _) { coding.asks_for(used) }

  (letters, trained) = (coding.letters(), load_model(coding.model.path()))
  answer_each([address], (bytes, _) => {
    code = codec.pack(trained, letters, bytes)
    size = code.size.with_noun("character", "characters")
    concat([explanation.explain(trained, bytes), "{size}: ", code])
  })
}

fn link(addresses: [Text], options: Linking) {
  page = Page.parse(system.raw_name_bytes(options.page))
    else fail Failure.mistake("--page has to be a web address with no #")
  trained = load_model(options.model.path())
  answer_each(addresses, (bytes, number) => {
    address =
      web_address.parse(bytes) else fail Failure.mistake("address {number} isn't a web address")
    made = links.make(trained, page, address)
    if made.size >= bytes.size { warn("link {number} is no shorter than its address") }
    made
  })
}

fn follow(operands: [cli.AnyText], options: Following) {
  trained = load_model(options.model.path())
  answer_each(operands.map(operand => operand.text()), (given, number) => {
    address = links.follow(trained, given) catch e {
      fail Failure.unreadable("link {number} {e.message}")
    }

    copy address.href.bytes
  })
}

fn read_samples(source: Path?) -> Samples {
  var samples = Samples()
  io.reader_or_stdin(source).each_line(line => samples.add_line(line))
  if samples.all.is_empty() { fail Failure.mistake("there are no sample addresses") }
  samples
}

fn save_model(path: Path, file: [u8]) {
  io.save_new(path, file) catch io.Error { reason: :exists, .. } {
    fail Failure.mistake("{path} exists, and printed codes may need it, so choose another name")
  }
}

fn load_model(path: Path) -> Model {
  file = io.reader(path).read_all(model_file.max_size)
  Model(model_file.read(file) catch e { fail Failure.mistake("{path}: {e.message}") })
}

// Whether this is the alphabet that the options ask for.
spec fn Coding.asks_for(self, letters: Alphabet) -> Bool {
  if @characters is some(own) { return letters.characters == own.text().bytes }
  if @alphabet is some(named) { return letters.characters == named.characters.bytes }
  letters.characters == Preset.qr.characters.bytes
}

fn Coding.letters(self) -> Alphabet {
  claim if succeeds { @asks_for(result) }

  characters = if @characters is some(own) {
    own.text()
  } else {
    copy (@alphabet else :qr).characters
  }

  Alphabet(characters) catch e { fail Failure.mistake(e.message) }
}

// A code may start with a dash, so only its alphabet can tell it from an unknown option. No slip is
// forgiven here, since in capitals most options would be codes.
fn codes_in(operands: [Operand], letters: Alphabet) -> List<Text> {
  var codes = List<Text>(), may_be_option = true
  for operand in operands {
    :word(word) = operand else {
      may_be_option = false
      continue
    }

    code = word.text()
    if may_be_option
        and code.starts_with("-")
        and code.bytes.any(c => not letters.characters.has(c)) {
      fail Failure.mistake("unknown option {code} (see --help)")
    }

    codes.push(code)
  }

  codes
}

// Prints a line for each operand, or if there are none, for each line of standard input. `answer`
// is also given its number, counted from 1, to use in messages.
fn answer_each(operands: [Text], answer: fn([u8], Int) -> List<u8> fails Failure) {
  var number = 0
  io.with_stdout(add => each_input(operands, input => {
    number += 1
    add(concat([answer(input, number), "\n"]))
  }))
}

fn each_input<E>(operands: [Text], handle: fn([u8]) fails E) {
  if operands.is_empty() {
    io.stdin().each_line(handle)
  } else {
    for operand in operands { handle(system.raw_name_bytes(operand)) }
  }
}

fn warn(message: Str) { io.print_error("{program_name}: warning: {message}") }

fn report(exit_code: u8, message: Str) -> u8 {
  io.report(exit_code, "{system.unquoted_line(program_name)}: {system.unquoted_line(message)}")
}
