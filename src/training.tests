import random
import ./alphabet { Alphabet, Preset }
import ./codec
import ./fixtures { Fragment }

const qr = Alphabet(Preset.qr.characters)

fn gift_address(n: Int) -> List<u8> {
  "https://gifts.example/list/{n * 7919 % 9000 + 1000}?guest={(n * 104_729 % 65_536).hex(4)}".into_bytes()
}

const gift_samples = List.filled_by(40, n => gift_address(n))

fn code_size(learned: Learned, address: [u8]) -> Int {
  codec.pack(Model(learned), qr, address).size
}

test "training shortens a new address of the same kind" {
  address = gift_address(1234)
  expect code_size(train(gift_samples, 4096), address) < code_size(Learned {}, address) * 2 / 3
}

test "the samples' order and repeats don't matter" {
  expect train(gift_samples.reversed() + gift_samples[..5], 4096) == train(gift_samples, 4096)
}

test "any samples give a model that fits, reads back and packs any address" (
  parts: List<List<Fragment>>,
  room: u8,
  other: List<u8>,
) {
  samples = parts.map(sample => fixtures.address_of(sample))
  max_bytes = model_file.min_size + Int(room)
  file = model_file.write(train(samples, max_bytes))
  expect file.size <= max_bytes

  trained = Model(model_file.read(file))
  for address in samples + [other] {
    expect codec.unpack(trained, qr, codec.pack(trained, qr, address)) == address
  }
}

fn has_word_with(learned: Learned, text: Str) -> Bool {
  learned.words.any(word => word.contains(text))
}

test "the host, the path and the parameter's name are learned" {
  learned = train(gift_samples, 4096)
  expect learned.words.map(word => word.utf8_lossy()) == ["?guest=", "gifts.example/list/"]

  // The number and the identifier hold 29 bits, which is five and a half characters.
  for n in 1000..1020 { expect code_size(learned, gift_address(n)) <= 7 }
}

test "text that only one sample has isn't learned, however often it's there" {
  secret = "https://gifts.example/?key=".bytes + "hunter-two/".repeat(30).bytes
  expect not has_word_with(train(gift_samples + [secret, secret], 4096), "hunter")
}

test "the model fits at every small size" {
  set_time_limit(120s)
  for max_bytes in model_file.min_size..100 {
    expect model_file.write(train(gift_samples[..8], max_bytes)).size <= max_bytes
  }
}

fn guest_addresses(key: Str, guests: Int) -> List<List<u8>> {
  List.filled_by(guests, n => "https://gifts.example/list?key={key}&guest={n + 1}".into_bytes())
}

// The longest of the samples' own codes, under the model as it's saved.
fn longest_code(samples: [List<u8>]) -> Int {
  trained = Model(model_file.read(model_file.write(train(samples, 4096))))
  samples.map(sample => codec.pack(trained, qr, sample).size).max() else panic("there are samples")
}

test "a long key that every guest's address has is learned" {
  key = "L4v5HttlejQ9kd9HzoKZCAd4cEZiT6NWgAj0sC908CETDszjx97MEufqW1wWWRPVwRrEVQs6OKaHpPCYOXvNTZ"
  expect longest_code(guest_addresses(key, 100)) <= 6
}

type KeySize = Int where 65 <= it <= 200

const key_characters = "0123456789ABCDEFGHIJKLMNOPQRSTUVWXYZabcdefghijklmnopqrstuvwxyz"

fn random_key(edit rng: random.Rng, size: Int) -> Text {
  List.filled_by(size, _ => key_characters[rng.below(key_characters.size)]).utf8_lossy()
}

// There's a second list if `alike` is given, and its key begins with that much of the first's.
test "a code doesn't pay for a long text that the samples share" (
  seed: u32,
  size: KeySize,
  alike: u8?,
) {
  set_time_limit(120s)
  var rng = random.new(seed)
  key = random_key(edit rng, size)
  var samples = guest_addresses(key, 4)
  if alike is some(count) {
    start = key.first_bytes(count)
    samples.append(guest_addresses(start + random_key(edit rng, size - start.size), 4))
  }

  expect longest_code(samples) <= 12
}
