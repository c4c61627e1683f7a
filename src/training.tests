import ./alphabet { Alphabet, Preset }
import ./codec
import ./fixtures { Fragment }

const qr = Alphabet(Preset.qr.characters)

fn gift_address(n: Int) -> List<u8> {
  "https://gifts.example/list/{n * 7919 % 9000 + 1000}?guest={(n * 104_729 % 65_536).hex(4)}".into_bytes()
}

const gift_samples = List.filled_by(40, n => gift_address(n))

fn code_size(learned: Learned, address: [u8]) -> Int {
  codec.pack(Model(learned), qr, address).size
}

test "training shortens a new address of the same kind" {
  address = gift_address(1234)
  expect code_size(train(gift_samples, 4096), address) < code_size(Learned {}, address) * 2 / 3
}

test "the samples' order and repeats don't matter" {
  expect train(gift_samples.reversed() + gift_samples[..5], 4096) == train(gift_samples, 4096)
}

test "any samples give a model that fits, reads back and packs any address" (
  parts: List<List<Fragment>>,
  room: u8,
  other: List<u8>,
) {
  samples = parts.map(sample => fixtures.address_of(sample))
  max_bytes = model_file.min_size + Int(room)
  file = model_file.write(train(samples, max_bytes))
  expect file.size <= max_bytes

  trained = Model(model_file.read(file))
  for address in samples + [other] {
    expect codec.unpack(trained, qr, codec.pack(trained, qr, address)) == address
  }
}
