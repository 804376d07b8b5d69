import random
import /tests/texts { random_text }

fn random_item(entry: Size, edit rng: random.Rng) -> Item {
  letters = random_text("abé", 1, 3, edit rng).char_list()
  Item { entry, letters, share: F64(rng.between(1, 9)) / 1024.0 }
}

test "each word is on the shelf for its length once, and none is behind a rarer one" (seed: Int) {
  var rng = random.new(seed)
  items = List.filled_by(rng.below(100), entry => random_item(entry, edit rng))
  Shelves { alphabet, shelves } = Shelves(items)
  symbols = alphabet.keys()
  expect symbols[start_code] == :word_start and symbols[end_code] == :word_end
  expect shelves.map(shelf => shelf.length)
    == Set.of(items.map(it => it.letters.size)).keys().sorted()

  var found = List<Item>()
  for shelf in shelves {
    expect shelf.blocks.flat_map(block => copy block.shares[..]).reversed().is_sorted()
    for block in shelf.blocks {
      expect block.symbols.size == shelf.length + 2
      expect block.symbols[0] == [start_code; lanes] and block.symbols.last() == [end_code; lanes]
      for lane, entry in block.entries {
        letters = block.symbols.filter_map(codes => symbols[codes[lane]].as_char())
        found.push(Item { entry, letters, share: block.shares[lane] })
      }
    }
  }

  expect found.sorted_by(item => item.entry) == items
}
