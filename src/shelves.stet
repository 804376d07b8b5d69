// A list's words, laid out so that a search can work on many of them side by side.

import ./symbols { Symbol }

pub const lanes = 16

// A number for each word of a block.
pub type Lanes = [F64; lanes]

// A symbol's position in the alphabet.
pub type Code = u32
pub type Codes = [Code; lanes]

const start_code: Code = 0
const end_code: Code = 1

// Up to `lanes` words of one length, the commonest first. A lane with no word has a share of 0.
pub data Block {
  // Each word's position in the list, and its share of the list's weight.
  entries: List<Size>,
  shares: Lanes,
  // The marks for the words' starts, their first letters, and so on to the marks for their ends.
  symbols: List<Codes>,
}

// All the words of one length, the commonest first.
pub data Shelf { length: Size, blocks: List<Block> }

// The alphabet has the marks for a word's edges, and then the words' letters.
pub data Shelves { alphabet: Map<Symbol, Code>, shelves: List<Shelf> }

pub fn Shelves.most_letters(self) -> Size { @shelves.last()?.length else 0 }

pub data Item { entry: Size, letters: List<Char>, share: F64 }

pub fn Shelves.new(take items: List<Item>) -> Shelves {
  // Words with equal shares go by their letters, since those that begin alike are ruled out
  // together.
  items.sort_by(item => (item.letters.size, -item.share, item.letters[..]))

  var alphabet: Map<Symbol, Code> =
    Map.of_pairs([(Symbol.word_start, start_code), (:word_end, end_code)])
  var shelves = List<Shelf>()
  for alike in items.chunks_by(item => item.letters.size) {
    length = alike[0].letters.size
    var blocks = List<Block>()
    for some_items in alike.chunks(lanes) {
      var block = Block {
        entries: some_items.map(item => item.entry),
        shares: [0.0; lanes],
        symbols: List.filled(length + 2, [end_code; lanes]),
      }

      block.symbols[0] = [start_code; lanes]
      for lane, item in some_items {
        block.shares[lane] = item.share
        for at, letter in item.letters {
          block.symbols[at + 1][lane] = alphabet.get_or_insert(:char(letter), Code(alphabet.size))
        }
      }

      blocks.push(block)
    }

    shelves.push(Shelf { length, blocks })
  }

  Shelves { alphabet, shelves }
}
