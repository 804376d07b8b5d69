// A list's words as trees of their prefixes, so that a search can rule out many words at once.
//
// There's a tree for each length of word. That shares fewer prefixes than one tree would, but a
// search then knows how many letters are still to come, and can rule out far more.

import ./symbols { Symbol }

// A word, and its share of the list's weight.
pub data Leaf { word: Str, share: F64 }

// Stands for the words of one length that have one prefix.
pub data Node {
  // The position in the alphabet of the prefix's last symbol.
  symbol: Size,
  letters_left: Size,
  // The children are the nodes from `first` up to `end`. If no letters are left, there are none,
  // and `first` is the word's position in the list.
  first: Size,
  end: Size,
  largest_share: F64,
  total_share: F64,
}

// The first nodes are the roots, from the shortest words to the longest. Their symbol is the mark
// for a word's start.
pub data Trie { alphabet: List<Symbol>, nodes: List<Node>, root_count: Size }

// A word's symbols are given by their positions in the alphabet.
data Spelling { symbols: List<Size>, position: Size, share: F64 }

// The words have to be distinct.
pub fn Trie.new(leaves: [Leaf]) -> Trie {
  var alphabet = Map<Symbol, Size>()
  var spellings = List.filled_by(leaves.size, position => {
    var symbols: List<Size> = [alphabet.get_or_insert(:word_start, alphabet.size)]
    for char in leaves[position].word.chars {
      symbols.push(alphabet.get_or_insert(:char(char), alphabet.size))
    }

    Spelling { symbols, position, share: leaves[position].share }
  })

  spellings.sort_by(spelling => (spelling.symbols.size, spelling.symbols[..]))

  // Until a node has its children, `first` and `end` give its words in `spellings`.
  var nodes = List<Node>()
  add_nodes(edit nodes, spellings, 0, spellings.size, 0)
  root_count = nodes.size

  // Going depth first keeps the rest of a word together in memory.
  var unfinished: List<Size> = List.filled_by(root_count, root => root)
  while unfinished.pop() is some(at) {
    Node { letters_left, first, end, .. } = nodes[at]
    if letters_left == 0 {
      nodes[at].first = spellings[first].position
      nodes[at].end = nodes[at].first
      continue
    }

    nodes[at].first = nodes.size
    add_nodes(edit nodes, spellings, first, end, spellings[first].symbols.size - letters_left)
    nodes[at].end = nodes.size
    for child in nodes[at].first..nodes[at].end { unfinished.push(child) }
  }

  Trie { alphabet: alphabet.keys(), nodes, root_count }
}

// Adds a node for each group of the spellings from `first` up to `end` that have the same length,
// and the same symbol at `depth`.
fn add_nodes(edit nodes: List<Node>, spellings: [Spelling], first: Size, end: Size, depth: Size) {
  for at in first..end {
    Spelling { symbols, share, .. } = spellings[at]
    (symbol, letters_left) = (symbols[depth], symbols.size - depth - 1)
    if at > first
        and edit nodes.last() is some(node)
        and (node.symbol, node.letters_left) == (symbol, letters_left) {
      node.end = at + 1
      node.largest_share = max(node.largest_share, share)
      node.total_share += share
    } else {
      nodes.push(Node {
        symbol,
        letters_left,
        first: at,
        end: at + 1,
        largest_share: share,
        total_share: share,
      })
    }
  }
}
