import ./symbols { text_of }

type Letter = a | b | accent
type Word = List<Letter> where 1 <= it.size <= 4

fn spelled(word: Word) -> Text {
  Text.from_chars(word.map(letter => "abé".char_list()[Int(letter)]))
}

// Returns the positions of the words below a node, and checks what it and each node below it say
// about them.
fn words_below(trie: Trie, leaves: [Leaf], at: Size, before: Str) -> List<Size> {
  node = trie.nodes[at]
  prefix = before + text_of([trie.alphabet[node.symbol]])
  var found: List<Size> = if node.letters_left == 0 { [node.first] } else { [] }
  for child in node.first..node.end { found.append(words_below(trie, leaves, child, prefix)) }

  fitting = leaves.filter(leaf => {
    leaf.word.starts_with(prefix)
      and leaf.word.char_count() == prefix.char_count() + node.letters_left
  })

  expect found.map(position => leaves[position].word).sorted()
    == fitting.map(leaf => leaf.word).sorted()
  expect node.largest_share == fitting.map(leaf => leaf.share).max()
  expect node.total_share == fitting.sum(leaf => leaf.share)
  found
}

test "each node stands for all the words of its length that have its prefix" (
  counts: [(Word, u8)],
) {
  shares = Map.of(counts, ((word, count)) => (spelled(word), F64(count) / 256.0)).entry_list()
  leaves = shares.map(entry => Leaf { word: entry.key, share: entry.value })
  trie = Trie(leaves)

  var found = List<Size>()
  for root in 0..trie.root_count {
    expect trie.alphabet[trie.nodes[root].symbol] == :word_start
    expect root == 0 or trie.nodes[root - 1].letters_left < trie.nodes[root].letters_left
    found.append(words_below(trie, leaves, root, ""))
  }

  expect found.size == leaves.size
}
