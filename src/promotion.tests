import ./fixtures { rewrite_of, untrained }
import ./symbols { symbols_of }

fn allows(intended: Str, observed: Str) -> Bool { can_be_rule(rewrite_of(intended, observed)) }

test allows {
  "rn", "m"    => true
  "m", "rn"    => true
  "", "ab"     => true
  "<h", ""     => true
  ">", "s"     => true
  "<", "e"     => true
  "d> <y", "j" => true
  // Single edits.
  "a", "o"     => false
  "a", ""      => false
  "", "a"      => false
  // No mistake.
  "ab", "ab"   => false
  "<a", "a"    => false
  // The edge of a word that's outside the rule.
  "> ", ""     => false
  " <", ""     => false
}

// Counts the clusters that one example has under a rewrite, in a model that has learned nothing.
fn cluster_count(intended: Str, observed: Str, from: Str, to: Str) -> Size {
  channel = untrained("")
  (symbols, chars) = (symbols_of(intended), observed.char_list())
  lattice = Lattice(channel, symbols, chars)
  found =
    find_clusters([Alignment { mismatches: mismatches_in(lattice, 4), lattice, times: 1.0 }], 4)
  found.get(rewrite_of(from, to))?.size else 0
}

test cluster_count {
  // Either l could be the one that was lost.
  "llama", "lama", "<l", ""  => 1
  "ball", "bal", "l>", ""    => 1
  "ball", "bal", "al", "a"   => 1
  "balk", "bak", "l>", ""    => 0
  // A mistake counts once, however many places it fits.
  "alllo", "allo", "ll", "l" => 1
  "llall", "lal", "ll", "l"  => 2
  // A cluster stops at the mismatch before it.
  "a", "aaa", "a", "aa"      => 1
}
