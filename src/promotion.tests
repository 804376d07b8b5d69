import ./chances { marked }

fn allows(intended: Str, observed: Str) -> Bool {
  can_be_rule(Rewrite { intended: marked(intended), observed: observed.char_list() })
}

test allows {
  "rn", "m"    => true
  "m", "rn"    => true
  "", "ab"     => true
  "<h", ""     => true
  ">", "s"     => true
  "<", "e"     => true
  "d> <y", "j" => true
  // Single edits.
  "a", "o"     => false
  "a", ""      => false
  "", "a"      => false
  // No mistake.
  "ab", "ab"   => false
  "<a", "a"    => false
  // The edge of a word that's outside the rule.
  "> ", ""     => false
  " <", ""     => false
}
