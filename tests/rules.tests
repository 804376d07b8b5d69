import editcosts { Model, Options, Place, learn }
import ./sources { Habit, chance, examples_of, habit, sample, written }
import ./texts { Abc, Letters, Word, WordPairs, spelled }

// Lists the longer rules in the way that habits are written, as in "rn/m" or "<h/".
fn rules_of(model: Model) -> List<Text> {
  rules = model.confusions.filter(row => {
    row.place != :anywhere or row.intended.char_count() > 1 or row.observed.char_count() > 1
  })

  rules
    .map(row => {
      start = if row.place is :start | :whole_word { "<" } else { "" }
      end = if row.place is :end | :whole_word { ">" } else { "" }
      "{start}{row.intended}{end}/{row.observed}"
    })
    .sorted()
}

// Lists the table's rows without their counts and rates.
fn rows_of(model: Model) -> List<(Text, Text, Place, Size)> {
  model.confusions.map(row => (row.intended, row.observed, row.place, row.support))
}

fn learned(examples: Str, options: Options = Options {}) -> Text {
  rules_of(learn(written(examples), options)).join(" ")
}

test "three examples are enough for a rule, and two aren't" {
  expect learned("modern>modem corner>comer burn>bum") == "rn/m"
  expect learned("modern>modem corner>comer burn") == ""
}

test "an example supports a rule even if its edits could be lined up in another way" {
  (examples, rule) = each(
    // The extra n could be either one.
    ("column>colurnn time>tirne home>horne", "m/rn"),
    // The extra v could come after the end of the word.
    ("now>novv two>tvvo was>vvas", "w/vv"),
    // The extra e could come after the first one.
    ("end>eend stop>estop top>etop", "</e"),
  )

  expect learned("{examples} rain near under turn ten door one tree") == rule
}

type Position = inside | start | end

// Learns from three examples of one mistake. Two have digits beside it, and one has `before` and
// `after`. There should be one rule, which explains all three.
fn expect_one_rule(from: Str, to: Str, position: Position, before: Str, after: Str) {
  if from == to or (position == :inside and max(from.size, to.size) < 2) { return }

  // Elsewhere the source gets these letters right, so single edits can't account for the mistake.
  elsewhere = if position == :inside { "-a-b-c- " } else { "-a-b-c- -{from}- " }
  var examples = written(elsewhere.repeat(10))
  for (left, right) in [("1", "1"), ("2", "2"), (before, after)] {
    (prefix, suffix) =
      (if position == :start { "" } else { left }, if position == :end { "" } else { right })

    // An empty text has no word to start or end.
    if position != :inside and prefix + from + suffix == "" { return }
    examples.push(editcosts.Example {
      intended: prefix + from + suffix,
      observed: prefix + to + suffix,
    })
  }

  model = learn(examples.flat_map(example => List.filled(20, example)))
  expect model.confusions.map(row => row.support) == [3]
  expect rules_of(model).size == 1
}

// With so few letters, a mistake often resembles what's beside it.
type Piece = Letters<Abc, 3>

test "a mistake that three examples share becomes one rule, whatever is beside it" (
  intended: Piece,
  observed: Piece,
  position: Position,
  before: Piece,
  after: Piece,
) {
  expect_one_rule(spelled(intended), spelled(observed), position, spelled(before), spelled(after))
}

// Rules compete where a word repeats itself. Drawn words seldom do, so this tries them all.
test "a shared mistake becomes one rule in a word that repeats part of it" {
  set_time_limit(120s)
  from = each("a", "aa", "ab", "aaa", "aab", "aba", "abb", "abc")
  to = each("", "a", "b", "c", "aa", "ab", "ba", "bb", "aba", "bab")
  before = from.first_bytes(each(0..=from.size))
  after = from.last_bytes(each(0..=from.size))
  expect_one_rule(from, to, each(Position.all), before, after)
}

test "rules that compete for the same examples aren't all dropped" {
  // In "cacac", ac → a does as well as cac → a, and takes that example from it.
  expect learned("1cac1>1a1 2cac2>2a2 cacac>caa ".repeat(20) + "-a-b-c- ".repeat(200)) == "cac/a"

  // This typist doubles an s, and adds one to the end of a word.
  typed = """
    license>licensse this>thiss version>versions decision>decission source>ssource released>releascd
    also instead>insstead copyright output as have modify>modifys those at>ats in>ins scripts
    multiple>multiples the>tses to list solely software user>usser license>licenssc of no
    termination>terminations making>makinwg any gnu
    """

  expect learned(typed, Options { min_support: 5 }) == ">/s s/ss"
}

test "repeats are no support, whether of an example or inside one" {
  expect learned("modern>modem corner>comer rain near ".repeat(100)) == ""
  expect learned("barnburner>bambumer cornfern>comfem rain near") == ""
}

test "one word that's misread in three ways is three examples" {
  model = learn(written("corner>comer corner>comet corner>gomer rain near"))
  expect rows_of(model)[0] == ("rn", "m", :anywhere, 3)
}

test "the caller chooses how many examples are enough" {
  examples = "modern>modem corner>comer burn>bum rain near"
  expect learned(examples, Options { min_support: 3 }) == "rn/m"
  expect learned(examples, Options { min_support: 4 }) == ""
  expect learned("burn>bum rain near ran nor", Options { min_support: 1 }) == "rn/m"
}

test "the caller chooses how long a rule can be" {
  examples = sample(600, [habit("a", "wxyz", 0.5)])
  expect rules_of(learn(examples)) == ["a/wxyz"]

  rows = learn(examples, Options { max_rule_length: 2 }).confusions
  expect rows.all(row => row.intended.size <= 2 and row.observed.size <= 2)
  expect rows.any(row => row.observed.size == 2)
}

// Three words that have the same mistake, and one that has the same letters apart and gets them
// right.
fn mistaking(intended: Str, observed: Str) -> List<editcosts.Example> {
  wrong = ["1", "2", "3"].map(edge => "{edge}{intended}{edge}>{edge}{observed}{edge} ").join("")
  written("{wrong} {intended.char_list().reversed().map(char => "{char}").join("-")} ".repeat(20))
}

test "either side of a rule can be as long as the limit, and no longer" {
  length = each(2, 3, 4, 5)
  long = "abcde".first_bytes(length)
  (intended, observed) = each((long, "z"), ("z", long))
  examples = mistaking(intended, observed)
  rule = "{intended}/{observed}"
  expect rules_of(learn(examples, Options { max_rule_length: length })) == [rule]
  expect rules_of(learn(examples)).has(rule) == (length <= 4)

  rows = learn(examples, Options { max_rule_length: length - 1 }).confusions
  expect rows.all(row => row.intended.size < length and row.observed.size < length)
}

test "a cluster has to be 1.5 times as common as its edits predict, however much data there is" {
  // The source writes o for a in 60 cases of 100, but more often after x. At a lower rate the
  // single edit would remain the likelier explanation, and the rule would be dropped for lack of
  // support.
  (in_100, expected) = each((88, ""), (93, "xa/xo"))
  after_x = "xa>xo ".repeat(in_100) + "xa ".repeat(100 - in_100)
  elsewhere = "ba>bo ba>bo ba>bo ba ba ca>co ca>co ca>co ca ca ".repeat(500)
  expect learned((after_x + elsewhere).repeat(5), Options { min_support: 1 }) == expected
}

test "a source's habit is found, with nothing else beside it" {
  set_time_limit(120s)
  (intended, observed) = each(
    ("rn", "m"),
    ("m", "rn"),
    ("ie", "ei"),
    ("ll", "l"),
    ("sa", "za"),
    ("<h", ""),
    ("e>", ""),
    ("<", "e"),
    (">", "s"),
    ("n>", "ng"),
  )

  model = learn(sample(800, [habit(intended, observed, 0.5), habit("o", "0", 0.1)]))
  expect rules_of(model) == ["{intended}/{observed}"]
}

test "edits that only meet by chance aren't promoted" {
  set_time_limit(120s)
  rate = each(0.05, 0.3, 1.0)
  habits: List<Habit> = [habit("a", "4", rate), habit("e", "3", rate), habit("l", "", rate)]
  expect rules_of(learn(sample(800, habits))).is_empty()
}

test "a rule that meets another edit by chance doesn't become a second rule" {
  set_time_limit(120s)

  // Until m → rn is a rule, "em" → "rn" looks like a pair of substitutions that nothing explains.
  model = learn(sample(300, [habit("m", "rn", 0.5), habit("e", "", 0.3)], seed: each(1..=8)))
  expect rules_of(model) == ["m/rn"]
}

test "the last round's rules are adopted, and need support like any others" {
  set_time_limit(120s)

  // The first round makes 61 rules, and "em" has to wait for the second, since "m" is one of them.
  others = List.filled_by(60, at => {
    [a, b, c] = List.filled_by(3, which => Char.of(u32(0x4e00 + 3 * at + which)) else '?')
      else panic("there are three")
    "1{a}1>1{b}{c}1 2{a}2>2{b}{c}2 3{a}3>3{b}{c}3 "
  })

  (special, expected) = each(("1em1>1x1 2em2>2x2 3em3>3x3", true), ("1em1>1x1 2em2>2x2", false))
  common = "4m4>4rn4 5m5>5rn5 6m6>6rn6 7m7>7rn7 1e2e3e 4m5m6 "
  rules = rules_of(learn(written("{others.join("")} {common} {special} ".repeat(20))))
  expect rules.has("m/rn") and rules.has("em/x") == expected
  expect rules.size == 61 + Int(expected)
}

test "an insertion can be made more often than there are gaps" {
  [row] = learn(written(">ababab >abababab >ababababab ".repeat(20)), Options {
    max_rule_length: 2,
  }).confusions else panic("there is one mistake")

  expect (row.intended, row.observed) == ("", "ab") and row.rate.is_near(4.0, 0.001)
}

test "a rule is cheap as a whole, and its parts stay costly" {
  model = learn(sample(800, [habit("rn", "m", 0.5)]))
  expect model.explain("corner", "comer").text() == `"rn" → "m" at 2`
  expect chance(model, "rn", "m").is_near(0.5, 0.15)
  expect chance(model, each("r", "n"), each("", "m")) < 0.002
}

test "a mistake at the edge of a word is costly elsewhere" {
  model = learn(written("hat>at hen>en hill>ill house>ouse the she chat ahead with"))
  expect rules_of(model) == ["<h/"]
  expect model.rank("at", ["ath", "aht", "hat"])[0].candidate == "hat"
  expect model.cost("the hen", "the en") + 3.0 < model.cost("the hen", "te hen")
}

test "the two edges of a word have their own rates" {
  model = learn(sample(1500, [habit("<h", "", 0.8), habit("h>", "", 0.2)]))
  expect rules_of(model) == ["<h/", "h>/"]
  expect chance(model, "hat", "at").is_near(0.8, 0.1)
  expect chance(model, "ath", "at").is_near(0.2, 0.1)
  expect chance(model, "aht", "at") < 0.01
}

test "the edge of a word doesn't count toward a rule's length" {
  examples = written("hat>at hen>en hill>ill house>ouse the she chat ahead with")
  expect rows_of(learn(examples, Options { max_rule_length: 1 })) == [("h", "", :start, 4)]
}

test "a word ends after the punctuation that touches it" {
  dropped = "going>goin making>makin reading>readin typing>typin"
  model = learn(written("{dropped} sign finger great again"))
  expect rows_of(model) == [("g", "", :end, 4)]
  expect model.cost("going", "goin").to_fixed(2) == "0.38"
  expect model.cost("going,", "goin,").to_fixed(2) == "8.07"
}

// Reads examples in which _ stands for a space.
fn phrases(list: Str) -> List<editcosts.Example> {
  written(list).map(example => editcosts.Example {
    intended: example.intended.replace("_", " "),
    observed: example.observed.replace("_", " "),
  })
}

test "a rule can be about a whole word, or reach across a space" {
  whole = phrases(
    "to_be>2_be go_to>go_2 to_me>2_me up_to_us>up_2_us " + "top_into_stop_toe_auto ".repeat(4)
  )
  expect rules_of(learn(whole)) == ["<to>/2"]

  across = phrases(
    "did_you>dijou had_yet>hajet bad_year>bajear " + "do_my_dry_day_so_yes_and_no ".repeat(4)
  )
  expect rules_of(learn(across)) == ["d y/j"]
}

test "no rule depends on the edge of a word that the table can't show" {
  // A space is lost only before a word, or only after one. A rule for that would be listed as
  // dropping a space anywhere, at a rate that holds only beside a word.
  examples = phrases(each("_a>a _b>b _c>c a_ b_ c_ __ ", "a_>a b_>b c_>c _a _b _c __ ").repeat(20))
  [row] = learn(examples).confusions else panic("there is one mistake")
  expect (row.intended, row.observed, row.place) == (" ", "", :anywhere)
  expect row.rate.is_near(3.0 / 8.0, 0.001)
}

type Support = Int where 1 <= it <= 3

test "each rule is used in the explanations of enough distinct examples" (
  pairs: WordPairs,
  needed: Support,
) {
  // The repeats make clusters look significant, so that the support is what decides.
  examples = examples_of(pairs).flat_map(example => List.filled(20, example))
  model = learn(examples, Options { min_support: needed })

  for row in model.confusions {
    supporters = Set.of(examples).count(example => {
      model.explain(example.intended, example.observed).edits.any(change => {
        (change.intended, change.observed, change.place) == (row.intended, row.observed, row.place)
      })
    })

    expect row.support == supporters
    is_single =
      row.place == :anywhere and max(row.intended.char_count(), row.observed.char_count()) == 1
    expect is_single or supporters >= needed
  }
}

test "with rules too, any text can be explained" (pairs: WordPairs, from: Word, to: Word) {
  examples = examples_of(pairs).flat_map(example => List.filled(20, example))
  model = learn(examples, Options { min_support: 1 })
  for example in examples_of(pairs) + examples_of([(from, to)]) {
    expect model.cost(example.intended, example.observed).is_finite()
    expect model.explain(example.intended, example.observed).apply(example.intended)
      == example.observed
  }
}

test "a rule that was always used in training can still be passed over" {
  model = learn(written("modern>modem corner>comer burn>bum ".repeat(1000)))
  expect 10.0 < model.cost("burn", "burn") < 40.0
}

test "a hundred near-certain rules for one place leave other edits possible" {
  set_time_limit(120s)

  // Every four characters of the notice become a rule, and they all fit every gap.
  notice = Text.from_chars(List.filled_by(400, at => Char.of(u32(0x4e00 + at)) else '?')).repeat(3)
  model = learn(written("a>{notice}a b>{notice}b c>{notice}c ".repeat(1000)))
  expect model.cost("cat", "cut").is_finite()
  expect model.explain("cat", "cut").text() == `"a" → "u" at 1`
}

// Adds up the chances of `start` and of all its continuations by up to `more` characters, for a
// model that has seen only a, b and c. One other character stands for the rest of Unicode.
fn chance_of_outputs(model: Model, intended: Str, start: Str, more: Int) -> F64 {
  var total = chance(model, intended, start)
  if more == 0 { return total }

  for (next, alike) in [("a", 1), ("b", 1), ("c", 1), ("ж", 1_112_064 - 3)] {
    total += F64(alike) * chance_of_outputs(model, intended, start + next, more - 1)
  }

  total
}

test "the chances of all outputs add up to 1, however many learned rules match" {
  set_time_limit(120s)
  model = learn(
    written("ab>c ab>ba ab cab>cc bca>bc ca>c cac>cac bb>b bcb cbc acc aac ".repeat(50)),
    Options { min_support: 1 },
  )
  expect rules_of(model) == ["<ab/ba", "<ab>/c", "<bb/b", "<cab/cc", "ca>/c"]

  total = chance_of_outputs(model, each("", "c", "ab", "ca", "bb", "cab"), "", 6)
  expect 0.99999 < total < 1.0 + 1e-12
}
