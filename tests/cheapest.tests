// Compares corrections with a plain version that tries every reading.

import editcosts { Correction, Model, UnknownCost, WordList }
import random
import unicode
import ./noise { letters, model_of, random_model, random_weights }
import ./texts { random_text }

data Rules { model: Model, weights: Map<Text, F64>, unknown: UnknownCost, capitals: Bool }

// A way to read some text, with the text that it gives and how many capitals it loses.
data Reading { text: Text, cost: F64, changes: Int = 0, lost: Int = 0 }

type Readings = List<Reading>

fn Reading.then(self, next: Reading) -> Reading {
  Reading {
    text: @text + next.text,
    cost: @cost + next.cost,
    changes: @changes + next.changes,
    lost: @lost + next.lost,
  }
}

// The second pair differ in their bytes, the third are punctuation too, and ß and ẞ aren't a pair.
const cased_letters = "aAaAⱥȺⓐⒶßẞ!"
const partners = [('A', 'a'), ('Ⱥ', 'ⱥ'), ('Ⓐ', 'ⓐ')]

fn is_punctuation(char: Char) -> Bool { char is '!' | '🙂' | 'Ⓐ' | 'ⓐ' }

fn starts_with_capital(chars: [Char]) -> Bool { partners.any(pair => pair.0 == chars[0]) }

// Lists each word with what it costs for it to be chosen and come out as these characters.
fn Rules.as_words(self, chars: [Char]) -> Readings {
  var options = @as_they_stand(chars)
  if @capitals and partners.first_where(pair => pair.0 == chars[0]) is some((_, first)) {
    for (word, cost) in @as_they_stand([first] + chars[1..]) {
      for (capital, small) in partners {
        if word.strip_prefix("{small}") is some(rest) { options.push(("{capital}{rest}", cost)) }
      }
    }
  }

  options.map(((text, cost)) => {
    is_lost = starts_with_capital(chars) and not starts_with_capital(text.char_list())
    Reading { text, cost, lost: Int(is_lost) }
  })
}

fn Rules.as_they_stand(self, chars: [Char]) -> List<(Text, F64)> {
  total = @weights.values().sum()
  @weights.map(
    (word, weight) => (word, @model.cost(word, Text.from_chars(chars)) - (weight / total).log2())
  )
}

fn Rules.as_unknown(self, run: [Char]) -> F64 {
  first = run.find_where(char => not is_punctuation(char)) else return 0.0
  last = run.find_last_where(char => not is_punctuation(char)) else return 0.0
  @unknown.per_run + @unknown.per_char * F64(last + 1 - first)
}

fn Rules.as_two_words(self, chars: [Char]) -> Readings {
  var options = Readings()
  space = Reading { text: " ", cost: @model.cost(" ", "") }
  for cut in 1..chars.size {
    seconds = @as_words(chars[cut..])
    for first in @as_words(chars[..cut]) {
      for second in seconds { options.push(first.then(space).then(second)) }
    }
  }

  options
}

// Lists the readings of one run, or of two with a space between them, as listed words.
fn Rules.as_listed(self, chars: [Char]) -> Readings {
  var readings = Readings()
  for start in 0..chars.size {
    for end in start + 1..=chars.size {
      (before, inside, after) = (chars[..start], chars[start..end], chars[end..])
      if not (before.all(is_punctuation) and after.all(is_punctuation)) { continue }
      if inside[0] == ' ' or inside[inside.size - 1] == ' ' { continue }

      var options = @as_words(inside)
      if not chars.has(' ') { options.append(@as_two_words(inside)) }
      for words in options {
        text = Text.from_chars(before) + words.text + Text.from_chars(after)
        readings.push(Reading {
          ..words,
          text,
          changes: Int(words.text != Text.from_chars(inside)),
        })
      }
    }
  }

  readings
}

fn run_end(chars: [Char], start: Int) -> Int {
  start + (chars[start..].find_where(char => char.is_space()) else (chars.size - start))
}

// Lists the readings of a text that cost least, but for rounding.
fn Rules.cheapest(self, chars: [Char]) -> Readings {
  if chars.is_empty() { return [Reading { text: "", cost: 0.0 }] }

  end = run_end(chars, 0)
  if end == 0 {
    return @followed_by([Reading { text: Text.from_chars(chars[..1]), cost: 0.0 }], chars[1..])
  }

  var alone = @as_listed(chars[..end])
  alone.push(Reading { text: Text.from_chars(chars[..end]), cost: @as_unknown(chars[..end]) })
  var readings = @followed_by(alone, chars[end..])
  if chars.get(end) == ' ' and run_end(chars, end + 1) > end + 1 {
    next_end = run_end(chars, end + 1)
    readings.append(@followed_by(@as_listed(chars[..next_end]), chars[next_end..]))
  }

  least = readings.map(reading => reading.cost).min() else panic("a run can always be left")
  readings.filter(reading => reading.cost <= least + 1e-11)
}

fn Rules.followed_by(self, starts: Readings, rest: [Char]) -> Readings {
  @cheapest(rest).flat_map(ending => starts.map(start => start.then(ending)))
}

// Makes the changes from right to left, so that their offsets stay true.
fn with_changes(observed: Str, correction: Correction) -> Text? {
  var text = copy observed
  for change in reverse correction.changes {
    end = change.at + change.observed.size
    if text.slice(change.at, end) != change.observed { return none }
    text = text[..change.at] + change.replacement + text[end..]
  }

  text
}

// Returns the correction, having checked it against all the readings.
fn Rules.checked_correction(self, observed: Str) -> Correction {
  correction = @model.correct(observed, WordList(@weights), @unknown, @capitals)
  cheapest = @cheapest(observed.char_list())
  expect correction.cost.is_near(cheapest[0].cost, 1e-9)
  expect correction.changes.size == cheapest.map(reading => reading.changes).min()

  plainest = cheapest.filter(reading => reading.changes == correction.changes.size)
  fewest_lost = plainest.map(reading => reading.lost).min()
  expect plainest.any(reading => {
    reading.text == correction.text and (not @capitals or reading.lost == fewest_lost)
  })

  expect with_changes(observed, correction) == correction.text
  for change in correction.changes {
    expect change.replacement != change.observed
    expect change.explanation.apply(change.replacement) == change.observed
    if @capitals { continue }

    words = change.replacement.split(' ').list()
    expect words.size <= 2 and words.all(word => @weights.has(word))
    expect change.explanation == @model.explain(change.replacement, change.observed)
  }

  correction
}

test "a correction is the cheapest of all readings" (seed: Int) {
  set_time_limit(120s)
  var rng = random.new(seed)
  model = random_model(edit rng)
  weights = random_weights(6, edit rng)
  unknown = UnknownCost { per_run: F64(rng.below(20)), per_char: F64(rng.below(8)) }
  observed = random_text("{letters}{letters}   \n", 0, 10, edit rng)
  _ = Rules { model, weights, unknown, capitals: false }.checked_correction(observed)
}

// Checks the corrections with `capitals` off and on, and that the second costs no more.
fn Rules.check_both_settings(self, observed: Str) {
  off = Rules { ..self, capitals: false }.checked_correction(observed)
  on = Rules { ..self, capitals: true }.checked_correction(observed)
  expect on.cost <= off.cost + 1e-9
}

test "a text with capitals gets its cheapest reading, and the setting never adds to its cost" (
  seed: Int,
) {
  set_time_limit(120s)
  var rng = random.new(seed)
  model = random_model(edit rng, cased_letters)
  weights = random_weights(6, edit rng, cased_letters)
  unknown = UnknownCost { per_run: F64(rng.below(80)), per_char: F64(rng.below(8)) }
  observed = random_text("{cased_letters}  ", 0, 8, edit rng)
  Rules { model, weights, unknown, capitals: true }.check_both_settings(observed)
}

// To a model that has seen none of these letters they're all alike, so most readings have a tie.
test "of tied readings with as few changes, none loses fewer capitals" (seed: Int) {
  set_time_limit(120s)
  var rng = random.new(seed)
  model = random_model(edit rng, "xy")
  weights = random_weights(6, edit rng, cased_letters)
  unknown = UnknownCost { per_run: F64(rng.below(200)), per_char: F64(rng.below(40)) }
  observed = random_text("{cased_letters}AȺ  ", 1, 8, edit rng)
  _ = Rules { model, weights, unknown, capitals: true }.checked_correction(observed)
}

// Each ж costs some 30 bits, so these runs' chances are too small for an F64.
test "a long run that's like no word gets its cheapest reading, whatever an unknown run costs" (
  seed: Int,
) {
  set_time_limit(120s)
  var rng = random.new(seed)
  model = random_model(edit rng, cased_letters)
  weights = random_weights(3, edit rng, cased_letters)
  unknown = UnknownCost { per_run: F64(10).powi(rng.between(2, 6)) }
  observed = random_text("aAȺ!{"ж".repeat(rng.below(30))}", 30, 64, edit rng)
  _ = Rules { model, weights, unknown, capitals: rng.chance(0.5) }.checked_correction(observed)
}

test "two readings that are 2e-12 bits apart are tied" {
  model =
    model_of([("", " "), ("ẞA", ""), (" Ⓐ", "ⱥȺⒶ"), ("A", "ß"), ("", ""), ("!A", "! "), ("", "Ⓐ")])

  weights: Map<Text, F64> = Map.of_pairs([("a", 10.0)])
  unknown = UnknownCost { per_run: 58.0, per_char: 5.0 }
  rules = Rules { model, weights, unknown, capitals: true }
  observed = "!Ⱥ aa ⱥ!"

  [small, capital] = rules.cheapest(observed.char_list()) else panic("two readings tie")
  expect (small.text, capital.text) == ("!a a a a!", "!A a a a!")
  expect (small.cost - capital.cost).is_near(2e-12, 5e-13)
  rules.check_both_settings(observed)
}

test "a capital that's read as small shows the mistakes that a small letter would" (seed: Int) {
  set_time_limit(120s)
  var rng = random.new(seed)
  model = random_model(edit rng)
  weights = random_weights(6, edit rng)
  observed = random_text("{letters}ABÉ ", 0, 8, edit rng)
  unknown = UnknownCost { per_run: 99.0 }
  for change in model.correct(observed, WordList(weights), unknown, capitals: true).changes {
    // Unless each capital became a word's, some were read as they stand.
    if capital_count(change.observed) != capital_count(change.replacement) { continue }

    small = model.explain(unicode.lower(change.replacement), unicode.lower(change.observed))
    expect change.explanation.cost == small.cost
    expect change.explanation.edits.map(it => (it.place, it.cost))
      == small.edits.map(it => (it.place, it.cost))
  }
}

fn capital_count(text: Str) -> Int { text.char_list().count(unicode.is_upper) }
