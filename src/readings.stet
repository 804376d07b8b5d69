// The ways to read a run of a text, and what each costs.

import unicode
import ./capitals { capitalized, small_of }
import ./channel { Channel }
import ./lattice { cost_of }
import ./search { Match, Search, Start }
import ./tally { Tally }
import ./word_list { WordList }

// What it costs, in bits, to leave a run as it is without taking it for a listed word.
pub data UnknownCost {
  per_run: F64 = 10.0,
  // The punctuation at the run's ends isn't counted.
  per_char: F64 = 2.0,
}

// A run with more characters than this is always left as it is.
const longest_run = 64

// A longest stretch with no white space, which begins at the byte `at` of the whole text.
pub data Run { at: Size, text: Str }

fn Run.is_too_long(self) -> Bool { @text.char_count() > longest_run }

// The bytes from `start` up to `end` of the whole text stand for `replacement`. What was weighed is
// `listed` coming out as `read_as`, which differ from those two only by a word's first capital.
pub data Mend {
  start: Size,
  end: Size,
  replacement: Text,
  listed: Text,
  read_as: Text,
  lost_capitals: Int,
}

pub data Reading { cost: F64, mend: Mend? }

pub fn Reading.tally(self) -> Tally {
  Tally { cost: @cost, changes: Int(@mend is not none), lost_capitals: @mend?.lost_capitals else 0 }
}

pub spec fn Reading.is_from(self, reader: Reader) -> Bool {
  mend = @mend else return true
  reader.words.has_one_or_two(mend.replacement, reader.capitals)
}

fn Reading.improve(edit self, take other: Reading) {
  if other.tally().beats(@tally()) { self = other }
}

pub data Reader {
  channel: read Channel,
  words: read WordList,
  unknown: UnknownCost,
  capitals: Bool,
}

// One run, or two that may be joined, with the places where listed words may begin and end in it.
// It begins at the byte `at` of the whole text.
data Piece { at: Size, search: read Search, starts: List<Start>, ends: List<Size> }

// No capital is read as small unless the setting is on.
spec fn Reader.allows(self, piece: Piece) -> Bool {
  @capitals or every start in piece.starts { not start.is_lowered() }
}

// Returns the best reading of a run by itself.
pub fn Reader.read_alone(self, run: Run) -> Reading {
  claim result.is_from(self)

  var best = Reading { cost: @unknown.of(run.text), mend: none }
  if run.is_too_long() { return best }

  chars = run.text.char_list()
  search = Search(@channel, @words, chars)
  starts = search.starts_at(starts_in(chars), @capitals)
  piece = Piece { at: run.at, search, starts, ends: ends_in(chars) }
  @try_one_word(piece, edit best)
  @try_two_words(piece, edit best)
  best
}

// Improves on `best` with a listed word, if one beats it.
fn Reader.try_one_word(self, piece: Piece, edit best: Reading) {
  proved require @allows(piece) and best.is_from(self)
  claim best.is_from(self)

  piece.search.each_match(piece.starts, piece.ends, best.tally().budget(), found => {
    invariant best.is_from(self)

    best.improve(@as_word(piece, found))
    best.tally().budget()
  })
}

// Improves on `best` with two listed words that lost their space, if any beat it. The two parts
// don't affect each other's cost.
fn Reader.try_two_words(self, piece: Piece, edit best: Reading) {
  proved require @allows(piece) and best.is_from(self)
  claim best.is_from(self)

  lost_space = cost_of(@channel, " ", [])
  if best.tally().budget() - lost_space < 2.0 * @words.lowest_price { return }

  // Each part leaves enough of the budget for the other, so most cuts of a long run need no search.
  Piece { search, starts, ends, .. } = piece
  floors = search.floors(ends)
  for cut in 1..search.observed.size {
    budget = best.tally().budget() - lost_space
    if search.floors([cut]).lowest(starts) > budget - @words.lowest_price { continue }

    later = search.starts_at([cut], @capitals)
    first = search.best_match(starts, [cut], budget - floors.lowest(later)) else continue
    second = search.best_match(later, ends, budget - first.cost) else continue
    best.improve(Reading {
      cost: first.cost + lost_space + second.cost,
      mend: @mend_both(piece, first, second),
    })
  }
}

// Returns the best reading of a text's two runs as one word, if that's allowed and beats `apart`.
pub fn Reader.read_joined(self, text: Str, first: Run, second: Run, apart: Tally) -> Reading? {
  claim if result is some(reading) { reading.is_from(self) }

  gap = text[first.at + first.text.size..second.at]
  if gap != " " or first.is_too_long() or second.is_too_long() { return none }

  (before, after) = (first.text.char_list(), second.text.char_list())
  search = Search(@channel, @words, before + [' '] + after)
  starts = search.starts_at(starts_in(before), @capitals)
  ends: List<Size> = ends_in(after).map(end => before.size + 1 + end)
  found = try search.best_match(starts, ends, apart.budget())
  reading = @as_word(Piece { at: first.at, search, starts, ends }, found)
  if reading.tally().beats(apart) { reading } else { none }
}

fn UnknownCost.of(self, run: Str) -> F64 {
  counted = unicode.trim_where(run, unicode.is_punctuation_or_symbol).char_count()
  if counted == 0 { 0.0 } else { @per_run + @per_char * F64(counted) }
}

// Lists where a word may begin in a run, if only punctuation is kept before it and something is
// read. The likeliest place comes first, so that a search's budget shrinks early.
fn starts_in(run: [Char]) -> List<Size> {
  last = run.find_where(char => not unicode.is_punctuation_or_symbol(char)) else run.size - 1
  List.filled_by(last + 1, more_read => last - more_read)
}

// Does the same for where a word may end.
fn ends_in(run: [Char]) -> List<Size> { starts_in(run.reversed()).map(kept => run.size - kept) }

fn Reader.as_word(self, piece: Piece, found: Match) -> Reading {
  claim if @capitals or found.casing != :lowered { result.is_from(self) }

  mend = @mend(piece, found)
  Reading { cost: found.cost, mend: if mend.listed == mend.read_as { none } else { mend } }
}

fn Reader.mend(self, piece: Piece, found: Match) -> Mend {
  claim if @capitals or found.casing != :lowered {
    @words.has_one(result.replacement.bytes, @capitals)
  }

  listed = @words.entries[found.entry].word
  chars = piece.search.observed
  var replacement = copy listed, read_as = copy chars[found.start..found.end]
  if found.casing == :lowered {
    replacement = capitalized(listed) else panic("the word starts with a small letter")
    read_as[0] = small_of(read_as[0]) else panic("the match starts with a capital")
  }

  Mend {
    start: piece.at + byte_count(chars[..found.start]),
    end: piece.at + byte_count(chars[..found.end]),
    replacement,
    listed,
    read_as: Text.from_chars(read_as),
    lost_capitals: found.tally().lost_capitals,
  }
}

// Makes one mend of two matches that touch, with the space that was lost between their words.
fn Reader.mend_both(self, piece: Piece, first: Match, second: Match) -> Mend {
  claim if @capitals or (first.casing != :lowered and second.casing != :lowered) {
    @words.has_one_or_two(result.replacement, @capitals)
  }

  (left, right) = (@mend(piece, first), @mend(piece, second))
  Mend {
    start: left.start,
    end: right.end,
    replacement: "{left.replacement} {right.replacement}",
    listed: "{left.listed} {right.listed}",
    read_as: left.read_as + right.read_as,
    lost_capitals: left.lost_capitals + right.lost_capitals,
  }
}

fn byte_count(chars: [Char]) -> Size { chars.sum(char => char.utf8_size()) }
