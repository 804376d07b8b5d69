// Made-up texts, for the tests here and in src/. They have few characters, so that they often
// overlap.

import random

pub fn random_text(chars: Str, least: Int, most: Int, edit rng: random.Rng) -> Text {
  choices = chars.char_list()
  Text.from_chars(List.filled_by(rng.between(least, most), _ => choices[rng.below(choices.size)]))
}

pub table Letter | char: Char {
  a              | 'a'
  b              | 'b'
  c              | 'c'
  space          | ' '
  accent         | 'é'
  emoji          | '🙂'
}

pub type Abc = Letter where it is :a | :b | :c
pub type AbOrSpace = Letter where it is :a | :b | :space
pub type AnyWidth = Letter where it is :a | :b | :space | :accent | :emoji

// A test that takes one of these gets a generated text, of up to so many of some of the letters.
pub type Letters<Some, most> = List<Some> where it.size <= most

// Its characters have 1 to 4 bytes.
pub type Word = Letters<AnyWidth, 5>
pub type WordPairs = List<(Word, Word)> where it.size <= 12

pub fn spelled(letters: [Letter]) -> Text { Text.from_chars(letters.map(letter => letter.char)) }
