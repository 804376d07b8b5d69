// What was learned, as a table that a person can read.

import unicode
import ./channel { Channel, Rewrite }
import ./corpus { Pair }
import ./quoting { quoted }
import ./survey
import ./symbols { Place, chars_in, place_of, text_of }

// A mistake that the source makes: it writes `observed` for `intended`.
pub data Confusion {
  intended: Text,
  observed: Text,
  place: Place,
  // How often it was made in training. Each alignment counts by its weight, so this has a fraction.
  count: F64,
  // The count, divided by the times that `intended` came up in that place.
  rate: F64,
  // The number of distinct examples whose likeliest alignments make it.
  support: Size,
}

// The row is about this rewrite.
pub spec fn shows(row: Confusion, rewrite: Rewrite) -> Bool {
  row.intended.char_list() == chars_in(rewrite.intended)
    and row.observed.char_list() == rewrite.observed
    and row.place == place_of(rewrite.intended)
}

// A row that isn't a single edit, as a caller can tell by looking at it.
pub spec fn is_longer_rule(row: Confusion) -> Bool {
  row.place != :anywhere or row.intended.char_count() > 1 or row.observed.char_count() > 1
}

// Lists the mistakes that some example's likeliest alignment makes, the commonest first.
pub fn confusions(channel: Channel, pairs: [Pair]) -> List<Confusion> {
  claim every row in result {
    any rewrite: Rewrite {
      shows(row, rewrite)
        and channel.can_make(rewrite)
        and row.support == survey.supporters(channel, pairs, rewrite)
    }
  }

  claim every rewrite: Rewrite {
    survey.supporters(channel, pairs, rewrite) == 0 or any row in result { shows(row, rewrite) }
  }

  used = survey.changes_used(channel, pairs)
  opportunities = survey.opportunities(used.keys(), pairs)
  counts = channel.expected_counts()

  var rows = used.map((rewrite, usage) => {
    // Fitting leaves out an edit whose share is negligible.
    count = counts.get(rewrite) else 0.0
    Confusion {
      intended: text_of(rewrite.intended),
      observed: Text.from_chars(rewrite.observed),
      place: place_of(rewrite.intended),
      count,
      rate: count / opportunities[rewrite.intended],
      support: usage.support(),
    }
  })

  prove every at, entry in used.entry_list() { shows(rows[at], entry.key) }
  prove every rewrite, _ in used {
    any row in rows { shows(row, rewrite) }
  }

  rows.sort_by(row => -row.count)
  prove every rewrite, _ in used {
    any row in rows { shows(row, rewrite) }
  }

  rows
}

pub fn table_of(rows: [Confusion]) -> Text {
  var cells: List<List<Text>> = [["intended", "observed", "where", "rate", "count", "examples"]]
  for row in rows {
    cells.push([
      quoted(row.intended),
      quoted(row.observed),
      row.place.label,
      "{(100.0 * row.rate).to_fixed(2)}%",
      row.count.to_fixed(1),
      "{row.support}",
    ])
  }

  unicode.format_table(cells, [:left, :left, :left, :right, :right, :right])
}
