// What was learned, as a table that a person can read.

import unicode
import ./channel { Channel, Rewrite }
import ./corpus { Pair }
import ./explanations { quoted }
import ./survey
import ./symbols { Place, place_of, text_of }

// A mistake that the source makes: it writes `observed` for `intended`.
pub data Confusion {
  intended: Text,
  observed: Text,
  place: Place,
  // How often it was made in training. Each alignment counts by its weight, so this has a fraction.
  count: F64,
  // The count, divided by the times that `intended` came up in that place.
  rate: F64,
  // The number of distinct examples whose likeliest alignments make it.
  support: Size,
}

// Lists the mistakes that some example's likeliest alignment makes, the commonest first.
pub fn confusions(channel: Channel, pairs: [Pair]) -> List<Confusion> {
  used = survey.changes_used(channel, pairs)
  opportunities = survey.opportunities(used.keys(), pairs)
  counts = channel.expected_counts()

  var rows = used.map((rewrite, usage) => {
    // Fitting leaves out an edit whose share is negligible.
    count = counts.get(rewrite) else 0.0
    Confusion {
      intended: text_of(rewrite.intended),
      observed: Text.from_chars(rewrite.observed),
      place: place_of(rewrite.intended),
      count,
      rate: count / opportunities[rewrite.intended],
      support: usage.support,
    }
  })

  rows.sort_by(row => -row.count)
  rows
}

pub fn table_of(rows: [Confusion]) -> Text {
  var cells: List<List<Text>> = [["intended", "observed", "where", "rate", "count", "examples"]]
  for row in rows {
    cells.push([
      quoted(row.intended),
      quoted(row.observed),
      row.place.label,
      "{(100.0 * row.rate).to_fixed(2)}%",
      row.count.to_fixed(1),
      "{row.support}",
    ])
  }

  unicode.format_table(cells, [:left, :left, :left, :right, :right, :right])
}
