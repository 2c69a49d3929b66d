// What a pace is to both models, in diary.tests and four_weeks.tests. It's written from the rules,
// and must share none of them with the program.
import json
import ./shop { Sold }

// A small number, for a generated test to draw.
pub type Few = Int where 0 <= it <= 3

pub fn model_has_pace(lines: [Sold]) -> Bool {
  lines.count(line => line.units > 0) >= 3 or lines.sum(line => line.baskets else 0) >= 3
}

// Returns the baskets of a pace's lines.
pub fn model_baskets(lines: [Sold]) -> Int {
  given = lines.sum(line => line.baskets else 0)
  other_units = lines.filter(line => line.baskets is none).sum(line => line.units)
  if given < 3 { return given + other_units }

  given_units = lines.sum(line => line.units) - other_units
  var filled = 0
  while filled * given_units < other_units * given { filled += 1 }
  given + filled
}

// Writes an estimate as a reply does.
pub fn shown(estimate: F64) -> Text { json.encode((estimate * 100.0).round() / 100.0) }
