// The table of intended roles against guesses, as a file for a spreadsheet.
import csv
import ../../src/results { Results }

pub fn download(title: Str, results: Results) {
  // Excel needs the byte-order mark to read letters outside ASCII.
  Files.download(Files.from_bytes("{title}.csv", "text/csv", "\u{feff}{to_csv(results)}"))
}

fn to_csv(results: Results) -> Text {
  var sheet = csv.Writer.for_people(',')
  for heading in ["Number", "Artist", "Meant as"] { sheet.write_cell(heading) }
  for role in results.outcomes.first()?.counts.keys() else [] { sheet.write_cell(role) }
  sheet.end_row()

  for outcome in results.outcomes {
    sheet.write_cell("{outcome.card.pin.number}")
    sheet.write_cell(outcome.card.artist else "")
    sheet.write_cell(outcome.intent.role)
    for _, count in outcome.counts { sheet.write_cell("{count}") }
    sheet.end_row()
  }

  sheet.take_text()
}
