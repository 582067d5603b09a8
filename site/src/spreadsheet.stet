// The table of intended roles against guesses, as a file for a spreadsheet.
import csv
import ../../src/comparison { Redraw }
import ../../src/passes { Comparison }
import ../../src/results { Results }
import ./versions { change_in_words }

const redraw_headings: List<Text> = ["Redraw of", "Right before", "Counted before", "Change"]

pub fn download(title: Str, results: Results, since: Comparison?) {
  // Excel needs the byte-order mark to read letters outside ASCII.
  Files.download(Files.from_bytes("{title}.csv", "text/csv", "\u{feff}{to_csv(results, since)}"))
}

fn to_csv(results: Results, since: Comparison?) -> Text {
  var sheet = csv.Writer.for_people(',')
  for heading in ["Number", "Artist", "Meant as"] { sheet.write_cell(heading) }
  for role in results.outcomes.first()?.counts.keys() else [] { sheet.write_cell(role) }
  if since is not none {
    for heading in redraw_headings { sheet.write_cell(heading) }
  }

  sheet.end_row()

  for outcome in results.outcomes {
    sheet.write_cell("{outcome.card.pin.number}")
    sheet.write_cell(outcome.card.artist else "")
    sheet.write_cell(outcome.intent.role)
    for _, count in outcome.counts { sheet.write_cell("{count}") }
    if since?.redraws is some(redraws) {
      redraw = redraws.first_where(it => it.after.card.pin == outcome.card.pin)
      for cell in redraw_cells(redraw) { sheet.write_cell(cell) }
    }

    sheet.end_row()
  }

  sheet.take_text()
}

fn redraw_cells(redraw: Redraw?) -> List<Text> {
  Redraw { before, change, .. } = redraw else return redraw_headings.map(_ => Text(""))
  ["{before.card.pin.number}", "{before.right}", "{before.counted}", change_in_words(change)]
}
