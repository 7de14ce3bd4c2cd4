// The list of contradictions that the staff receive.
import csv
import printf
import ./problems { Problem }

// A CSV table with a row for each problem, in order of grave.
pub fn table_of(found: [Problem]) -> Text {
  var writer = csv.Writer.for_people(',', [:words, :words, :words, :words], line_ending: :lf)
  writer.write_row(["graves", "records", "problem", "detail"])
  for problem in found.sorted_by(problem => problem.graves) {
    cells: List<Text> = [
      problem.graves.join("; "),
      problem.record_ids.join("; "),
      problem.kind.title,
      problem.detail,
    ]
    writer.write_row(cells.map(cell => printf.replace_control_chars(cell)))
  }

  writer.take_text()
}
