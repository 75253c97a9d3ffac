// Saves a list as a file that a spreadsheet opens.
import browser
import csv

// The first `text_columns` are marked wherever a spreadsheet would change them, as it would 007.
pub fn download_csv(name: Str, header: [Text], rows: [List<Text>], text_columns: Size) {
  var writer =
    csv.Writer.for_people(',', columns: List.filled(text_columns, csv.ColumnFormat.words))
  writer.write_row(header)
  for row in rows { writer.write_row(row) }

  // Without the mark at the start, Excel garbles accented letters.
  Files.download(File(["\u{feff}{writer.take_text()}"], name))
}
