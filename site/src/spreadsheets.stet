// Saves a list as a file that a spreadsheet opens.
import browser
import csv

pub fn download_csv(name: Str, header: [Text], rows: [List<Text>]) {
  var writer = csv.Writer.for_people(',')
  writer.write_row(header)
  for row in rows { writer.write_row(row) }

  // Without the mark at the start, Excel garbles accented letters.
  Files.download(File(["\u{feff}{writer.take_text()}"], name))
}
