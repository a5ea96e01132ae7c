// Puts the night's results into words.
import unicode
import ./files { Disk, File }

pub fn catalog(disk: Disk) -> Text {
  var rows: List<List<Text>> = [["FILE", "RECORDS", "CHECKSUM"]]
  for file in disk.files.keys().sorted_by(catalog_order) {
    summary = files.summarize(disk.files[file])
    rows.push(["{file}", summary.length.with_commas(), summary.checksum.hex(16)])
  }

  "Final catalog\n" + unicode.format_table(rows, [:left, :right, :left])
}

fn catalog_order(file: File) -> (Text, Int) {
  if file is :generation(group, number) { (group, number) } else { ("{file}", 0) }
}
