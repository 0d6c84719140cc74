// Lays out what engineers read.
import unicode
import ./state { Capture }

pub fn captures(all: [(Int, Capture)]) -> Text {
  var rows: List<List<Text>> = [["capture", "phone", "status"]]
  for (id, capture) in all { rows.push(["{id}", capture.phone, capture.status.name]) }

  unicode.format_table(rows, [])
}
