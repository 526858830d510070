// Turns a table's rows into a CSV file, with a name that any disk can hold.
import codec
import csv
import sha256
import unicode
import ./layout { Row }

pub type File { pub readonly name: Text, pub readonly text: Text }
  // No disk refuses a file for the length of its name.
  claim @name.size <= 255

// This is what's left of the 255 bytes that a file's name can have.
const max_name_bytes = 255 - ".csv".size

// Volunteers choose the species' names. This escapes what a file's name can't safely hold, in a way
// that keeps different species apart, and leaves letters such as ū readable.
pub fn file_name(prefix: Str, species: Str) -> Text {
  claim result.size <= max_name_bytes

  var name = copy prefix
  for char in species.chars {
    text = "{char}"
    name.add(if char == ' ' or unicode.is_letter(char) { text } else { text.percent_encode() })
  }

  if name.size <= max_name_bytes { return name }

  // Any other + has been escaped, so this can't be a shorter species' name.
  tag = "+" + codec.hex(sha256.sha256(species)[..8])
  name.first_bytes(max_name_bytes - tag.size) + tag
}

// Without the byte-order mark, Excel garbles the macrons in Māori names.
pub fn csv_file(name: Str, rows: [Row]) -> File {
  proved require name.size <= max_name_bytes

  claim result.name == "{name}.csv"

  var sheet = csv.Writer.for_people(',', line_ending: :lf)
  for row in rows { sheet.write_row(row) }
  File { name: "{name}.csv", text: "\u{feff}" + sheet.take_text() }
}
