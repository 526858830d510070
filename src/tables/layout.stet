// What every table is made of, and how one is lined up for the terminal.
import unicode { Align }

pub type Row = List<Text>

pub fn row_of(keys: [Str], values: [Text]) -> Row {
  claim result.size == keys.size + values.size and result[keys.size..] == values
  claim every i, key in keys { result[i] == key }

  keys.map(key => copy key) + values
}

// The first row has the headings. The columns that `words` names go left, and the numbers go right.
pub fn lined_up(rows: [Row], words: [Text]) -> Text {
  unicode.format_table(rows, rows[0].map(heading => if words.has(heading) {
    Align.left
  } else {
    Align.right
  }))
}
