// What every table is made of.

pub type Row = List<Text>

pub fn row_of(keys: [Str], values: [Text]) -> Row {
  claim result.size == keys.size + values.size and result[keys.size..] == values
  claim every i, key in keys { result[i] == key }

  keys.map(key => copy key) + values
}
