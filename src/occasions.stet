// Groups the nights into occasions, and decides what each says about a species at one site.
import ./sites { Cell }

// How many nights an occasion has.
pub type Length = Int where it >= 1

// The columns of a night table from `start` up to `end`, which isn't one of them.
pub data Occasion { start: Size, end: Size }

// Returns how many nights at the end are too few for an occasion.
pub fn left_over(night_count: Size, length: Length) -> Size {
  claim result < length

  night_count % length
}

pub fn split(night_count: Size, length: Length) -> List<Occasion> {
  claim result.size == night_count / length
  claim every i, occasion in result { occasion.start == i * length }

  // Each is whole, and begins with the first night or as the one before ends.
  claim every occasion in result {
    occasion.end - occasion.start == length and occasion.end <= night_count
  }

  claim every i, occasion in result {
    occasion.start == if i == 0 { 0 } else { result[i - 1].end }
  }

  // No night is in two, and only those that are left over are in none.
  claim every j in 0..result.size {
    every i in 0..j { result[i].end <= result[j].start }
  }

  claim (result.last()?.end else 0) + left_over(night_count, length) == night_count

  List.filled_by(night_count / length, i => Occasion { start: i * length, end: (i + 1) * length })
}

pub type Detection = seen | absent | unknown

// `row` is a site's row in a species' night table.
pub fn Occasion.detection(self, row: [Cell]) -> Detection {
  require @start < @end <= row.size

  // One picture is enough, even on a night that can't be counted.
  claim (result is :seen) == any column in @start..@end { row[column].is_seen() }

  // An absence speaks for all of its nights, so each has to be one.
  claim (result is :absent) == every column in @start..@end { row[column] is :counted(0) }

  cells = row[@start..@end]
  if cells.any(cell => cell.is_seen()) { return :seen }
  if cells.any(cell => cell is :doubted(_, _)) { :unknown } else { :absent }
}
