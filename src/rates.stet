// Counts visits against the nights when the cameras were really working.
import ./sites { Cell }

pub type Rate = Decimal(2)

// The nights are site-nights, so ten sites watched for a week make seventy.
pub data Tally {
  visits: Int,
  working_nights: Size,
  unreviewed_nights: Size,
  unwatched_nights: Size,
}

pub fn tally(cells: [Cell]) -> Tally {
  // A doubted night adds to neither side of the rate.
  claim result.visits == cells.sum(cell => if cell is :counted(visits) { visits } else { 0 })
  claim result.working_nights == cells.count(cell => cell is not :doubted(_, _))

  // Every night is accounted for.
  claim result.unreviewed_nights == cells.count(cell => cell is :doubted(:unreviewed, _))
  claim result.working_nights + result.unreviewed_nights + result.unwatched_nights == cells.size

  var total = Tally { visits: 0, working_nights: 0, unreviewed_nights: 0, unwatched_nights: 0 }
  for cell in cells {
    match cell {
      :counted(visits) => {
        total.visits += visits
        total.working_nights += 1
      }
      :continued => total.working_nights += 1
      :doubted(:unreviewed, _) => total.unreviewed_nights += 1
      :doubted(:dead | :no_camera | :unchecked, _) => total.unwatched_nights += 1
    }
  }

  total
}

pub fn Tally.per_hundred_nights(self) -> Rate? {
  // With no working nights there's no rate, since 0 would say that the animal is gone.
  claim (result is none) == (@working_nights == 0)

  // The rate is right to the nearest hundredth.
  claim if result is some(rate) {
    error = rate.units * @working_nights - 100 * 100 * @visits
    -@working_nights <= 2 * error <= @working_nights
  }

  if @working_nights == 0 { return none }
  rate = Rate.from_ratio(100 * @visits, @working_nights, :half_up)
    else panic("there are no more visits than pictures in memory")
  rate
}
