// Stretches of time, and sets of instants that can be searched by them.

// A period has its start but not its end, so an instant is in just one of two that meet.
pub data Period { start: Moment, end: Moment }

pub fn Period.has(self, at: Moment) -> Bool { @start <= at < @end }

pub fn Period.overlaps(self, other: Period) -> Bool {
  claim every at: Moment {
    if @has(at) and other.has(at) { result }
  }

  claim if result {
    @has(max(@start, other.start)) and other.has(max(@start, other.start))
  }

  max(@start, other.start) < min(@end, other.end)
}

pub type Timeline { pub readonly times: List<Moment> }
  claim every i in 0..@times.size {
    every j in i..@times.size { @times[i] <= @times[j] }
  }

pub fn Timeline.new(times: [Moment]) -> Timeline {
  claim is_permutation(result.times, times)

  Timeline { times: times.sorted() }
}

// Returns the times that are in the period, earliest first.
pub fn Timeline.during(self, period: Period) -> [Moment] {
  claim result.size == @times.count(at => period.has(at))
  claim every at in result { period.has(at) and @times.has(at) }

  if period.end <= period.start { return @times[..0] }
  first = @times.partition_point(at => at < period.start)
  after = @times.partition_point(at => at < period.end)
  @times[first..after]
}

// Some of a site's nights, earliest first.
pub type Nights { pub readonly periods: List<Period> }
  where periods.all(night => night.start < night.end),
    every i in 1..periods.size { periods[i - 1].end <= periods[i].start }

pub fn Nights.new(take periods: List<Period>) -> Nights {
  claim result.periods == old periods

  Nights { periods }
}

pub spec fn Nights.include(self, at: Moment) -> Bool { @periods.any(night => night.has(at)) }

pub spec fn Nights.are_near(self, at: Moment, lead: Duration) -> Bool {
  @periods.any(night => at < night.end and night.start - at <= lead)
}

pub fn Nights.has(self, at: Moment) -> Bool {
  claim result == @include(at)

  @has_within(at, 0s)
}

// Returns whether the instant is in one of the nights, or at most `lead` before one.
pub fn Nights.has_within(self, at: Moment, lead: Duration) -> Bool {
  claim result == @are_near(at, lead)

  next = @periods.partition_point(night => night.end <= at)
  @periods.get(next) is some(night) and night.start - at <= lead
}
