// A set of moments that can be searched by nearness.
pub type Moments { all: List<Moment> }
  claim every later in 0..@all.size {
    every earlier in 0..later { @all[earlier] <= @all[later] }
  }

pub spec fn Moments.has(self, moment: Moment) -> Bool { @all.has(moment) }

pub fn Moments.of(take all: List<Moment>) -> Moments {
  claim every moment: Moment { result.has(moment) == (old all).has(moment) }

  all.sort_by_int(moment => moment.micros())
  Moments { all }
}

pub fn Moments.has_near(self, moment: Moment, distance: Duration) -> Bool {
  claim result == any other: Moment { @has(other) and (other - moment).abs() <= distance }

  at = @all.partition_point(other => moment - other > distance)
  @all.get(at) is some(other) and other - moment <= distance
}
