// How wide a gap thinning may open at each age.
import time

// From `age` on, thinning may open gaps of up to `gap`.
data Tier { age: Duration, gap: Duration }

// A limit never narrows with age, so a gap that's allowed today stays allowed.
pub type GapLimits { tiers: List<Tier> } where is_rising(tiers)

fn is_rising(tiers: [Tier]) -> Bool {
  every later in 0..tiers.size {
    tiers[later].age >= 0s and tiers[later].gap >= 0s and every earlier in 0..later {
      tiers[earlier].age < tiers[later].age and tiers[earlier].gap <= tiers[later].gap
    }
  }
}

pub fn GapLimits.standard() -> GapLimits {
  GapLimits.read("0s=1m,1d=5m,7d=20m,30d=2h,365d=7d") else panic("the standard limits are valid")
}

// A frame that's younger than every tier, or is dated in the future, is allowed no gap.
pub fn GapLimits.at(self, age: Duration) -> Duration {
  claim result >= 0s
  claim every tier in @tiers {
    if tier.age <= age { tier.gap <= result }
  }

  claim result == 0s or any tier in @tiers { tier.age <= age and tier.gap == result }

  var limit = 0s
  for tier in @tiers {
    if tier.age <= age { limit = max(limit, tier.gap) }
  }

  limit
}

pub proof fn never_narrows(limits: GapLimits, younger: Duration, older: Duration) {
  require younger <= older
  claim limits.at(younger) <= limits.at(older)
}

pub GapLimits is Shown, FromText {
  misfit = "must be like 0s=1m,7d=20m, with rising ages and gaps that never narrow"

  fn text(self) -> Text {
    @tiers.map(tier => "{duration_text(tier.age)}={duration_text(tier.gap)}").join(",")
  }

  fn read(text: Str) -> GapLimits? {
    var tiers = List<Tier>()
    for part in text.split(',') {
      (age, some(gap)) = part.cut('=') else return none
      tiers.push(Tier { age: try time.parse_duration(age), gap: try time.parse_duration(gap) })
    }

    if is_rising(tiers) { GapLimits { tiers } } else { none }
  }
}

// Uses the largest unit that's exact, as in 90s, 20m or 7d.
pub fn duration_text(duration: Duration) -> Text {
  for (unit, name) in [(24h, "d"), (1h, "h"), (1m, "m")] {
    if duration > 0s and duration.round_down(unit) == duration { return "{duration / unit}{name}" }
  }

  "{duration}"
}
