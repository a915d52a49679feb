// What a greedy rule can go by in choosing an interval.
import ./interval { Interval, day_end }

pub type Measure = start | finish | length | overlaps | weight | rate

pub table Preference | measure: Measure | label: Str {
  earliest_start     | :start           | "earliest start"
  latest_start       | :start           | "latest start"
  earliest_finish    | :finish          | "earliest finish"
  latest_finish      | :finish          | "latest finish"
  shortest           | :length          | "shortest"
  longest            | :length          | "longest"
  fewest_overlaps    | :overlaps        | "fewest overlaps"
  most_overlaps      | :overlaps        | "most overlaps"
  heaviest           | :weight          | "heaviest"
  lightest           | :weight          | "lightest"
  best_rate          | :rate            | "most per hour"
}

// What each preference's name means, among the intervals that are left. This doesn't use `rank`,
// which it's there to check.
pub spec fn Preference.likes_more(self, one: Interval, other: Interval, left: [Interval]) -> Bool {
  match self {
    :earliest_start => one.start < other.start
    :latest_start => one.start > other.start
    :earliest_finish => one.end < other.end
    :latest_finish => one.end > other.end
    :shortest => one.end - one.start < other.end - other.start
    :longest => one.end - one.start > other.end - other.start
    :fewest_overlaps => rivals_of(one, left) < rivals_of(other, left)
    :most_overlaps => rivals_of(one, left) > rivals_of(other, left)
    :heaviest => one.weight > other.weight
    :lightest => one.weight < other.weight
    :best_rate => one.weight * (other.end - other.start) > other.weight * (one.end - one.start)
  }
}

spec fn rivals_of(interval: Interval, left: [Interval]) -> Int {
  left.count(other => other != interval and other.overlaps(interval))
}

// Every length from 1 to 24 divides this, so rates compare exactly.
const rate_scale = 5_354_228_880

// The lower an interval's rank, the better it's liked.
pub fn Preference.rank(self, interval: Interval, left: [Interval]) -> Int {
  match self {
    :earliest_start => interval.start
    :latest_start => -interval.start
    :earliest_finish => interval.end
    :latest_finish => -interval.end
    :shortest => interval.length()
    :longest => -interval.length()
    :fewest_overlaps => count_overlaps(interval, left)
    :most_overlaps => -count_overlaps(interval, left)
    :heaviest => -interval.weight
    :lightest => interval.weight
    :best_rate => -interval.weight * (rate_scale / interval.length())
  }
}

fn count_overlaps(interval: Interval, left: [Interval]) -> Int {
  left.count(other => other != interval and other.overlaps(interval))
}

pub proof fn rank_follows_the_label(
  preference: Preference,
  one: Interval,
  other: Interval,
  left: [Interval],
) {
  claim (preference.rank(one, left) < preference.rank(other, left))
    == preference.likes_more(one, other, left)

  rates_compare_exactly(one.weight, one.length(), other.weight, other.length())
}

proof fn rates_compare_exactly(weight: Int, hours: Int, other_weight: Int, other_hours: Int) {
  require 1 <= hours <= day_end and 1 <= other_hours <= day_end

  spec rate = weight * (rate_scale / hours)
  spec other_rate = other_weight * (rate_scale / other_hours)
  claim (rate > other_rate) == (weight * other_hours > other_weight * hours)

  // Neither division leaves a remainder.
  divides_the_scale(hours)
  divides_the_scale(other_hours)

  // Multiplying by both lengths clears the fractions.
  prove rate * (hours * other_hours) == weight * other_hours * rate_scale
    and other_rate * (hours * other_hours) == other_weight * hours * rate_scale
}

proof fn divides_the_scale(hours: Int) {
  require 1 <= hours <= day_end
  claim rate_scale / hours * hours == rate_scale
}
