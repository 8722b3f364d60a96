// The thresholds that an analyst can tune.
import ./fit { Tolerance }
import ./grid { Refinements, Spacing }

pub type Count = Int where it >= 1
pub type Separation = F64 where it > 0.0, "must be more than 0"
pub type Margin = F64 where it >= 0.0, "can't be negative"

pub data Settings {
  // The largest timing error that an event's pick may have.
  tolerance: Tolerance = 1s,
  // The largest step between the places that are tried.
  spacing_km: Spacing = 1.0,
  // A smaller group is left as noise. A source has four unknowns, so four picks often fit by
  // chance.
  min_picks: Count = 5,
  // An event with picks from fewer stations is deferred.
  min_stations: Count = 4,
  // Places that are at least this far apart are widely separated.
  separation_km: Separation = 20.0,
  // Scores are about equal if they differ by no more than this many perfect picks. At the default,
  // one stray pick can't settle a location.
  margin: Margin = 1.0,
  // How many times the step between epicenters is halved in looking for a rival.
  refinements: Refinements = 5,
}

pub fn Settings.lowest_rival_score(self, score: Duration) -> Duration {
  // It's the score less the margin, to the nearest microsecond, but no less than 0. Beyond 285
  // years, a float can't count microseconds.
  claim if 0 <= score.micros() <= 1 << 53 {
    slack = (F64(@tolerance.micros()) * @margin).round()
    F64(score.micros() - result.micros()) == min(slack, F64(score.micros()))
  }

  slack = (F64(@tolerance.micros()) * @margin).round()
  if slack >= F64(score.micros()) { return 0s }
  score - (slack.to_int() else panic("it's less than the score")) * 1us
}
