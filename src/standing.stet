// Where a score stands among all of an exam's scores.
import ./exam { Marks }

pub type Percentile = Decimal(7)

const hundred_percent = 1_000_000_000  // in a Percentile's units

// Those who tie share a rank, and the next ranks are skipped, as in 1, 2, 2, 4.
pub fn rank(score: Marks, scores: [Marks]) -> Int {
  claim result == scores.size + 1 - scores.count(other => other <= score)
  claim (result == 1) == every other in scores { other <= score }

  1 + scores.count(other => other > score)
}

// The percentage of scores that are the same or lower, rounded down.
pub fn percentile(score: Marks, scores: [Marks]) -> Percentile {
  require scores.has(score)
  claim result.units == scores.count(other => other <= score) * 1_000_000_000 / scores.size
  claim 0 <= result <= 100
  claim (result == 100) == every other in scores { other <= score }

  Percentile.units(scores.count(other => other <= score) * hundred_percent / scores.size)
}

// Whether these are the rank and percentile of one score among everyone's, all in hundredths.
pub spec fn stands_at(score: Int, everyone: [Int], place: Int, share: Percentile) -> Bool {
  everyone.size > 0
    and place == 1 + everyone.count(other => other > score)
    and share.units == everyone.count(other => other <= score) * 1_000_000_000 / everyone.size
}

// Seven places tell any two scores apart, unless over a billion students sit one exam.
pub proof fn standing_follows_score(a: Marks, b: Marks, scores: [Marks]) {
  require scores.has(a), scores.has(b), scores.size <= 1_000_000_000

  claim if a == b {
    rank(a, scores) == rank(b, scores) and percentile(a, scores) == percentile(b, scores)
  }

  claim if a > b {
    rank(a, scores) < rank(b, scores) and percentile(a, scores) > percentile(b, scores)
  }
}

// A tie never promotes those below it: the next score down is as many ranks behind as there are
// students in the tie.
pub proof fn ties_skip_ranks(tied: Marks, next: Marks, scores: [Marks]) {
  require next < tied, every other in scores { other <= next or other >= tied }

  claim rank(next, scores) == rank(tied, scores) + scores.count(other => other == tied)
}
