import random

fn highest_up_to(points: [Peak], measure: Int) -> Int {
  points.filter(point => point.measure <= measure).map(point => point.score).max() else 0
}

test "a few peaks give the highest score up to each measure" (seed: u16) {
  var rng = random.new(seed)
  points = List.filled_by(rng.below(200), _ => Peak { measure: rng.below(50), score: rng.below(9) })
  peaks = above(points)
  for measure in -1..=50 {
    expect score_limit(peaks, measure) == highest_up_to(points, measure)
  }
}

test "when scores rise with measures, the peaks stay few, and their limits close but never low" {
  points = List.filled_by(each(257, 258, 3001), n => Peak { measure: n, score: n })
  peaks = above(points)
  expect peaks.size <= 256
  for n in 0..points.size { expect n <= score_limit(peaks, n) <= n + points.size / 128 }
}

test "scores of 0 need no peaks" { expect above([Peak { measure: 5, score: 0 }]).is_empty() }
