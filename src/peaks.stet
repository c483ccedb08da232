// A short summary of a subtree's scores, which limits the highest score up to any measure.
//
// The highest score alone wouldn't do. If long titles score best, nearly every subtree has one, and
// a search for the best short titles would have to read them all.

// This keeps links small. Hardly any leaf has so many entries, so a leaf's limits are exact, and a
// loose one only costs a search some inner nodes.
const max_peaks = 256

pub data Peak { measure: Int, score: Size }

// Returns the points that outscore all those with smaller measures. If there are too many,
// neighbors are merged, which raises the limit between them.
pub fn above(points: [Peak]) -> List<Peak> {
  claim every point in points { covers(result, point.measure, point.score) }

  var scored = points.filter(point => point.score > 0), peaks = List<Peak>()
  scored.sort_by(point => (point.measure, -point.score))
  for at, point in scored {
    invariant every done in scored[..at] { covers(peaks, done.measure, done.score) }
    invariant every peak in peaks {
      every later in at..scored.size { peak.measure <= scored[later].measure }
    }

    if point.score > (peaks.last()?.score else 0) { peaks.push(point) }
  }

  while peaks.size > max_peaks { peaks = merged_in_pairs(peaks) }

  peaks
}

fn merged_in_pairs(peaks: [Peak]) -> List<Peak> {
  claim result.size == (peaks.size + 1) / 2
  claim every at, peak in peaks {
    result[at / 2].measure <= peak.measure and peak.score <= result[at / 2].score
  }

  List.filled_by((peaks.size + 1) / 2, pair => {
    (a, b) = (peaks[2 * pair], peaks[min(2 * pair + 1, peaks.size - 1)])
    Peak { measure: min(a.measure, b.measure), score: max(a.score, b.score) }
  })
}

// No point with this measure or a smaller one has a higher score than this.
pub fn score_limit(peaks: [Peak], measure: Int) -> Size {
  claim every peak in peaks {
    if peak.measure <= measure { peak.score <= result }
  }

  var limit: Size = 0
  for peak in peaks {
    if peak.measure <= measure { limit = max(limit, peak.score) }
  }

  limit
}

pub spec fn covers(peaks: [Peak], measure: Int, score: Int) -> Bool {
  score == 0 or any peak in peaks { peak.measure <= measure and score <= peak.score }
}
