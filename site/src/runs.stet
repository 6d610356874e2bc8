// Groups the legs of a line into runs that have something in common, such as the page they're on.
import ./geometry { Point }

// The legs from `start` up to `end`, and so the points from `start` to `end`, with both included.
pub data Run<T> { label: T, start: Size, end: Size }

pub fn Run.points_in(self, line: [Point]) -> List<Point> { line[@start..@end + 1] }

// Whether the runs follow one another from the first leg to the last, with no gap and no overlap.
pub spec fn are_end_to_end<T>(runs: [Run<T>], leg_count: Int) -> Bool {
  runs.size >= 1
    and runs[0].start == 0
    and runs[runs.size - 1].end == leg_count
    and (every run in runs { run.start < run.end <= leg_count })
    and (every i in 1..runs.size { runs[i].start == runs[i - 1].end })
}

// `labels` has one for each leg. A run only ends where the label changes.
pub fn runs_of<T: Equal + Copy>(labels: [T]) -> List<Run<T>> {
  require labels.size >= 1
  claim are_end_to_end(result, labels.size)
  claim every leg in 0..labels.size { result.count(run => run.start <= leg < run.end) == 1 }
  claim every run in result {
    every leg in run.start..run.end { labels[leg] == run.label }
  }

  claim every i in 1..result.size { result[i].label != result[i - 1].label }

  var runs = List<Run<T>>(), start: Size = 0
  for end in 1..=labels.size {
    if end < labels.size and labels[end] == labels[start] { continue }
    runs.push(Run { label: labels[start], start, end })
    start = end
  }

  runs
}

expect runs_of([7, 7, 2, 7]).map(run => (run.label, run.start, run.end))
  == [(7, 0, 2), (2, 2, 3), (7, 3, 4)]
