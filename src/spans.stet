// Runs of positions, in a list of words or in the bytes of a text.

// The positions from `start` up to `end`, which isn't included.
pub data Span { start: Size, end: Size } where start <= end

pub fn Span.size(self) -> Size { @end - @start }

pub fn Span.has(self, at: Int) -> Bool { @start <= at < @end }

pub fn runs_where(marks: [Bool]) -> List<Span> {
  var runs = List<Span>(), start = 0
  for run in marks.chunks_by(mark => mark) {
    if run[0] { runs.push(Span { start, end: start + run.size }) }
    start += run.size
  }

  runs
}
