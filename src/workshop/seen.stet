// A set of sizes, which the search fills a span at a time.
import sorted { SortedMap }
import ./sizes { Span }

// Each run's first micrometer, and its last. No two runs overlap or touch.
pub type Seen { runs: SortedMap<Int, Int> }

pub fn Seen.new() -> Seen { Seen { runs: SortedMap.new() } }

data Run { first: Int, last: Int }

fn Seen.run_with(self, size: Int) -> Run? {
  run = try @runs.iter().at_most(size).descending().first()
  if run.value >= size { Run { first: run.key, last: run.value } } else { none }
}

// Returns the span less any ends that have been seen, or none if all of it has been.
pub fn Seen.trim(self, span: Span) -> Span? {
  low = if @run_with(span.low.units) is some(run) { run.last + 1 } else { span.low.units }
  if low > span.high.units { return none }
  high = if @run_with(span.high.units) is some(run) { run.first - 1 } else { span.high.units }
  sizes.span(low, high)
}

pub fn Seen.add(edit self, span: Span) {
  first = @run_with(span.low.units - 1)?.first else span.low.units
  last = @run_with(span.high.units + 1)?.last else span.high.units
  @runs.remove_range(first, last + 1)
  _ = @runs.put(first, last)
}
