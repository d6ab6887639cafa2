// A set of sizes, which the search fills a span at a time.
import sorted { SortedMap }
import ./sizes { Millimeters, Span }

// Each run's first micrometer, and its last.
pub type Seen { runs: SortedMap<Int, Int> }
  claim @runs.is_valid()
  claim every run in @runs.entries() { 1 <= run.key <= run.value <= sizes.largest }

  // No two runs overlap or touch.
  claim every a in @runs.entries() {
    every b in @runs.entries() {
      if a.key < b.key { a.value + 1 < b.key }
    }
  }

pub spec fn Seen.has(self, size: Int) -> Bool {
  any run in @runs.entries() { run.key <= size <= run.value }
}

pub fn Seen.new() -> Seen {
  claim every size: Int { not result.has(size) }

  Seen { runs: SortedMap.new() }
}

data Run { first: Int, last: Int }

fn Seen.run_with(self, size: Int) -> Run? {
  claim (result is not none) == @has(size)
  claim if result is some(run) {
    run.first <= size <= run.last
      and any entry in @runs.entries() { entry.key == run.first and entry.value == run.last }
  }

  run = try @runs.iter().at_most(size).descending().first()
  if run.value >= size { Run { first: run.key, last: run.value } } else { none }
}

// Returns the span less any ends that have been seen, or none if all of it has been.
pub fn Seen.trim(self, span: Span) -> Span? {
  claim every size: Millimeters {
    if span.has(size) and not @has(size.units) { result is some(fresh) and fresh.has(size) }
  }

  claim if result is some(fresh) {
    span.low <= fresh.low <= fresh.high <= span.high
      and not @has(fresh.low.units)
      and not @has(fresh.high.units)
  }

  low = if @run_with(span.low.units) is some(run) { run.last + 1 } else { span.low.units }
  if low > span.high.units { return none }
  high = if @run_with(span.high.units) is some(run) { run.first - 1 } else { span.high.units }
  sizes.span(low, high)
}

pub fn Seen.add(edit self, span: Span) {
  claim every size: Int {
    @has(size) == ((old self).has(size) or span.low.units <= size <= span.high.units)
  }

  first = @run_with(span.low.units - 1)?.first else span.low.units
  last = @run_with(span.high.units + 1)?.last else span.high.units
  spec before = @runs.entries()

  // Each run is inside the new one, or well clear of it.
  prove every run in before {
    (first <= run.key and run.value <= last) or run.value + 1 < first or last + 1 < run.key
  }

  @runs.remove_range(first, last + 1)
  spec kept = @runs.entries()
  prove every run in kept {
    before.has(run) and (run.value + 1 < first or last + 1 < run.key)
  }

  prove every run in before { (first <= run.key and run.value <= last) or kept.has(run) }
  _ = @runs.put(first, last)
}
