type Near = Int where 1 <= it <= 24

test "it agrees with a plain set" (ends: List<(Near, Near)>) {
  var seen = Seen.new(), plain = Set<Int>()
  for (a, b) in ends {
    span = sizes.span(min(a, b), max(a, b)) else panic("it has both its ends")
    var unseen = List<Int>()
    for size in min(a, b)..=max(a, b) {
      if not plain.has(size) { unseen.push(size) }
      plain.add(size)
    }

    expect seen.trim(span)?.low.units == unseen.first()
    expect seen.trim(span)?.high.units == unseen.last()
    seen.add(span)
  }
}
