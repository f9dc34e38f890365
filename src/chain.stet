// Lines spans up along an odometer, and finds where the chain is broken. The spans are given in the
// order of their starts, and are known here by their positions.
import ../share/miles { Reading, Span }

// Miles that nobody has, with the spans that end and start at its edges.
pub data Gap { span: Span, before: Size?, after: Size? }

// Miles that both `earlier` and `later` have.
pub data Overlap { span: Span, earlier: Size, later: Size }

pub spec fn is_in_order(spans: [Span]) -> Bool {
  every j in 0..spans.size {
    every i in 0..j { spans[i].start <= spans[j].start }
  }
}

pub spec fn are_between(spans: [Span], first: Int, last: Int) -> Bool {
  first <= last and every span in spans { first <= span.start and span.end <= last }
}

// A gap touches the span on each side of it. It only lacks one at an end of the chain.
pub spec fn Gap.has_its_sides(self, spans: [Span], first: Int, last: Int) -> Bool {
  (if @before is some(i) { spans.get(i)?.end == @span.start } else { @span.start == first })
    and (if @after is some(i) { spans.get(i)?.start == @span.end } else { @span.end == last })
}

// Every mile that two of the first `count` spans have is in one of the overlaps.
spec fn has_every_dispute(found: [Overlap], spans: [Span], count: Int) -> Bool {
  every j in 0..min(count, spans.size) {
    every i in 0..j {
      every mile: Int {
        if spans[i].has(mile) and spans[j].has(mile) {
          any overlap in found { overlap.span.has(mile) }
        }
      }
    }
  }
}

// The furthest reading of the first `count` spans.
pub spec fn reach_of(spans: [Span], count: Int) -> Int {
  if not (0 < count <= spans.size) { return 0 }
  max(reach_of(spans, count - 1), spans[count - 1].end)
}

// How many different miles the first `count` spans have, if they're in order.
pub spec fn miles_covered(spans: [Span], count: Int) -> Int {
  if not (0 < count <= spans.size) { return 0 }
  span = spans[count - 1]
  miles_covered(spans, count - 1) + max(0, span.end - max(span.start, reach_of(spans, count - 1)))
}

pub fn gaps(spans: [Span], first: Reading, last: Reading) -> List<Gap> {
  proved require is_in_order(spans) and are_between(spans, first, last)

  // A mile is in a gap exactly when nobody has it.
  claim every mile in first..last {
    (any gap in result { gap.span.has(mile) }) == (every span in spans { not span.has(mile) })
  }

  claim every gap in result {
    every span in spans { not span.overlaps(gap.span) }
  }

  claim every gap in result { gap.has_its_sides(spans, first, last) }
  claim result.sum(gap => gap.span.miles()) == last - first - miles_covered(spans, spans.size)

  var found = List<Gap>(), reach = first
  var furthest: Size? = none
  for i, span in spans {
    invariant reach >= first and every j in 0..i { spans[j].end <= reach }
    invariant reach == max(first, reach_of(spans, i)) and reach <= last
    invariant found.sum(gap => gap.span.miles()) == reach - first - miles_covered(spans, i)
    invariant if furthest is some(j) { j < i and spans[j].end == reach } else { reach == first }

    // This is where the order matters, since no later span can reach back into a gap.
    invariant every gap in found {
      every other in spans { not other.overlaps(gap.span) }
    }

    invariant every mile in first..reach {
      (any gap in found { gap.span.has(mile) }) or (any other in spans { other.has(mile) })
    }

    if reach < span.start {
      found.push(Gap { span: Span { start: reach, end: span.start }, before: furthest, after: i })
    }

    if span.end > reach { (reach, furthest) = (span.end, i) }
  }

  if reach < last {
    found.push(Gap { span: Span { start: reach, end: last }, before: furthest, after: none })
  }

  found
}

// Each span is paired with the earlier one that reaches furthest. That shows all of the miles that
// are in dispute, without listing every pair.
pub fn overlaps(spans: [Span]) -> List<Overlap> {
  proved require is_in_order(spans)

  // Nobody is named in an overlap unless they have all of its miles.
  claim every overlap in result {
    overlap.earlier < overlap.later < spans.size
      and spans[overlap.earlier].shared_with(spans[overlap.later]) == overlap.span
  }

  claim has_every_dispute(result, spans, spans.size)
  claim result.sum(it => it.span.miles())
    == spans.sum(it => it.miles()) - miles_covered(spans, spans.size)

  claim if result.is_empty() {
    every j in 0..spans.size {
      every i in 0..j { spans[i].end <= spans[j].start }
    }
  }

  if spans.is_empty() { return [] }
  var found = List<Overlap>()
  var earlier: Size = 0
  for later in 1..spans.size {
    invariant earlier < later and every i in 0..later { spans[i].end <= spans[earlier].end }
    invariant spans[earlier].end == reach_of(spans, later)
    invariant found.sum(it => it.span.miles())
      == spans[..later].sum(it => it.miles()) - miles_covered(spans, later)

    if spans[earlier].shared_with(spans[later]) is some(span) {
      found.push(Overlap { span, earlier, later })
    }

    if spans[later].end > spans[earlier].end { earlier = later }
  }

  found
}

// Returns whether the spans run end to end, from `first` to `last`.
pub fn is_unbroken(spans: [Span], first: Reading, last: Reading) -> Bool {
  claim if result { are_a_tiling(spans, spans.size, first, last) }

  var reach = first
  for i, span in spans {
    invariant are_a_tiling(spans, i, first, reach)

    if span.start != reach { return false }
    reach = span.end
  }

  reach == last
}

// The first `count` spans have every mile between two readings, no other, and none twice.
pub spec fn are_a_tiling(spans: [Span], count: Int, first: Int, last: Int) -> Bool {
  first <= last
    and count <= spans.size
    and (every mile in first..last {
      any i in 0..count { spans[i].has(mile) }
    })
    and (every i in 0..count { first <= spans[i].start and spans[i].end <= last })
    and (every j in 0..count {
      every i in 0..j { spans[i].end <= spans[j].start }
    })
}
