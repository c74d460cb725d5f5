// Stretches of a straight line, and a quick way to ask whether any of them covers some part of it.

// It includes both of its ends.
pub data Span { low: Int, high: Int }

pub spec fn is_covered(spans: [Span], at: Int) -> Bool {
  any span in spans { span.low <= at <= span.high }
}

// Their lows are in order, and so are their highs.
pub spec fn are_tidy(spans: [Span]) -> Bool {
  every i in 0..spans.size {
    every j in i..spans.size {
      spans[i].low <= spans[j].low and spans[i].high <= spans[j].high
    }
  }
}

// Sorts the spans, and leaves out each that lies inside an earlier one.
pub fn tidy(edit spans: List<Span>) {
  claim are_tidy(spans)
  claim every at: Int { is_covered(spans, at) == is_covered(old spans, at) }

  spans.sort_by_int(span => span.low)
  var kept = List<Span>()
  for done, span in spans {
    invariant every earlier in kept {
      every later in spans[done..] { earlier.low <= later.low }
    }

    invariant every at: Int { is_covered(kept, at) == is_covered(spans[..done], at) }

    if kept.last() is some(last) and span.high <= last.high { continue }
    kept.push(span)
  }

  spans = kept
}

pub fn covers(spans: [Span], at: Int) -> Bool {
  claim if are_tidy(spans) { result == is_covered(spans, at) }

  overlaps(spans, Span { low: at, high: at })
}

pub fn overlaps(spans: [Span], wanted: Span) -> Bool {
  claim if are_tidy(spans) {
    result == any span in spans { span.low <= wanted.high and wanted.low <= span.high }
  }

  started = spans.partition_point(span => span.low <= wanted.high)
  started > 0 and wanted.low <= spans[started - 1].high
}
