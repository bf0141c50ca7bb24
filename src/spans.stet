// Stretches of a line, in millimeters along it.

pub data Span { start: F64, end: F64 }

pub fn Span.length(self) -> F64 { @end - @start }

// Puts them in order, and joins those that overlap or are at most `gap` apart.
pub fn joined(spans: [Span], gap: F64 = 0) -> List<Span> {
  var all = List<Span>()
  for span in spans.sorted_by(span => span.start) {
    if all.last() is some(last) and span.start - last.end <= gap {
      all[all.size - 1].end = max(last.end, span.end)
    } else {
      all.push(span)
    }
  }

  all
}

// What's left of `whole` between these parts of it, which are in order and don't overlap.
pub fn gaps(parts: [Span], whole: Span) -> List<Span> {
  between = List.filled_by(parts.size + 1, i => Span {
    start: if i == 0 { whole.start } else { parts[i - 1].end },
    end: if i == parts.size { whole.end } else { parts[i].start },
  })

  between.filter(gap => gap.length() > 0)
}

expect joined([Span { start: 5, end: 6 }, Span { start: 0, end: 3 }, Span { start: 1, end: 2 }], 2)
  == [Span { start: 0, end: 6 }]

expect gaps([Span { start: 0, end: 3 }, Span { start: 4, end: 5 }], Span { start: 0, end: 9 })
  == [Span { start: 3, end: 4 }, Span { start: 5, end: 9 }]
