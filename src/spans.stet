// Runs of consecutive numbers, which is how dishes and channels are read and shown.

// The numbers from `first` up to, but not including, `end`.
pub data Span { first: Size, end: Size } where first < end

pub fn Span.size(self) -> Size { @end - @first }

pub spec fn Span.holds(self, number: Int) -> Bool { @first <= number < @end }

pub fn Span.overlaps(self, other: Span) -> Bool { @first < other.end and other.first < @end }

// Reads "7" or "0-15", whose numbers have to be under `limit`.
pub fn parse(word: Str, limit: Size) -> Span? {
  (from, to) = word.cut('-')
  first = try from.parse_digits(10)
  last = try (to else from).parse_digits(10)
  if 0 <= first <= last < limit { Span { first, end: last + 1 } } else { none }
}

pub fn Span.text(self) -> Text {
  if @size() == 1 { "{@first}" } else { "{@first}-{@end - 1}" }
}

// Shows spans in order, joining those that touch, as in "0-15,20".
pub fn describe(spans: [Span]) -> Text {
  var joined = List<Span>()
  for span in spans.sorted_by(each => each.first) {
    if edit joined.last() is some(last) and last.end == span.first {
      last.end = span.end
    } else {
      joined.push(span)
    }
  }

  if joined.is_empty() { "none" } else { joined.map(span => span.text()).join(",") }
}

expect parse("7", 8) == Span { first: 7, end: 8 }
expect parse("0-7", 8) == Span { first: 0, end: 8 }
expect parse(each("8", "0-8", "3-2", "", "-1", "1-", "1-2-3", "+1"), 8) is none
expect describe([]) == "none"

expect describe([Span { first: 9, end: 10 }, Span { first: 2, end: 4 }, Span { first: 0, end: 2 }])
  == "0-3,9"
