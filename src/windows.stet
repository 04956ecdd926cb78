// A window is the part of the customers that one search asks for. It starts as a span of creation
// times, and is halved until it's a single instant. After that it's divided by other fields.

// The whole numbers from `first` to `last`, both included.
pub data Span { first: Int, last: Int } where first <= last

pub fn Span.has(self, position: Int) -> Bool { @first <= position <= @last }

// A field that can divide an instant. A position in it is either the number itself, or an index
// into its list of values.
pub data Field { name: Text, values: Values }
pub type Values = numbers(Span) | listed(Choices)
pub type Choices = List<Text> where it.size > 0

pub fn Field.positions(self) -> Span {
  match @values {
    :numbers(span) => span
    :listed(choices) => Span { first: 0, last: choices.size - 1 }
  }
}

// The values at these positions, as in "score:0..49" or "plan:free,team".
pub fn Field.filter(self, span: Span) -> Text {
  match @values {
    :numbers(_) => "{@name}:{span.first}..{span.last}"
    :listed(choices) => "{@name}:{choices[span.first..span.last + 1].join(",")}"
  }
}

// A customer has a position on each axis: first its creation time in Unix seconds, and then each
// Field in turn. A window fixes one position on each of the leading axes, has a span on the next,
// and leaves the rest open.
pub data Window { fixed: List<Int> = [], span: Span }

// What the window allows on each axis that it limits.
pub fn Window.spans(self) -> List<Span> {
  @fixed.map(position => Span { first: position, last: position }) + [@span]
}

pub spec fn Window.span_on(self, axis: Int) -> Span {
  if @fixed.get(axis) is some(position) { Span { first: position, last: position } } else { @span }
}

pub fn Window.is_instant(self) -> Bool { @fixed.is_empty() and @span.first == @span.last }

pub fn Window.is_piece_of_instant(self) -> Bool { not @fixed.is_empty() }

pub fn Window.is_halved_by_dates(self) -> Bool { @fixed.is_empty() and @span.first < @span.last }

pub spec fn Window.contains(self, positions: [Int]) -> Bool {
  positions.size > @fixed.size
    and positions[..@fixed.size] == @fixed
    and @span.first <= positions[@fixed.size] <= @span.last
}

// A record's position on each axis, or none where it lacks the field or has a value with no place.
pub type Positions = List<Int?>

pub fn Window.has(self, positions: Positions) -> Bool {
  for axis, position in @fixed {
    if positions[axis] != position { return false }
  }

  positions[@fixed.size] is some(position) and @span.has(position)
}

// Whether a customer has one of the given values in every field.
pub spec fn has_given_values(positions: [Int], fields: [Field]) -> Bool {
  positions.size == fields.size + 1 and every at, field in fields {
    match field.values {
      :numbers(span) => span.first <= positions[at + 1] <= span.last
      :listed(choices) => 0 <= positions[at + 1] < choices.size
    }
  }
}

// No piece has a customer from outside the window, or one that another piece has. Each of the
// window's customers is in a piece, unless it has a value that wasn't given.
pub spec fn Window.is_divided_into(self, pieces: [Window], fields: [Field]) -> Bool {
  every positions: List<Int> {
    holders = pieces.count(piece => piece.contains(positions))
    if not @contains(positions) {
      holders == 0
    } else if has_given_values(positions, fields) or @span.first < @span.last {
      holders == 1
    } else {
      holders <= 1
    }
  }
}

// Returns smaller windows to search in place of this one, or nothing if it can't be split. Turning
// to the next field gives one piece, which leaves out any customer whose value isn't among the
// field's. The counts show that.
pub fn Window.pieces(self, fields: [Field]) -> List<Window> {
  // Only a single instant with no field left to try can't be split.
  claim result.is_empty() == (@span.first == @span.last and @fixed.size >= fields.size)

  // Halving puts each of the window's customers in exactly one piece, and adds no others.
  claim if @span.first < @span.last {
    result.size == 2 and every positions: List<Int> {
      @contains(positions) == (result[0].contains(positions) or result[1].contains(positions))
        and not (result[0].contains(positions) and result[1].contains(positions))
    }
  }

  // That holds for turning to the next field too, for the customers whose values were given.
  claim result.is_empty() or @is_divided_into(result, fields)

  if @span.first < @span.last {
    middle = midpoint(@span)
    return [
      Window { fixed: @fixed, span: Span { first: @span.first, last: middle } },
      Window { fixed: @fixed, span: Span { first: middle + 1, last: @span.last } },
    ]
  }

  next = fields.get(@fixed.size) else return []
  [Window { fixed: @fixed + [@span.first], span: next.positions() }]
}

// A span may be wider than an Int can hold.
fn midpoint(span: Span) -> Int {
  Int(i128(span.first) + (i128(span.last) - i128(span.first)) / 2)
}
