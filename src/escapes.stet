// Finds a text in another, whichever characters of either are percent-encoded or JSON-escaped.

// The start and end of each spelling of `wanted`, from left to right. Each is as long as it can be.
pub fn find_all(text: [u8], wanted: [u8]) -> List<(Int, Int)> {
  first_letters = letters_at(wanted, 0).filter_map(letter => letter?.char)
  cannot_start =
    ascii_set_where(byte => byte is not '%' | '\\' and not first_letters.has(folded(Char(byte))))

  var found = List<(Int, Int)>(), at = 0
  while at < text.size {
    at = text.skip(at, cannot_start)
    can_start =
      letters_at(text, at).any(one => one is some(letter) and first_letters.has(letter.char))
    if can_start and end_of_spelling(text, at, wanted) is some(end) {
      found.push((at, end))
      at = end
    } else {
      at += 1
    }
  }

  found
}

// A `%` or a backslash may stand for itself or begin an escape, so both readings are followed.
fn end_of_spelling(text: [u8], start: Int, wanted: [u8]) -> Int? {
  // Each is how far a reading has got in the text and in `wanted`. The hindmost goes first, so that
  // readings which meet again are only followed once.
  var readings: List<(Int, Int)> = [(start, 0)], end: Int? = none
  while readings.find_min_by(reading => reading.0) is some(hindmost) {
    (at, matched) = readings.swap_remove(hindmost)
    if matched == wanted.size { end = at }

    for one in letters_at(text, at) {
      letter = one else continue
      for other in letters_at(wanted, matched) {
        if other is some(next) and next.char == letter.char {
          readings.push_unique((at + letter.size, matched + next.size))
        }
      }
    }
  }

  end
}

// A folded character, and how many bytes spell it.
data Letter { char: Char, size: Int }

// The character that's at this place, and the one that an escape there stands for.
fn letters_at(text: [u8], at: Int) -> [Letter?; 2] {
  (char, size) = text.decode_char(at) else return [none, none]
  escaped = match char {
    '%' => percent_escape(text, at)
    '\\' => json_escape(text, at)
    else => none
  }

  [
    Letter { char: folded(char), size },
    escaped.map(letter => Letter { ..letter, char: folded(letter.char) }),
  ]
}

// Case doesn't count, and a query may have a plus sign for a space.
fn folded(char: Char) -> Char {
  if char == '+' { ' ' } else { char.lower_ascii() }
}

// Each byte of a character's UTF-8 has an escape of its own.
fn percent_escape(text: [u8], at: Int) -> Letter? {
  var bytes: [u8; 4] = [0; 4]
  for index in 0..4 {
    bytes[index] = u8(try hex_after("%", text, at + 3 * index, digits: 2))
    if bytes[..index + 1].decode_char(0) is some((char, size)) {
      return Letter { char, size: 3 * size }
    }
  }

  none
}

fn json_escape(text: [u8], at: Int) -> Letter? {
  if `"\/bfnrt`.find(try text.get(at + 1)) is some(index) {
    return Letter { char: Char("\"\\/\u{8}\u{c}\n\r\t"[index]), size: 2 }
  }

  high = try hex_after(`\u`, text, at, digits: 4)
  if Char.of(u32(high)) is some(char) { return Letter { char, size: 6 } }

  // A character beyond U+FFFF is written as a surrogate pair.
  low = try hex_after(`\u`, text, at + 6, digits: 4)
  if high is not 0xD800..=0xDBFF or low is not 0xDC00..=0xDFFF { return none }
  Letter { char: try Char.of(u32(0x10000 + (high - 0xD800) * 0x400 + (low - 0xDC00))), size: 12 }
}

fn hex_after(prefix: Str, text: [u8], at: Int, digits: Int) -> Int? {
  escape = try text.slice(at, at + prefix.size + digits)
  escape.strip_prefix(prefix)?.parse_digits(16)
}
