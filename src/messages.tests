import unicode

fn answer(content_type: Str, body: [u8], encoding: Str = "identity") -> web.Response {
  headers = web.Headers.of([("content-type", content_type), ("content-encoding", encoding)])
  web.Response { status: 422, headers, body: copy body }
}

fn error_of(take response: web.Response, length: MessageLength = default_length) -> Text {
  describe(:response(response), Secrets.new(["open sesame", "two  spaces"]), length)
}

test "an object's message is the first string of three, whatever its content type" {
  body: Text = each(
    `{"error": "No", "message": "Too deep"}`,
    `{"error": {"message": "No"}, "message": "Too deep"}`,
    `{"message": null, "error": "Too deep"}`,
    `{"message": ["No"], "error": {"message": "Too deep"}}`,
    `{"message": "No", "message": "Too deep"}`,
    `{"message": "Too deep", "trace": ` + "[".repeat(300) + "]".repeat(300) + "}",
  )
  content_type = each("application/json", "text/plain", "text/html")
  expect error_of(answer(content_type, body)) == "answered 422: Too deep"
}

test "any other body is the message just if it's plain text" {
  body =
    each("Too deep", `"No"`, `[{"message": "No"}]`, `{"error": {"message": 7}}`, `{"error": "No`)
  for plain in ["text/plain", "Text/Plain ; charset=utf-8"] {
    expect error_of(answer(plain, body)) == "answered 422: {body}"
  }

  for other in ["application/json", "text/plainer", ""] {
    expect error_of(answer(other, body)) == "answered 422"
  }
}

test "only a status of 400 or more has a message" {
  refusal = answer("text/plain", "No")
  expect error_of(web.Response { ..refusal, status: 399 }) == "answered 399"
  expect error_of(web.Response { ..refusal, status: 400 }) == "answered 400: No"
}

test "a body that's damaged or isn't UTF-8 has no message" {
  zipped = gzip.compress("Too deep")
  expect error_of(answer("text/plain", zipped, "gzip")) == "answered 422: Too deep"

  damaged = each(
    web.Response { ..answer("text/plain", "Too de"), truncated: true },
    answer("text/plain", zipped[..zipped.size - 1], "gzip"),
    answer("text/plain", "Too deep", "gzip"),
    answer("text/plain", concat(["Ren", [0xE9]])),
    answer("text/plain", gzip.compress([0xE9]), "gzip"),
    answer("application/json", concat([`{"message": "Too deep", "for": "Ren`, [0xE9], `"}`])),
  )
  expect error_of(damaged) == "answered 422"
}

test "white space and control characters needn't be ASCII" {
  gap = each("\u{0}", "\u{1b}", "\u{7f}", "\u{85}", "\u{9b}", "\u{a0}", "\u{2028}", "\u{202e}")
  expect error_of(answer("text/plain", "{gap}a{gap} {gap}b{gap}")) == "answered 422: a b"
  expect error_of(answer("text/plain", gap)) == "answered 422"
}

test "a message is cut by code points, once its gaps are closed up" {
  refusal = answer("text/plain", "  e\u{301}\n\n👩\u{200d}🔧  ")
  expect error_of(refusal, each(6, Int.max_value())) == "answered 422: e\u{301} 👩\u{200d}🔧"
  expect error_of(refusal, 4) == "answered 422: e\u{301} 👩..."
  expect error_of(refusal, 3) == "answered 422: e\u{301} ..."
  expect error_of(refusal, 0) == "answered 422"
}

test "neither closing up gaps nor cutting gives a secret away" {
  refusal = answer("text/plain", "Bad {each("open sesame", "open\r\nsesame", "two  spaces")} here")
  expect error_of(refusal) == "answered 422: Bad *** here"
  expect error_of(refusal, 10) == "answered 422: Bad *** he..."
}

fn is_control(char: Char) -> Bool {
  Int(char) is 0..=0x1F | 0x7F..=0x9F | 0x61C | 0x200E | 0x200F | 0x2028..=0x202E | 0x2066..=0x2069
}

type ShortLength = Int where 0 <= it <= 12

test "any message comes out as its words, cut to the length" (
  pieces: List<Text>,
  length: ShortLength,
) {
  message = pieces.join(each("", " ", "\r\n"))
  words = unicode.split_where(message, char => char.is_space() or is_control(char))
  chars = words.filter(word => not word.is_empty()).join(" ").char_list()
  shown = chars.first_items(length).map(char => "{char}").join("")
  ending = if chars.size > length { "..." } else { "" }

  refusal = answer("application/json", `{"message":` + json.encode(message) + "}")
  expect describe(:response(refusal), Secrets.new([]), length)
    == if shown.is_empty() { "answered 422" } else { "answered 422: {shown}{ending}" }
}
