// Keeps the token and the service's address out of what the service says, since that gets saved.
import json
import web

const stand_in = "***"

// A shorter piece of the address, such as the 2 of `?version=2`, would spoil ordinary text.
const shortest_key_bytes = 6

// `spellings` are in lower case. The longest come first, since one may be part of another.
pub type Secrets { spellings: List<Text> }

pub fn Secrets.of(api: web.Client) -> Secrets {
  var tokens = List<Text>()
  if api.auth is some(auth) {
    tokens = auth.any_secrets().headers.map(((_, value)) => "{value.trim_prefix("Bearer ")}")
  }

  Secrets.new(tokens + telling_parts(api.site))
}

pub fn Secrets.new(secrets: [Text]) -> Secrets {
  spellings = Set.of(secrets.flat_map(secret => spellings_of(secret)))
  Secrets { spellings: spellings.keys().sorted_by(spelling => -spelling.size) }
}

pub fn Secrets.hide_in(self, take text: Text) -> Text {
  claim adds_only_stars(old text, result)

  for spelling in @spellings { text = without(text, spelling) }

  text
}

pub spec fn adds_only_stars(text: [u8], hidden: [u8]) -> Bool {
  every code in utf8_chars(hidden) { code == '*' or utf8_chars(text).has(code) }
}

fn without(text: Str, spelling: Str) -> Text {
  claim adds_only_stars(text, result)

  var kept = "", at = 0
  for between in text.lower_ascii().split_text(spelling) {
    invariant adds_only_stars(text, kept)

    if at > 0 { kept.add(stand_in) }
    piece = text[at..at + between.size]
    prove adds_only_stars(text, piece) by {
      utf8_chars_cut(text, at + between.size)
      utf8_chars_cut(text[..at + between.size], at)
    }

    kept.add(piece)
    at += between.size + spelling.size
  }

  kept
}

// A service seldom repeats its whole address, and a key may be anywhere in the path or the query.
fn telling_parts(site: web.Site) -> List<Text> {
  address = site.address_of("/") else panic("a site has an address")  // This has no query.
  (_, some(location)) = address.cut_text("://") else panic("an address has a scheme")
  (authority, path) = location.cut('/')
  host = if authority.ends_with("]") { authority } else { authority.cut_last(':').0 }

  var parts: List<Text> = [address, authority, host]
  if path is some(segments) and not segments.is_empty() {
    parts.push("/{segments}")
    for segment in segments.split('/').filter(could_be_key) {
      // A word such as "customers" is only part of the address where it follows a slash.
      is_word = segment.bytes.all(byte => byte is 'a'..='z')
      parts.push(if is_word { "/{segment}" } else { "{segment}" })
    }
  }

  query = site.own_query()
  if not query.is_empty() {
    parts.push("{address}?{query}")
    parts.push("?{query}")
    for parameter in query.split('&').filter(could_be_key) {
      parts.push(parameter)
      if parameter.cut('=') is (_, some(value)) and could_be_key(value) { parts.push(value) }
    }
  }

  parts
}

fn could_be_key(piece: Str) -> Bool { piece.size >= shortest_key_bytes }

fn spellings_of(secret: Str) -> List<Text> {
  quoted = json.encode("{secret}")
  escaped = quoted[1..quoted.size - 1]
  var spellings: List<Text> = [secret, secret.percent_encode(), escaped, escaped.replace("/", `\/`)]
  for plus_is_space in [false, true] {
    if secret.percent_decode(plus_is_space) is some(decoded) { spellings.push(decoded) }
  }

  spellings.filter(spelling => not spelling.is_blank()).map(spelling => spelling.lower_ascii())
}
