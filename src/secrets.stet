// Keeps the token and the service's address out of what the service says, since that gets saved.
import web
import ./escapes

const stand_in = "***"

// A shorter piece of the address, such as the 2 of `?version=2`, would spoil ordinary text.
const shortest_key_bytes = 6

// The longest come first, since one may be part of another.
pub type Secrets { texts: List<Text> }

pub fn Secrets.of(api: web.Client) -> Secrets {
  var tokens = List<Text>()
  if api.auth is some(auth) {
    tokens = auth.any_secrets().headers.map(((_, value)) => "{value.trim_prefix("Bearer ")}")
  }

  Secrets.new(tokens.flat_map(token => with_less_padding(token)) + telling_parts(api.site))
}

pub fn Secrets.new(secrets: [Text]) -> Secrets {
  texts = Set.of(secrets.filter(secret => not secret.is_blank())).keys()
  Secrets { texts: texts.sorted_by(text => -(text.percent_decode()?.size else text.size)) }
}

pub fn Secrets.hide_in(self, take text: Text) -> Text {
  claim adds_only_stars(old text, result)

  for secret in @texts { text = without(text, secret) }

  text
}

pub spec fn adds_only_stars(text: [u8], hidden: [u8]) -> Bool {
  every code in utf8_chars(hidden) { code == '*' or utf8_chars(text).has(code) }
}

fn without(text: Str, secret: Str) -> Text {
  claim adds_only_stars(text, result)

  var kept = "", at = 0
  for (start, end) in escapes.find_all(text, secret) {
    invariant adds_only_stars(text, kept)

    kept.add(part_of(text, at, start))
    kept.add(stand_in)
    at = end
  }

  kept.add(part_of(text, at, text.size))
  kept
}

fn part_of(text: Str, start: Int, end: Int) -> Str {
  claim adds_only_stars(text, result)

  part = text[start..end]
  proof utf8_chars_cut(text, end)
  proof utf8_chars_cut(text[..end], start)
  part
}

// The token with all of its closing `=` signs, with some and with none, since anyone can add them.
fn with_less_padding(token: Str) -> List<Text> {
  padding = token.size - token.trim_end_chars("=").size
  List.filled_by(padding + 1, dropped => "{token[..token.size - dropped]}")
}

// A service seldom repeats its whole address, and a key may be anywhere in the path or the query.
fn telling_parts(site: web.Site) -> List<Text> {
  address = site.address_of("/") else panic("a site has an address")  // This has no query.
  (_, some(location)) = address.cut_text("://") else panic("an address has a scheme")
  (authority, path) = location.cut('/')
  host = if authority.ends_with("]") { authority } else { authority.cut_last(':').0 }

  var parts: List<Text> = [address, authority, host]
  if path is some(segments) and not segments.is_empty() {
    parts.push("/{segments}")
    for segment in segments.split('/').filter(could_be_key) {
      // A word such as "customers" is only part of the address where it follows a slash.
      is_word = segment.bytes.all(byte => byte is 'a'..='z')
      parts.push(if is_word { "/{segment}" } else { "{segment}" })
    }
  }

  query = site.own_query()
  if not query.is_empty() {
    parts.push("{address}?{query}")
    parts.push("?{query}")
    for parameter in query.split('&').filter(could_be_key) {
      parts.push(parameter)
      if parameter.cut('=') is (_, some(value)) and could_be_key(value) { parts.push(value) }
    }
  }

  parts
}

fn could_be_key(piece: Str) -> Bool { piece.size >= shortest_key_bytes }
