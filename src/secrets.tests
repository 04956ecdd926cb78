import codec
import system { FakeEnv }

fn hidden(text: Str) -> Text {
  site = web.site("https://shop.example:8443/v1/k3y-in-path/customers?v=2&key=open%2Bsesame")
  Secrets.of(web.Client { site }).hide_in(text)
}

test "the address is hidden, and so is each part of it that could give it away" {
  part = each(
    "https://shop.example:8443/v1/k3y-in-path/customers?v=2&key=open%2Bsesame",
    "https://shop.example:8443/v1/k3y-in-path/customers",
    "shop.example:8443",
    "Shop.Example",
    "/v1/k3y-in-path/customers",
    "/customers",
    "k3y-in-path",
    "?v=2&key=open%2Bsesame",
    "key=open%2bsesame",
    "open+sesame",
  )
  expect hidden("É {part} É") == "É *** É"
}

test "the words and numbers that an address happens to have are left alone" {
  text = "Only 2 of 200 customers / key in v1 of this shop?"
  expect hidden(text) == text
  expect Secrets.of(web.Client { site: web.site("http://[::1]/") }).hide_in(text) == text
}

test "a secret is hidden in any case, and however it's escaped" {
  spelling = each(`a/B"c=`, `A/b"C=`, "a%2FB%22c%3D", `a/B\"c=`, `a\/B\"c=`)
  expect Secrets.new([`a/B"c=`]).hide_in("{spelling}x{spelling}") == "***x***"
}

test "a secret that has another inside it is hidden whole" {
  expect Secrets.new([each("shop", "%73%68%6F%70"), "12-shop-34"]).hide_in("12-shop-34") == "***"
}

test "a plus sign and a space stand for each other" {
  expect Secrets.new(["a+b%20c+d"]).hide_in("<a b+c%2Bd>") == "<***>"
}

test "a secret is found after what looks like the start of an escape, or has a broken one" {
  expect Secrets.new(["41-key", "new-key"]).hide_in(`%41-key \new-key`) == `%*** \***`
  expect Secrets.new(["5%off%FF%2Fnow"]).hide_in("5%25off%ff/now") == "***"
}

test "what's only like a secret is kept, however many ways there are to read it" {
  text = "{"%25".repeat(200)}y \\ud83d\\u0041 %C3 %"
  expect Secrets.new(["{"%25".repeat(100)}x"]).hide_in(text) == text
}

fn starred(take text: Text) -> Text {
  for start in ["Zo", "zo", "ZO", "zO"] { text = text.replace("{start}ë-17", "***") }
  text
}

test "a secret is hidden among any text, and the rest is kept" (around: List<Text>) {
  expect Secrets.new(["Zoë-17"]).hide_in(around.join("Zoë-17"))
    == around.map(text => starred(text)).join("***")
}

// Some of these could be taken for the start of an escape, or the rest of one.
const alphabet: List<Text> = ["Z", "k", "2", "5", "u", "n", "/", "+", "=", "%", `\`, `"`, "é", "🔑"]

type Letter = Int where 0 <= it <= 13
type Escape = plain | percent | json_short | json_hex
data Spelled { letter: Letter, escape: Escape, is_upper_hex: Bool }
type SpelledKey = List<Spelled> where it.size >= 6

fn Spelled.char(self) -> Str { alphabet[@letter] }

fn Spelled.text(self) -> Text {
  match @escape {
    :plain => @char()
    :percent => @char().bytes.map(byte => "%{@hex([byte])}").join("")
    :json_short => if @char() is "/" | `\` | `"` { "\\{@char()}" } else { @char() }
    :json_hex => @char().to_utf16().map(unit => "\\u{@hex(unit.be_bytes())}").join("")
  }
}

fn Spelled.hex(self, bytes: [u8]) -> Text {
  if @is_upper_hex { codec.hex(bytes).upper_ascii() } else { codec.hex(bytes) }
}

fn secrets_of(address: Str, token: Str) -> Secrets {
  with Env = FakeEnv { vars: Map.of_pairs([("URL", "{address}"), ("TOKEN", "{token}")]) } {
    Secrets.of(web.from_env(url: "URL", bearer: "TOKEN"))
  }
}

test "a token is hidden whichever characters are escaped, with or without its closing signs" (
  key: SpelledKey,
) {
  token = key.map(one => one.char()).join("")
  secrets = secrets_of("https://shop.example", token + each("", "=", "=="))
  spelling = key.map(one => one.text()).join("")
  expect secrets.hide_in("<{spelling}> <{spelling}>") == "<***> <***>"
}

test "a key in the address is hidden whichever characters are escaped" (key: SpelledKey) {
  encoded = key.map(one => one.char()).join("").percent_encode()
  place = each("v1/", "?key=")
  address = "https://shop.example/{place}{encoded}-"

  // The HTTP library refuses a path whose escapes are nested this deep, so no run has one.
  if place == "v1/" and encoded.contains("%252525") and (secrets_of(address, "x") fails _) {
    return
  }

  secrets = secrets_of(address, "placeholder")
  expect secrets.hide_in("<{key.map(one => one.text()).join("")}->") == "<***>"

  // The address's own escapes may be escaped in turn.
  expect secrets.hide_in("<{encoded.percent_encode()}%2d>") == "<***>"
}
