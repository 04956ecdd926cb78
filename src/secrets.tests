fn hidden(text: Str) -> Text {
  site = web.site("https://shop.example:8443/v1/k3y-in-path/customers?v=2&key=open%2Bsesame")
  Secrets.of(web.Client { site }).hide_in(text)
}

test "the address is hidden, and so is each part of it that could give it away" {
  part = each(
    "https://shop.example:8443/v1/k3y-in-path/customers?v=2&key=open%2Bsesame",
    "https://shop.example:8443/v1/k3y-in-path/customers",
    "shop.example:8443",
    "Shop.Example",
    "/v1/k3y-in-path/customers",
    "/customers",
    "k3y-in-path",
    "?v=2&key=open%2Bsesame",
    "key=open%2bsesame",
    "open+sesame",
  )
  expect hidden("É {part} É") == "É *** É"
}

test "the words and numbers that an address happens to have are left alone" {
  text = "Only 2 of 200 customers / key in v1 of this shop?"
  expect hidden(text) == text
  expect Secrets.of(web.Client { site: web.site("http://[::1]/") }).hide_in(text) == text
}

test "a secret is hidden in any case, and however it's escaped" {
  spelling = each(`a/B"c=`, `A/b"C=`, "a%2FB%22c%3D", `a/B\"c=`, `a\/B\"c=`)
  expect Secrets.new([`a/B"c=`]).hide_in("{spelling}x{spelling}") == "***x***"
}

test "a secret that has another inside it is hidden whole" {
  expect Secrets.new(["shop", "12-shop-34"]).hide_in("12-shop-34") == "***"
}

fn starred(take text: Text) -> Text {
  for start in ["Zo", "zo", "ZO", "zO"] { text = text.replace("{start}ë-17", "***") }
  text
}

test "a secret is hidden among any text, and the rest is kept" (around: List<Text>) {
  expect Secrets.new(["Zoë-17"]).hide_in(around.join("Zoë-17"))
    == around.map(text => starred(text)).join("***")
}
