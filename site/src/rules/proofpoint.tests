import ./samples { all_hosts_inside, fully_peeled }

const v2 = "https://urldefense.proofpoint.com/v2/url"

// Returns the kind and the result of each click on the first piece that can be peeled.
fn clicks(link: Str) -> List<Text> {
  peeling = fully_peeled(link).peelings().first() else return []
  peeling.onion.layers[1..].map(
    layer => "{layer.under?.label else "nothing"}: {layer.value.utf8_lossy()}"
  )
}

test "a wrapper is read at each of Proofpoint's hosts, however that's spelled" {
  start = each(
    "https://urldefense.com",
    "http://URLDefense.US:8080",
    "urldefense.proofpoint.com",
    "https://evil.example@urldefense%2Ecom.",
    "hxxps://urldefense.com",
  )

  expect all_hosts_inside("{start}/v2/url?u=https-3A__b.example") == ["b.example"]
}

test "no wrapper is read at any other host" {
  section = each(
    "urldefense.com@evil.example",
    "urldefense.com:443@evil.example",
    `evil.example\@urldefense.com`,
    "evil.example#@urldefense.com",
    "urldefense.com.evil.example",
    "x.urldefense.com",
    "myurldefense.com",
    "urld\u{435}fense.com",
    "urldefense.com..",
    "proofpoint.com",
  )

  expect not all_hosts_inside("https://{section}/v2/url?u=https-3A__b.example").has("b.example")
}

test "version 2 is read only in the parameter u of its own path" {
  rest = each(
    "/v2/url/?u",
    "/v2/urls?u",
    "/V2/url?u",
    "/x/v2/url?u",
    "/v2/url?U",
    "/v2/url?d",
    "/v2/url#u",
  )
  expect clicks("https://urldefense.com{rest}=https-3A__b.example").is_empty()
  expect all_hosts_inside("{v2}?u=https-3A__b.example&d=1&u=https-3A__a.example")
    == ["b.example", "a.example"]
}

test "version 2 is decoded in one pass, and only once" {
  expect clicks("{v2}?u=a_-5f-2D41-4-zz--2541-")
    == ["Proofpoint v2: a/_-41-4-zz-%41-", "percent encoding: a/_-41-4-zz-A-"]
  expect all_hosts_inside("{v2}?u=https-3A__t.example_v2_url-3Fu-3Dhttps-2D3A-5F-5Fb.example")
    == ["t.example"]
}

test "a u that holds a percent sign, or none of Proofpoint's escapes, is an ordinary parameter" {
  expect clicks("{v2}?u=https-3A__b.example%2F") == ["percent encoding: https-3A__b.example/"]
  expect clicks("{v2}?u=https-3A__b.example_100%").is_empty()
  expect clicks("{v2}?u=aHR0cHM6Ly9iLmV4YW1wbGUv") == ["Base64: https://b.example/"]
}

test "version 2 makes no host of a user name" {
  value = each(
    "https://bank.example_@evil.example",
    "https://bank.example-3F@evil.example",
    "https-3A__bank.example&x@evil.example",
    "https://t.example/?u=https://bank.example-2F@evil.example",
  )

  expect not all_hosts_inside("{v2}?u={value}").has("bank.example")
  expect all_hosts_inside("{v2}?u=https-3A__bank.example-252F-40evil.example") == ["evil.example"]
  expect all_hosts_inside("{v2}?u=https-3A__b.example_{each("@", "-40")}ann") == ["b.example"]
}

test "version 2 names a host only if the dot segments round its address leave it" {
  start = "https://r.example/{v2}%3Fu=https-3A________b.example"
  expect all_hosts_inside("{start}/..") == ["urldefense.proofpoint.com"]
  expect all_hosts_inside("{start}/x/..") == ["urldefense.proofpoint.com", "b.example"]
}
