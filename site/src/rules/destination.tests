import ./address { split }

fn goes_to(text: Str) -> Destination { Destination.of(split(text)) }

fn machine(host: Str) -> Machine { Machine.read(host) else panic("not a host") }

test "a web address leads to its host, on the port that is given or usual" {
  expect goes_to("https://bank.example:1@a.example/") == :web(machine("a.example"), 443)
  expect goes_to("HTTP://a.example:") == :web(machine("a.example"), 80)
  expect goes_to("http://a.example:0655\n35") == :web(machine("a.example"), 65535)
  expect goes_to(each("a.example/b", "//a.example", `/\a.example`))
    == :web(machine("a.example"), none)
  expect goes_to("intranet:8080") == :web(machine("intranet"), 8080)
}

test "a broken address leads nowhere" {
  expect goes_to(each("https://", "https://bank.example@/")) == :nowhere(:no_host)
  expect goes_to("https://bank.example%40a.example") == :nowhere(:bad_host)
  expect goes_to("https://a.example:{each("65536", "+1", "x", "1:2")}") == :nowhere(:bad_port)
  expect goes_to(each("hello", "42", "<>", "see https://a.example")) == :nowhere(:not_an_address)
}

test "a file may be on another machine" {
  expect goes_to(each("file:///a", "file://LOCALHOST/a", "file://C:/a")) == :local_file
  expect goes_to("file://a.example/b") == :shared_file(machine("a.example"))
}

test "other schemes contact no host by themselves" {
  expect goes_to("Java\nScript://a.example/%0Aalert(1)") == :script
  expect goes_to("data:text/html,hi") == :content
  expect goes_to("mailto:ann@a.example") == :mail
  expect goes_to("tel:112") == :phone
  expect goes_to("ssh://git@a.example") == :app("ssh", machine("a.example"))
  expect goes_to("ssh://git@a.example").machine() is none
  expect goes_to(each("/a", "?a", "#a", "../a")) == :same_site
}
