test "a request may have the capitals and spaces that a phone adds" {
  plain = parse_request("lug 1-3,5 ny")
  expect plain?.language == "lug" and plain?.sound == "ny"
  expect parse_request(each("Lug 1-3, 5 NY", " lug\u{a0}1-3,5   ny ")) == plain
}

test "a request needs a language, lessons and a sound" {
  expect answer(
    Map(),
    each("help", "lug ny", "lug 1-3", "lug ny 1-3", "lug 1-3 n y"),
  ) fails :malformed
}

test "noise and refusals get no reply" {
  expect reply_to(Map(), each("", " \r\n", "\0\u{1}\0\0", "two\nlines", "Sorry: no")) is none
  expect reply_to(Map(), [0xff, 0xfe]) is none
}
