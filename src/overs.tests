import json

expect parse("19.4") == Overs { balls: 118 }
expect parse("20") == Overs { balls: 120 }

test "every number of overs and every ball digit" {
  var balls = 0
  for whole in 0..100 {
    for digit in 0..=5 {
      expect parse("{whole}.{digit}") == Overs { balls }
      expect "{Overs { balls }}" == "{whole}.{digit}"
      balls += 1
    }

    for digit in 6..=99 { expect parse("{whole}.{digit}") is none }
  }
}

test "anything else is refused" {
  text = each(
    "",
    ".",
    "19.",
    ".4",
    "19.40",
    "19.04",
    "1.2.3",
    "-1",
    "+1",
    "1.-1",
    " 1",
    "1e1",
    "100.1",
    "99999999999999999999",
  )
  expect parse(text) is none
}

test "JSON may give overs as a string or as a number" {
  expect json.try_decode<List<Overs>>(each(`["19.4"]`, "[19.4]")) == some([Overs { balls: 118 }])
  expect json.try_decode<List<Overs>>(each(`["19.6"]`, "[19.6]", "[19.10]")) is none
}
