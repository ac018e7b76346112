fn file_for(place: Str, start: TimeOfDay?) -> Text {
  date = Date { year: 2027, month: 3, day: 31 }
  write(Event { id: "1", title: "Playdate", place, date, start }, Moment.epoch())
}

test "a plan with no time lasts all day" {
  expect file_for("", none).contains("DTSTART;VALUE=DATE:20270331\r\nDTEND;VALUE=DATE:20270401\r\n")
  expect file_for("", TimeOfDay.of(9, 5, 0)).contains("DTSTART:20270331T090500\r\n")
}

test "what the other parent wrote can't add lines to the file" {
  expect file_for("Zoo, gate 2\r\nURL:x", none).contains(`LOCATION:Zoo\, gate 2\nURL:x`)
}

test "a long line is folded, and unfolds to what it was" {
  file = file_for("é".repeat(80), none)
  expect file.lines().all(line => line.size <= 75)
  expect file.replace("\r\n ", "").contains("é".repeat(80))
}
