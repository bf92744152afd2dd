test "the seed changes the poster, and is printed on it" {
  log = diary.parse("2020-01-01 Came\n2021-06-05 Went")
  expect draw(log, 41) == draw(log, 41) and draw(log, 41) != draw(log, 42)
  expect draw(log, 41).contains("SEED No. 41<")
}

test "nothing in the log becomes markup" {
  hostile = "</text></title><script>\u{1}&"
  picture = draw(diary.parse("# {hostile}\n2020-01-01 {hostile}"), 0)
  expect picture.contains("&lt;script&gt;\u{fffd}&amp;")
  expect not picture.contains("<script") and not picture.has(1)
}
