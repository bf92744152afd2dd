import ./log_format { parse, to_log }

test "any seed invents a diary, and always the same one" (seed: Int) {
  invented = diary_from(seed)
  expect invented == diary_from(seed)
  expect invented.memories.size >= 45
  expect not to_log(invented).contains("NAME")
  expect parse(to_log(invented)) == invented
}

test "different seeds invent different lives" {
  titles = Set.of(List.filled_by(100, seed => diary_from(seed).title else ""))
  expect titles.size >= 12
}
