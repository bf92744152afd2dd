import ./helpers { Ending, SampleLine, log_of }

table Encoding | unit_size: Int | is_big_endian: Bool {
  utf8         | 1              | false
  utf16_le     | 2              | false
  utf16_be     | 2              | true
  utf32_le     | 4              | false
  utf32_be     | 4              | true
}

fn Encoding.encode(self, text: Str) -> List<u8> {
  var pairs = List<u16>()
  pairs.extend_utf16(text)
  units: List<Int> = match @unit_size {
    1 => text.bytes.map(byte => Int(byte))
    2 => pairs.map(unit => Int(unit))
    else => text.char_list().map(letter => Int(letter))
  }

  units.flat_map(unit => {
    bytes = List.filled_by(@unit_size, at => u8.wrap(unit >> (8 * at)))
    if @is_big_endian { bytes.reversed() } else { bytes }
  })
}

test "a file counts as a log just if it has a memory, however it's encoded" (
  encoding: Encoding,
  has_mark: Bool,
  lines: List<(SampleLine, Ending)>,
) {
  mark = if has_mark { "\u{feff}" } else { "" }
  log = mark + log_of(lines)
  expect has_a_memory(encoding.encode(log)) == lines.any(((line, _)) => line is :memory)
  expect has_a_memory(encoding.encode("{log}2020-01-01—雨 🎾"))
}
