// README.md's list, with Unicode's white space written out.
fn is_ignored(number: Int) -> Bool {
  number is 0..=0x20 | 0x7f | 0x85 | 0xa0 | 0x1680 | 0x2000..=0x200b | 0x2028 | 0x2029 | 0x202f
    | 0x205f | 0x3000 | 0xfeff
}

test "of all the characters there are, just those are ignored, and only at a code's ends" {
  for number in 0..=0x10_ffff {
    c = Char.of(u32(number)) else continue
    expect (code_key("{c}L77") == "l77") == is_ignored(number)
    expect (code_key("L77{c}") == "l77") == is_ignored(number)
    expect code_key("L7{c}7") == "l7{c.lower_ascii()}7"
  }
}

const ignored: List<Int> = List.filled_by(0x1_0000, number => number).filter(it => is_ignored(it))

fn mix_of(picks: [u8]) -> Text {
  picks
    .map(pick => "{Char.of(u32(ignored[pick % ignored.size])) else panic("it's a Char")}")
    .join("")
}

test "any mix of them around a code leaves it the same code" (
  before: List<u8>,
  code: Text,
  after: List<u8>,
) {
  expect code_key("{mix_of(before)}{code}{mix_of(after)}") == code_key(code)
}
