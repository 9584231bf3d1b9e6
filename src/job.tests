// The planner's claims take `hold_key` as given, so this checks it against the owner's words.

// Unicode's White_Space. The no-break spaces are A0, 2007 and 202F.
fn is_white_space(code: u32) -> Bool {
  code is 0x9..=0xd | 0x20 | 0x85 | 0xa0 | 0x1680 | 0x2000..=0x200a
    or code is 0x2028 | 0x2029 | 0x202f | 0x205f | 0x3000
}

test "a name's key drops white space, lowers A to Z, and keeps every other character" {
  set_time_limit(120s)
  for code in u32(0)..=0x10ffff {
    char = Char.of(code) else continue
    kept: List<u32> = if is_white_space(code) {
      []
    } else if 65 <= code <= 90 {
      [code + 32]
    } else {
      [code]
    }

    expect hold_key("{char}1{char}{char}2{char}").map(other => u32(other))
      == kept + [0x31] + kept + kept + [0x32] + kept
  }
}
