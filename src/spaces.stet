// The space at the end of a text.

spec fn is_space(code: Int) -> Bool {
  code is 9..=13 | 0x20 | 0x85 | 0xa0 | 0x1680 | 0x2000..=0x200a | 0x2028 | 0x2029 | 0x202f | 0x205f
    | 0x3000
}

pub spec fn is_all_space(text: [u8]) -> Bool {
  is_utf8(text) and every code in utf8_chars(text) { is_space(code) }
}

pub fn space_after(text: Str) -> Text {
  claim is_all_space(result) and text.ends_with(result)

  trailing(text, c => c.is_space())
}

pub fn without_space(text: Str) -> Str { text[..text.size - space_after(text).size] }

// A proof knows nothing of what `unicode.split_suffix_where` returns.
fn trailing(text: Str, is_wanted: fn(Char) -> Bool) -> Text {
  claim text.ends_with(result)
  claim every c in result.chars { is_wanted(c) }

  var tail = ""
  for c in text.chars {
    invariant _rest.size <= text.size and text.ends_with(tail + _rest)

    if is_wanted(c) { tail.push_char(c) } else { tail.clear() }
  }

  tail
}
