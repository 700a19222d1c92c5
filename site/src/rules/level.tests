type Zeros = Int where 0 <= it <= 3

fn punctuation_in(text: Str) -> Text {
  var kept = ""
  for c in text.chars {
    if not unicode.is_letter(c) and not unicode.is_digit(c) { kept.push_char(c) }
  }

  kept
}

test "a link names its case in any capitals, and with any punctuation after it" (
  id: CaseId,
  capitals: u8,
  after: Text,
) {
  var link = ""
  for at, c in id.code().bytes {
    link.push_char(if (capitals >> (at % 8)) & 1 == 1 { Char(c).upper_ascii() } else { Char(c) })
  }

  expect CaseId.parse(link + punctuation_in(after)) == id
}

test "a number may still have a plus sign, or zeros before it" (id: CaseId, zeros: Zeros) {
  expect CaseId.parse("{id.level.name}-{each("", "+")}{"0".repeat(zeros)}{id.number}") == id
}

test "no other guess is made" (id: CaseId, stray: Char, after: Text) {
  (name, number) = (id.level.name, id.number)
  expect CaseId.parse("{stray}{name}-{number}") is none
  expect CaseId.parse("{name}{stray}-{number}") is none
  expect (CaseId.parse("{name}{stray}{number}") is none) == (stray != '-')

  // A letter or a digit is never dropped from the end, whatever its script or what comes before it.
  last = each("x", "7", "é", "号", "٣")
  expect CaseId.parse("{name}-{number}.{punctuation_in(after)}{last}{punctuation_in(after)}")
    is none
}
