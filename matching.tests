import ./numbering

// This is `survives_numbering` for one name. The proofs take it as given for loose matching.
fn expect_number_survives(name: Str, number: Int) {
  loose = Matching.loose
  expect (name, loose.key(numbering.with_number(name, number)))
    == (name, numbering.with_number(loose.key(name), number))
}

test "a number doesn't change how any name matches loosely" (stem: Text, end: Text, number: Int) {
  expect_number_survives(stem, number)
  expect_number_survives("{stem}.{end}", number)
}

test "no character moves an extension, or mixes with a number, when it's matched loosely" {
  plane = each(0..=16)
  for code in plane * 0x10000..(plane + 1) * 0x10000 {
    c = Char.of(u32(code)) else continue
    expect_number_survives("{c}.{c}", 1234567890)
  }
}
