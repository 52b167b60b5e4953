test "a code has 16 to 100 ASCII letters, digits or hyphens" {
  expect is_well_formed("a".repeat(each(16, 100))) and not is_well_formed("a".repeat(each(15, 101)))

  allowed = "abcdefghijklmnopqrstuvwxyzABCDEFGHIJKLMNOPQRSTUVWXYZ0123456789-"
  for byte in 0..256 {
    expect is_well_formed(concat(["north-sea-unit-412", [u8(byte)]])) == allowed.bytes.has(u8(byte))
  }
}
