// The checksum is from zlib.
const sample = "dock:1:a:b:06bfef6c."

expect seal("1", "a:b") == sample

test "a save is unsealed with or without line endings" {
  text = sample + each("", "\n", "\r\n", "\r", "\r\n\r\n")
  expect unseal(text) == Contents { version: "1".bytes, body: "a:b".bytes }
}

test "nothing else may come before or after it" {
  extra = each(" ", "\t", ".", "\0", "\n ", "\nx\n", sample)
  expect unseal(sample + extra) is none
  expect unseal(extra + sample) is none
  expect unseal("\n" + sample) is none
}

test "a save that's cut short is refused, even where a part of it has the right checksum" {
  longer = seal("1", "a:b" + trailer("dock:1:a:b").trim_suffix(".") + "c")
  expect unseal(longer) is not none
  for size in 0..longer.size { expect unseal(longer.bytes[..size]) is none }
}

test "a checksum doesn't excuse what follows a whole save" {
  expect unseal(sample + trailer(sample)) is none
}

test "a version is a number from 1 up, of any size" {
  expect unseal(seal(each("2", "10", "9".repeat(40)), "")) is not none
  expect unseal(seal(each("", "0", "01", "-1", "+1", "1x"), "")) is none
}
