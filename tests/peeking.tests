import sniffer { Answer, Catalog, Format, Rule, bytes_at, masked_at, number_at }
import ./helpers { only, padded }
import ./samples { epub_header, png_magic, real_formats, zip_magic }

fn peek(rules: [Rule], prefix: [u8]) -> Answer<Int> { only(rules).peek(prefix) }

test "a match doesn't wait for a lower priority" {
  expect real_formats().peek(png_magic[..7]) == :need(1)
  expect real_formats().peek(png_magic) == :matched(:png)
}

test "a match waits while a higher priority is possible, and no longer" {
  catalog = real_formats()
  expect catalog.peek(zip_magic) == :need(27)
  expect catalog.peek(padded(zip_magic, 30, "mime")) == :need(1)
  expect catalog.peek(padded(zip_magic, 30, "mimi")) == :matched(:zip)
  expect catalog.peek(epub_header()) == :matched(:epub)
}

test "a match doesn't wait for a longer format of its own priority" {
  catalog = Catalog<Text>.new([
    Format { kind: "long", rules: [bytes_at(0, "abc")] },
    Format { kind: "short", rules: [bytes_at(0, "ab")] },
  ])

  expect catalog.peek("ab") == :matched("short")
}

test "bytes that nothing looks at are asked for all at once" {
  catalog = real_formats()
  expect catalog.peek("RIFF") == :need(5)
  expect catalog.peek("x") == :need(257)
  expect catalog.peek(padded("x", 257, "x")) == :no_match
  expect peek([masked_at(0, "a???", [0xff, 0, 0, 0])], "a") == :need(3)
  expect peek([bytes_at((1 << 48) - 1, "a")], "") == :need(1 << 48)
}

test "half of a number can rule a format out" {
  expect peek([number_at(0, :be16, 1, 1500)], [5]) == :need(1)
  expect peek([number_at(0, :be16, 1, 1500)], [6]) == :no_match
  expect peek([number_at(0, :le16, 255, 256)], [0]) == :need(1)
  expect peek([number_at(0, :le16, 255, 256)], [1]) == :no_match
}

test "a format is ruled out once its rules can no longer agree" {
  rules = [number_at(0, :be16, 0x0100, 0x0210), masked_at(1, [0x80], [0x80])]
  expect peek(rules, [1]) == :need(1)
  expect peek(rules, [2]) == :no_match
}

test "some verdicts need no bytes" {
  expect Catalog<Int>.new([]).peek("") == :no_match
  expect peek([], "") == :matched(0)
}

test "a number's bytes aren't looked at once it's sure to be in range" {
  tail = bytes_at(6, "z")
  expect peek([number_at(1, :be32, 0, 0xffff_ffff), tail], "") == :need(7)
  expect peek([number_at(0, :be32, 0, 0x0200_0000), tail], [1]) == :need(6)
  expect peek([number_at(0, :be32, 0, 0x0200_0000), tail], [2]) == :need(1)
}

test "an empty pattern asks only that the stream reaches its offset" {
  expect peek([bytes_at(3, "")], "a") == :need(2)
  expect peek([bytes_at(3, "")], "abc") == :matched(0)
}
