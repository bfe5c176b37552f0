import cores
import sniffer { Catalog, Format, Sniffed, bytes_at }
import ./helpers { only }
import ./model {
  Kind, Plans, RoamingPlans, alphabet, catalog_of, model_kind, usable, usable_roaming,
}
import ./samples { epub_header, png_magic, real_formats, zip_magic }

test "a verdict stands, and the bytes that come after it are kept too" {
  var stream = real_formats().start()
  expect stream.answer == :need(1)
  expect stream.push("GIF") == :need(1)
  expect stream.push("") == :need(1)
  expect stream.push("89a and") == :matched(:gif)
  expect stream.push(" more") == :matched(:gif)
  sniffed = stream.finish()
  expect sniffed.kind == :gif and sniffed.bytes == "GIF89a and more".bytes
}

test "no match stands too, even if the signature comes later" {
  var stream = only([bytes_at(0, "GIF")]).start()
  expect stream.push("GX") == :no_match
  expect stream.push("GIF") == :no_match
  expect stream.finish() == Sniffed { kind: none, bytes: "GXGIF".bytes }
}

test "the end of the stream lets a waiting match win" {
  var stream = real_formats().start()
  expect stream.push(zip_magic) == :need(27)
  expect stream.finish() == Sniffed { kind: :zip, bytes: zip_magic }
}

test "a stream that ends too soon matches nothing, and is handed back" {
  var stream = real_formats().start()
  expect stream.push(png_magic[..7]) == :need(1)
  expect stream.finish() == Sniffed { kind: none, bytes: png_magic[..7] }
}

test "an abandoned stream is handed back" {
  var stream = real_formats().start()
  expect stream.push(zip_magic) == :need(27)
  expect stream.abandon() == zip_magic
}

test "a caller who reads just what's asked for never reads past the signature" {
  input = concat([epub_header(), "the rest of the book"])
  var stream = real_formats().start()
  while stream.answer is :need(count) { _ = stream.push(input[stream.held.size..][..count]) }
  expect stream.finish() == Sniffed { kind: :epub, bytes: epub_header() }
}

test "streams that share a catalog don't affect each other" {
  catalog = real_formats()
  var first = catalog.start(), second = catalog.start()
  expect first.push("GIF") == :need(1) and second.push("RIFF") == :need(5)
  expect first.push("87a") == :matched(:gif) and second.push("1234WAVE") == :matched(:wave)
}

test "streams on several cores can share a catalog" {
  catalog = real_formats()
  inputs: List<List<u8>> = [png_magic, epub_header(), zip_magic, "GIF87a".bytes, "text".bytes]
  results = cores.map(inputs, input => {
    var stream = catalog.start()
    for byte in input { _ = stream.push([byte]) }
    stream.finish()
  })

  expect results.map(sniffed => sniffed.kind) == [:png, :epub, :zip, :gif, none]
  expect results.map(sniffed => sniffed.bytes) == inputs
}

test "a signature far into the stream is found, a byte at a time" {
  catalog = Catalog<Text>.new([Format { kind: "iso", rules: [bytes_at(32_769, "CD001")] }])
  var stream = catalog.start()
  for left in reverse 1..=32_769 { expect stream.push([0]) == :need(left) }
  expect stream.push("CD001") == :matched("iso")
}

type Letter = Int where 0 <= it < 5
type Chunk = List<Letter> where it.size <= 3

test "how a stream is cut into chunks makes no difference" (drawn: Plans, chunks: List<Chunk>) {
  shapes = usable(drawn)
  catalog = catalog_of(shapes)
  var stream = catalog.start(), sent = List<u8>()
  for letters in chunks {
    chunk = letters.map(letter => alphabet[letter])
    sent.extend(chunk)
    expect stream.push(chunk) == catalog.peek(sent)
  }

  expect stream.finish() == Sniffed { kind: model_kind(shapes, sent), bytes: sent }
}

test "how a hinted stream is cut into chunks makes no difference" (
  drawn: RoamingPlans,
  hint: Kind?,
  chunks: List<Chunk>,
) {
  shapes = usable_roaming(drawn)
  catalog = catalog_of(shapes)
  var stream = catalog.start_with_hint(hint), sent = List<u8>()
  expect stream.answer == catalog.peek_with_hint(sent, hint)
  for letters in chunks {
    chunk = letters.map(letter => alphabet[letter])
    sent.extend(chunk)
    expect stream.push(chunk) == catalog.peek_with_hint(sent, hint)
  }

  expect stream.finish() == Sniffed { kind: model_kind(shapes, sent, hint), bytes: sent }
}

test "a kind that's none isn't mistaken for no match" {
  catalog = Catalog<Text?>.new([Format { kind: none, rules: [bytes_at(0, "a")] }])
  var stream = catalog.start()
  expect stream.push("a") is :matched(none)
  expect stream.finish().kind is some(none)
  expect catalog.identify("b") is none
}
