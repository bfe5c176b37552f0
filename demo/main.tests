import system { FakeStdin, FakeStdout }

fn identified(input: [u8], stays_open: Bool) -> Text {
  var stdout = FakeStdout.new()
  with Console = edit stdout, Stdin = FakeStdin { input, stays_open } {
    identify_input(known_formats())
  }

  stdout.out.utf8_lossy()
}

test "it answers without waiting for the input to end" {
  expect identified("GIF89a...", true) == "gif, with 9 bytes handed back\n"
  expect identified("hello".pad_end(1024), true) == "unknown, with 1024 bytes handed back\n"
}

test "a PDF is known with bytes in front" {
  expect identified(concat([[0xef, 0xbb, 0xbf], "%PDF-1.7"]), true)
    == "pdf, with 11 bytes handed back\n"
}

test "a short input could still become a PDF, so it's unknown once it ends" {
  expect identified("hello", false) == "unknown, with 5 bytes handed back\n"
}

test "a short ZIP is known once the input ends" {
  expect identified(['P', 'K', 3, 4], false) == "zip, with 4 bytes handed back\n"
}

test "the audit finds that an EPUB is also a ZIP, and that a PDF can follow any header" {
  var stdout = FakeStdout.new()
  with Console = edit stdout { print_overlaps(known_formats()) }
  epub = codec.hex("mimetypeapplication/epub+zip")
  example = "504b0304{"00".repeat(26)}{epub}"
  pdf = codec.hex("%PDF-")
  expect stdout.out.utf8_lossy().lines() == [
    "epub wins over zip on {example}",
    "gif wins over pdf on {codec.hex("GIF87a")}{pdf}",
    "gif wins over pdf on {codec.hex("GIF89a")}{pdf}",
    "zip wins over pdf on 504b0304{pdf}",
    "epub wins over pdf on 504b0304{pdf}{"00".repeat(21)}{epub}",
    // A byte sooner, "PD" would be too large for the length.
    "tls wins over pdf on 160300{pdf}",
  ]
}
