import system { FakeStdin, FakeStdout }

fn identified(input: [u8], stays_open: Bool) -> Text {
  var stdout = FakeStdout.new()
  with Console = edit stdout, Stdin = FakeStdin { input, stays_open } {
    identify_input(known_formats())
  }

  stdout.out.utf8_lossy()
}

test "it answers without waiting for the input to end" {
  expect identified("GIF89a...", true) == "gif, with 9 bytes handed back\n"
  expect identified("hello", true) == "unknown, with 5 bytes handed back\n"
}

test "a short ZIP is known once the input ends" {
  expect identified(['P', 'K', 3, 4], false) == "zip, with 4 bytes handed back\n"
}

test "the audit finds that an EPUB is also a ZIP" {
  var stdout = FakeStdout.new()
  with Console = edit stdout { print_overlaps(known_formats()) }
  example = "504b0304{"00".repeat(26)}{codec.hex("mimetypeapplication/epub+zip")}"
  expect stdout.out.utf8_lossy() == "epub wins over zip on {example}\n"
}
