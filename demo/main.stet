// A program that uses the package. It says what kind of data is on its standard input, or with
// --audit, which of its formats could be confused.
import codec
import io
import sniffer { Catalog, Format, bytes_at, bytes_between, number_at }

type Kind = gif | zip | epub | tls | pdf

fn known_formats() -> Catalog<Kind> {
  zip_magic = bytes_at(0, ['P', 'K', 3, 4])
  Catalog<Kind>.new([
    Format { kind: :gif, rules: [bytes_at(0, "GIF87a")] },
    Format { kind: :gif, rules: [bytes_at(0, "GIF89a")] },
    Format { kind: :zip, rules: [zip_magic] },
    Format {
      kind: :epub,
      priority: 1,
      rules: [zip_magic, bytes_at(30, "mimetypeapplication/epub+zip")],
    },
    Format { kind: :tls, rules: [bytes_at(0, [22, 3]), number_at(3, :be16, 1, 16_384)] },
    Format { kind: :pdf, rules: [bytes_between(0, 1023, "%PDF-")] },
  ])
}

fn identify_input(catalog: Catalog<Kind>) {
  var stream = catalog.start()
  while stream.answer is :need(_) {
    chunk = io.read_stdin_chunk() else break
    _ = stream.push(chunk)
  }

  // A real program would give these bytes to the kind's parser, and then the rest of the input.
  sniffed = stream.finish()
  Console.print("{sniffed.kind?.name else "unknown"}, with {sniffed.bytes.size} bytes handed back")
}

fn print_overlaps(catalog: Catalog<Kind>) {
  for overlap in catalog.audit() {
    example = codec.hex(overlap.example)
    Console.print("{overlap.winner.kind} wins over {overlap.loser.kind} on {example}")
  }
}

fn main() -> u8 {
  match Env.args() {
    [] => identify_input(known_formats())
    ["--audit"] => print_overlaps(known_formats())
    else => {
      Log.line("usage: demo [--audit] < FILE")
      return 2
    }
  }

  0
}
