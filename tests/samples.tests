// Real formats, for the tests to share.
import sniffer { Catalog, Format, bytes_at, masked_at, number_at }
import ./helpers { padded }

pub type Kind = png | gif | wave | zip | epub | tar | tls

pub const png_magic: List<u8> = [0x89, 'P', 'N', 'G', '\r', '\n', 0x1a, '\n']
pub const zip_magic: List<u8> = ['P', 'K', 3, 4]

pub fn real_formats() -> Catalog<Kind> {
  Catalog<Kind>.new([
    Format { kind: :png, priority: 1, rules: [bytes_at(0, png_magic)] },
    Format { kind: :gif, priority: 1, rules: [bytes_at(0, "GIF87a")] },
    Format { kind: :gif, priority: 1, rules: [bytes_at(0, "GIF89a")] },
    Format {
      kind: :wave,
      priority: 1,
      rules: [masked_at(0, "RIFF????WAVE", [255, 255, 255, 255, 0, 0, 0, 0, 255, 255, 255, 255])],
    },
    Format { kind: :zip, priority: 1, rules: [bytes_at(0, zip_magic)] },
    Format {
      kind: :epub,
      priority: 2,
      rules: [bytes_at(0, zip_magic), bytes_at(30, "mimetypeapplication/epub+zip")],
    },
    Format { kind: :tar, rules: [bytes_at(257, "ustar")] },
    Format {
      kind: :tls,
      priority: 1,
      rules: [bytes_at(0, [22, 3]), number_at(2, :byte, 0, 4), number_at(3, :be16, 1, 16_384)],
    },
  ])
}

pub fn epub_header() -> List<u8> { padded(zip_magic, 30, "mimetypeapplication/epub+zip") }
