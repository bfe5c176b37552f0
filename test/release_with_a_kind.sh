#!/bin/sh
# A user's release proves the package's generic code again, for their kind. That can fail where the
# package's own proof passes, as it does if a `proved require` calls anything but spec functions.
set -eu

package=$PWD
project=$(mktemp -d)
trap 'rm -rf "$project"' EXIT
cd "$project"
stet new . tool empty
stet add "$package" local/sniffer

# Writes a program that makes every call, with a kind whose type ends with this clause.
write_program() {
  cat > src/main.stet <<END
import local/sniffer { Catalog, Format, bytes_between }

type Kind { names: List<Text> }$1

Kind is Equal {
  fn equals(self, other: Kind) -> Bool { @names.any(name => other.names.has(name)) }
}

fn main() {
  gif = Kind { names: ["gif"] }
  catalog = Catalog<Kind>.new([Format { kind: gif, rules: [bytes_between(0, 9, "GIF")] }])
  _ = catalog.audit()
  _ = catalog.peek_with_hint("GIF", gif)
  _ = catalog.identify_with_hint("GIF", gif)
  _ = catalog.start().abandon()
  var stream = catalog.start_with_hint(gif)
  _ = stream.push("..GIF")
  Console.print("{stream.finish().kind == gif}")
}
END
}

# A kind with no names isn't equal to itself. README.md has to give the words that its user sees.
write_program ""
if stet release > refusal 2>&1; then
  echo "a kind that isn't equal to itself was released"
  exit 1
fi

cat refusal
words="It couldn't prove \`has_one_priority_per_kind("
grep -F "$words" refusal
grep -F "$words" "$package/README.md" || { echo "README.md doesn't explain that refusal"; exit 1; }

write_program " where names.size > 0"
stet release
test "$(out/main)" = true
