# For the scripts to share: makes a project that uses this package, and goes into it.
package=$PWD
project=$(mktemp -d)
trap 'rm -rf "$project"' EXIT
cd "$project"
stet new . tool empty
stet add "$package" local/sniffer

# Writes a program that makes every call, with a kind whose type ends with this clause.
write_program() {
  cat > src/main.stet <<END
import local/sniffer { Catalog, Format, bytes_between }

type Kind { names: List<Text> }$1

Kind is Equal {
  fn equals(self, other: Kind) -> Bool { @names.any(name => other.names.has(name)) }
}

fn main() {
  gif = Kind { names: ["gif"] }
  catalog = Catalog<Kind>.new([Format { kind: gif, rules: [bytes_between(0, 9, "GIF")] }])
  _ = catalog.audit()
  _ = catalog.peek_with_hint("GIF", gif)
  _ = catalog.identify_with_hint("GIF", gif)
  _ = catalog.start().abandon()
  var stream = catalog.start_with_hint(gif)
  _ = stream.push("..GIF")
  Console.print("{stream.finish().kind == gif}")
}
END
}
