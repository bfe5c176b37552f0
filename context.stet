// What a call or a stream brings to a decision, beside its bytes: a hint, and scans.
import ./matcher { Matcher }
import ./scan { Scan, can_trust }

pub type Context {
  // For each format, whether it's of the hinted kind. It's empty if there's no hint.
  pub readonly hinted: List<Bool>,

  // Scans by their formats' positions, once a stream has started to come in small chunks.
  scans: Map<Size, Scan>?,
}

pub inline fn Context.empty() -> Context { Context.with_hint([]) }

pub inline fn Context.with_hint(take hinted: List<Bool>) -> Context {
  Context { hinted, scans: none }
}

pub inline fn Context.is_empty(self) -> Bool {
  @hinted.is_empty() and (@scans?.is_empty() else true)
}

pub inline fn Context.is_hinted(self, index: Size) -> Bool {
  index < @hinted.size and @hinted[index]
}

// The scan of the format at this position.
pub inline fn Context.scan_of(self, index: Size) -> read Scan? {
  if @scans is some(scans) { scans.get(index) } else { none }
}

// Brings the scans up to date with a stream that has just grown by a chunk of this size.
pub inline fn Context.catch_up(edit self, matchers: [Matcher], held: [u8], chunk_size: Size) {
  proved require @can_be_trusted(matchers, held)
  claim @can_be_trusted(matchers, held) and @hinted == old @hinted

  // Few chunks can each be a quarter of the stream so far, so those aren't worth remembering.
  if @scans is none and chunk_size < held.size / 4 { @scans = start_scans(matchers, held) }
  if edit @scans is some(scans) and not scans.is_empty() {
    extend_scans(matchers, edit scans, held)
  }
}

fn start_scans(matchers: [Matcher], bytes: [u8]) -> Map<Size, Scan> {
  claim are_true(result, matchers, bytes)

  var scans = Map<Size, Scan>()
  for index, matcher in matchers {
    // There's nothing to remember once the fixed rules have ruled out every place.
    if matcher.roamer is not none and matcher.fixed.rest_after(bytes) is not none {
      scans[index] = Scan.new()
    }
  }

  scans
}

fn extend_scans(matchers: [Matcher], edit scans: Map<Size, Scan>, bytes: [u8]) {
  proved require are_true(scans, matchers, bytes)
  claim are_true(scans, matchers, bytes)

  for index, edit scan in scans {
    roamer = matchers[index].roamer else panic("only a format that roams has a scan")
    scan.extend(roamer, bytes)
  }
}

// The claims are written in terms of these definitions.

pub spec fn Context.can_be_trusted(self, matchers: [Matcher], prefix: [u8]) -> Bool {
  if @scans is some(scans) { are_true(scans, matchers, prefix) }
}

// The same of just one format, which is at this position.
pub spec fn Context.can_be_trusted_for(self, matcher: Matcher, index: Size, prefix: [u8]) -> Bool {
  if @scans is some(scans) { can_trust(scans.get(index), matcher.roamer, prefix) }
}

spec fn are_true(scans: Map<Size, Scan>, matchers: [Matcher], prefix: [u8]) -> Bool {
  every index, scan in scans {
    index < matchers.size and can_trust(scan, matchers[index].roamer, prefix)
  }
}
