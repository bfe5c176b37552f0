// What a stream remembers of a roaming pattern, so that it never goes back to a place that it has
// ruled out. A scan saves work, and never changes an answer.
import ./roamer { Candidates, Roamer }
import ./rule { are_ascending }

// The stream's first `compared` bytes have reached this many places, and left these alive.
pub type Scan { compared: Size, reached: Size, alive: List<Size> }

pub fn Scan.new() -> Scan { Scan { compared: 0, reached: 0, alive: [] } }

// Takes in the bytes that have come since. Each is compared once for each place that's alive.
pub fn Scan.extend(edit self, roamer: Roamer, bytes: [u8]) {
  proved require @is_true_to(roamer, bytes)
  claim @is_true_to(roamer, bytes)

  compared = @compared
  @alive.retain(place => roamer.first_difference(bytes, place, compared) is none)
  @compared = bytes.size
  while roamer.places.get(@reached) is some(place) and place < bytes.size {
    invariant @is_true_to(roamer, bytes) and @compared == bytes.size
    decreases roamer.places.size - @reached

    if roamer.first_difference(bytes, place, 0) is none { @alive.push(place) }
    @reached += 1
  }

  // Once the pattern is whole at one place, it adds nothing to be whole at later ones.
  first = roamer.first_whole(bytes, Candidates { places: @alive, compared: bytes.size }) else return
  @alive.retain(place => place == first or roamer.end_at(place) > bytes.size)
}

// The places that are still worth trying: those that a scan has left alive, and then those that it
// hasn't reached.
pub data PlacesLeft { alive: Candidates, ahead: Candidates }

// With no scan, all of the places are ahead.
pub inline fn places_left(roamer: Roamer, scan: read Scan?) -> PlacesLeft {
  proved require if scan is some(known) { known.reached <= roamer.places.size }

  known = scan else return PlacesLeft {
    alive: Candidates { places: [] },
    ahead: Candidates { places: roamer.places },
  }

  PlacesLeft {
    alive: Candidates { places: known.alive, compared: known.compared },
    ahead: Candidates { places: roamer.places[known.reached..] },
  }
}

// The claims are written in terms of these definitions.

// The scan, if there is one, is for a format that roams, and is true to the prefix.
pub spec fn can_trust(scan: Scan?, roamer: Roamer?, prefix: [u8]) -> Bool {
  if scan is some(known) {
    roamer is some(scanned) and known.is_true_to(scanned, prefix)
  }
}

// Whatever follows the prefix, the scan hasn't dropped the first place that has the pattern.
pub spec fn Scan.is_true_to(self, roamer: Roamer, prefix: [u8]) -> Bool {
  @reached <= roamer.places.size
    and are_ascending(@alive)
    and (every place in @alive {
      roamer.places[..@reached].has(place) and roamer.agrees_before(prefix, place, @compared)
    })
    and every stream: List<u8> {
      every place in roamer.places[..@reached] {
        if appears_at(stream, prefix, 0) and roamer.is_at(stream, place) {
          any kept in @alive { kept <= place and roamer.is_at(stream, kept) }
        }
      }
    }
}
