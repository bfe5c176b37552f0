// A lemma that builds a stream from what a search found.
part of search

pub proof fn some_stream_has(patches: [Patch]) {
  require are_apart(patches)
  claim any stream: List<u8> { has_patches(stream, patches) }

  prove has_patches(laid_out(patches), patches)
}

pub spec fn laid_out(patches: [Patch]) -> [u8] {
  require are_apart(patches)
  claim result.size == if patches.last() is some(last) { last.offset + last.bytes.size } else { 0 }
  claim has_patches(result, patches)

  last = patches.last() else return []
  before = laid_out(patches[..patches.size - 1])
  before + repeated_byte(0, last.offset - before.size) + last.bytes
}
