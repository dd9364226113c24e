// Why the graph's rows of bits always say just what its links do.

part of graph

spec fn is_marked(bits: [u64], row_size: Int, row: Int, column: Int) -> Bool {
  bits.get(row * row_size + column / 64) is some(word) and has_bit(word, column % 64)
}

spec fn Graph.bits_match_links(self) -> Bool {
  opaque

  @row_size == (@nodes.size + 63) / 64
    and @linked_from.size == @nodes.size * @row_size
    and every thread: Thread, target: Thread {
      (@link(thread, target) is not none)
        == (target < @nodes.size
          and thread < 64 * @row_size
          and is_marked(@linked_from, @row_size, target, thread))
    }
}

proof fn lowest_bit_is_cleared(word: u64) {
  require word != 0
  claim word.trailing_zeros() < 64 and has_bit(word, word.trailing_zeros())
  claim every bit in 0..64 {
    has_bit(word & (word - 1), bit) == (has_bit(word, bit) and bit != word.trailing_zeros())
  }
}
