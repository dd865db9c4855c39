// A set of short lengths. Two levels of bits find its next or its largest member in a few steps.

// A free run that's shorter than this is in the list for its length. Longer runs are few, and are
// kept in a sorted map.
pub const short_limit = 64 * 64

pub type Lengths {
  bits: [u64; 64] = [0; 64],  // Bit n % 64 of word n / 64 is set if n is a member.
  words: u64 = 0,
}
  claim every word, bits in @bits { has_bit(@words, word) == (bits != 0) }

pub fn Lengths.new() -> Lengths {
  claim every length: u32 { not result.has(length) }

  Lengths {}
}

pub inline fn Lengths.add(edit self, length: u32) {
  claim every other: u32 { @has(other) == (other == length or (old self).has(other)) }

  @bits[length / 64] |= u64(1) << (length % 64)
  @words |= u64(1) << (length / 64)
}

// The caller passes its condition in, since a branch on it would be hard to predict.
pub inline fn Lengths.remove_if(edit self, length: u32, condition: Bool) {
  claim every other: u32 {
    @has(other) == ((old self).has(other) and not (condition and other == length))
  }

  word = length / 64
  @bits[word] &= ~(u64(condition) << (length % 64))
  @words &= ~(u64(@bits[word] == 0) << word)
}

// Returns the least member that's at least `length`.
pub fn Lengths.first_from(self, length: u32) -> u32? {
  claim if result is some(found) { found >= length and @has(found) }

  if length >= short_limit { return none }
  word = length / 64
  in_word = @bits[word] >> (length % 64)
  if in_word != 0 { return u32(Int(length) + in_word.trailing_zeros()) }

  later_words = (@words >> word) >> 1
  if later_words == 0 { return none }
  later = Int(word) + 1 + later_words.trailing_zeros()
  u32(later * 64 + @bits[later].trailing_zeros())
}

// Returns 0 if there are no members.
pub fn Lengths.largest(self) -> u32 {
  claim result == 0 or @has(result)
  claim every length: u32 { length <= result or not @has(length) }

  if @words == 0 { return 0 }
  word = @words.bit_width() - 1
  u32(word * 64 + @bits[word].bit_width() - 1)
}

pub spec fn Lengths.has(self, length: u32) -> Bool {
  opaque

  claim if result { length < short_limit }

  length < short_limit and has_bit(@bits[length / 64], length % 64)
}
