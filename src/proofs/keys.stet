// How a text's characters follow from its bytes.

part of keys

proof fn joining_keeps_characters(words: [Text]) {
  require every word in words { has_real_size(word) and is_utf8(word) }
  claim is_utf8(words.join(""))
  claim codes(characters_in(words)) == utf8_chars(words.join(""))

  if words.last() is some(last) {
    earlier = words[..words.size - 1]
    joining_keeps_characters(earlier)
    decoding(last)
  }
}

proof fn decoding(word: Str) {
  require has_real_size(word), is_utf8(word)
  claim codes(characters_of(word)) == utf8_chars(word)
}

spec fn codes(chars: [Char]) -> [Int] { chars.map(char => Int(u32(char))) }

proof fn counts_add_up(words: [Text], char: Char) {
  claim characters_in(words).count_of(char) == words.sum(word => characters_of(word).count_of(char))
}

proof fn a_prefix_has_the_first_characters(prefix: Str, word: Str) {
  require has_real_size(word), word.starts_with(prefix), prefix.size > 0
  claim characters_of(prefix).is_prefix_of(characters_of(word)) and characters_of(prefix).size > 0
}
