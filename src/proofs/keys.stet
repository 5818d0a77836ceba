// How a text's characters follow from its bytes.

part of keys

proof fn joining_keeps_characters(words: [Text]) {
  claim is_utf8(words.join(""))
  claim codes(characters_in(words)) == utf8_chars(words.join(""))

  if words.last() is some(last) {
    earlier = words[..words.size - 1]
    joining_keeps_characters(earlier)
    decoding(last)
  }
}

proof fn decoding(word: Str) { claim codes(word.chars.remaining()) == utf8_chars(word) }

spec fn codes(chars: [Char]) -> [Int] { chars.map(char => Int(u32(char))) }

proof fn counts_add_up(words: [Text], char: Char) {
  claim characters_in(words).count_of(char)
    == words.sum(word => word.chars.remaining().count_of(char))
}
