// How a text's characters follow from its bytes.

part of keys

proof fn joining_keeps_characters(words: [Text]) {
  claim is_utf8(words.join(""))
  claim codes(characters_in(words)) == utf8_chars(words.join(""))

  if words.last() is some(last) {
    earlier = words[..words.size - 1]
    joining_keeps_characters(earlier)
    prove words.join("") == earlier.join("") + last
    utf8_chars_join(earlier.join(""), last)
    decoding(last)
    prove characters_in(words) == characters_in(earlier) + last.chars.remaining()
    prove codes(characters_in(words))
      == codes(characters_in(earlier)) + codes(last.chars.remaining())
  }
}

proof fn decoding(word: Str) {
  claim codes(word.chars.remaining()) == utf8_chars(word)
  prove word.char_list() == word.chars.remaining()
}

spec fn codes(chars: [Char]) -> [Int] { chars.map(char => Int(u32(char))) }

proof fn counts_add_up(words: [Text], char: Char) {
  claim characters_in(words).count_of(char)
    == words.sum(word => word.chars.remaining().count_of(char))
}

proof fn a_prefix_has_the_first_characters(prefix: Str, word: Str) {
  require word.starts_with(prefix)
  claim prefix.chars.remaining().is_prefix_of(word.chars.remaining())
  claim prefix.is_empty() or prefix.chars.remaining().size > 0

  decoding(prefix)
  decoding(word)
  prove word.bytes == prefix.bytes + word.bytes[prefix.size..]
  utf8_chars_join(prefix, word.bytes[prefix.size..])
  prove codes(prefix.chars.remaining()).is_prefix_of(codes(word.chars.remaining()))
}
