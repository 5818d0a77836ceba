// The normalized forms by which labels are compared.

part proofs/keys

import text_search
import unicode

pub type Keys {
  // The label without its case, or the spaces around it.
  pub readonly caseless: Text,
  // Its words without case or accents. A number or a symbol is a word of its own, and "1.5" and
  // "1/5" are each one number.
  pub readonly words: List<Text>,
  pub readonly sorted_words: List<Text>,
  // The words run together, so that "e-mail" and "Email" have the same.
  pub readonly joined: List<Char>,
  // Its numbers and symbols, in order.
  pub readonly figures: List<Text>,
  // Its words that may be Roman numerals, in order.
  pub readonly numerals: List<Text>,
  pub readonly letter_count: Int,
}
  // The indexes rely on these to find every label that looks alike.
  claim @words == words_of(plain(@caseless))
  claim every word in @words { not word.is_empty() }
  claim is_permutation(@sorted_words, @words)
  claim @joined == characters_in(@words)
  claim @figures == figures_in(@words)
  claim @numerals == numerals_in(@words)
  claim @letter_count <= @joined.size

type Role = letter | digit | symbol | separator | silent

// Unicode's own minus sign, which is a symbol. Folding makes a hyphen of any that was typed.
const minus_sign = '\u{2212}'

pub fn Keys.of(label: Str) -> Keys {
  caseless = unicode.name_key(label)
  words = words_of(plain(caseless))
  joined = words.join("").char_list()
  proof joining_keeps_characters(words)
  Keys {
    caseless,
    words,
    sorted_words: words.sorted(),
    joined,
    figures: figures_in(words),
    numerals: numerals_in(words),
    letter_count: joined.count(char => role_of(char) == :letter),
  }
}

// Labels that differ only in case, punctuation or word order have the same characters.
pub fn Keys.characters(self) -> List<Char> { @joined.sorted() }

pub fn Keys.has_word(self, word: Str) -> Bool {
  claim if result { @words.has(word) }

  @sorted_words.get(@sorted_words.partition_point(each => each < word)) == word
}

fn plain(text: Str) -> Text {
  folded = text_search.fold(unicode.nfkc(visible_with_numbers_apart(text)))

  // The zeros come first, so that the dash in "-.5" is straight before a digit.
  with_minus_signs(with_leading_zeros(folded)).replace("&", " and ")
}

// Normalizing makes an ordinary digit of one that's raised or circled, so "10³" would become "103".
// It also drops the Arabic stroke that's typed as a dash between numbers, which is a letter.
fn visible_with_numbers_apart(text: Str) -> Text {
  var spaced = "", previous = unicode.Category.space_separator
  for char in text.chars {
    category = unicode.category(char)
    match (previous, category) {
      (:decimal_number, :other_number | :other_symbol) => spaced.push(' ')
      (:other_number | :other_symbol, :decimal_number) => spaced.push(' ')
      (:decimal_number, :modifier_letter | :other_letter) => spaced.push(' ')
      else => {}
    }

    // An invisible character would hide its neighbors from each other, here and in the later steps.
    if unicode.is_default_ignorable(char) { continue }
    spaced.push_char(char)
    previous = category
  }

  spaced
}

// A point is kept only between digits, so ".5" has to become "0.5". The point in "No.5" isn't a
// decimal point.
fn with_leading_zeros(text: Str) -> Text {
  chars = text.char_list()
  var padded = ""
  for at, char in chars {
    if char == '.' and chars.get(at + 1) is some(next) and role_of(next) == :digit {
      previous = chars.get(at - 1) else ' '
      if previous != '.' and role_of(previous) is not (:letter | :digit) { padded.push('0') }
    }

    padded.push_char(char)
  }

  padded
}

fn with_minus_signs(text: Str) -> Text {
  chars = text.char_list()
  var signed = ""
  for at, char in chars {
    is_dash = unicode.category(char) == :dash_punctuation
    signed.push_char(if is_dash and is_minus_at(chars, at) { minus_sign } else { char })
  }

  signed
}

// Whether a dash here is a minus sign, as in "-5" and "AB-", and not as in "Store-7" or "Sales-".
fn is_minus_at(chars: [Char], at: Size) -> Bool {
  require at < chars.size

  match (role_of(chars.get(at - 1) else ' '), role_of(chars.get(at + 1) else ' ')) {
    (:letter | :digit, :letter | :digit) => false
    (:letter, _) => letters_in_last_word(chars[..at]) <= 2
    (_, :digit) => true
    else => false
  }
}

fn letters_in_last_word(chars: [Char]) -> Int {
  gap = chars.find_last_where(char => role_of(char) is not (:letter | :silent)) else -1
  chars[gap + 1..].count(char => role_of(char) == :letter)
}

fn figures_in(words: [Text]) -> List<Text> {
  words.filter(word => word.chars.any(char => role_of(char) != :letter))
}

fn numerals_in(words: [Text]) -> List<Text> {
  words.filter(word => word.bytes.all(byte => byte is 'i' | 'v' | 'x'))
}

fn words_of(text: Str) -> List<Text> {
  claim every word in result { not word.is_empty() }

  chars = text.char_list()
  var words = List<Text>(), previous = Role.separator
  for at, char in chars {
    role = if previous == :digit {
      role_after_digit(char, chars.get(at + 1) else ' ')
    } else {
      role_of(char)
    }

    if role == :silent { continue }
    if role != :separator {
      if role != previous or role == :symbol { words.push("") }
      words[words.size - 1].push_char(char)
    }

    previous = role
  }

  words
}

fn role_after_digit(char: Char, next: Char) -> Role {
  match char {
    // An apostrophe is silent within a word, but it ends a number, as in 5'11".
    '\'' => :separator
    '.' | '/' if role_of(next) == :digit => :digit
    else => role_of(char)
  }
}

fn role_of(char: Char) -> Role {
  if char is '\'' | '’' | 'ʼ' { return :silent }

  // People use these four otherwise than Unicode's categories say.
  if char is '#' | '%' { return :symbol }
  if char is '|' | '~' { return :separator }

  match unicode.category(char) {
    :uppercase_letter | :lowercase_letter | :titlecase_letter | :modifier_letter => :letter
    :other_letter | :nonspacing_mark | :spacing_mark | :enclosing_mark => :letter
    :decimal_number | :letter_number | :other_number => :digit
    :math_symbol | :currency_symbol | :other_symbol | :private_use | :unassigned => :symbol
    else => :separator
  }
}

// A proof's text may be longer than any real one. The package's own proofs would pass without
// testing for this, and those of a program that relies on its claims wouldn't.
pub spec fn has_real_size(text: Str) -> Bool { text.size <= Size.max_items() }

// A label's keys, for claims. To a proof, this is none if making them would run out of memory.
pub fn keys_of(label: Str) -> Keys? { Keys.of(label) }

pub spec fn Keys.are_of(self, label: Str) -> Bool {
  opaque
  has_real_size(label) and keys_of(label) == self
}

pub spec fn characters_in(words: [Text]) -> [Char] {
  if words.size == 0 {
    []
  } else {
    characters_in(words[..words.size - 1]) + characters_of(words[words.size - 1])
  }
}

pub spec fn characters_of(word: Str) -> [Char] {
  if has_real_size(word) { word.chars.remaining() } else { [] }
}

pub proof fn characters_lie_around_a_word(words: [Text], at: Int) {
  require 0 <= at < words.size
  claim characters_in(words)
    == characters_in(words[..at]) + characters_of(words[at]) + characters_in(words[at + 1..])

  if at < words.size - 1 { characters_lie_around_a_word(words[..words.size - 1], at) }
}

pub proof fn later_words_start_later(words: [Text], at: Int) {
  require 0 <= at <= words.size
  claim every later in at..=words.size {
    characters_in(words[..at]).size <= characters_in(words[..later]).size
  }

  if at < words.size { later_words_start_later(words[..words.size - 1], at) }
}

pub proof fn reordering_keeps_characters(first: [Text], second: [Text]) {
  require is_permutation(first, second)
  claim is_permutation(characters_in(first), characters_in(second))

  prove every char: Char {
    characters_in(first).count_of(char) == characters_in(second).count_of(char)
  } by {
    // A character's count is a sum over the words.
    counts_add_up(first, char)
    counts_add_up(second, char)

    // That sum is the same in any order.
    permutation_sum(first, second, word => characters_of(word).count_of(char))
  }
}

// Each of the shorter words begins the longer one in the same place.
pub spec fn is_shortening(shorter: [Text], longer: [Text]) -> Bool {
  shorter.size <= longer.size
    and every i, word in shorter { word.bytes.is_prefix_of(longer[i].bytes) }
}

pub proof fn shortening_keeps_the_initial(shorter: [Text], longer: [Text]) {
  require is_shortening(shorter, longer), every word in longer { has_real_size(word) }
  require every word in shorter { word.size > 0 }
  claim shorter.size == 0 or characters_in(shorter).first() == characters_in(longer).first()

  if shorter.size > 0 { a_prefix_has_the_first_characters(shorter[0], longer[0]) }
}
