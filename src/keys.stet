// The normalized forms by which labels are compared.

import text_search
import unicode

pub data Keys {
  // The label without its case, or the spaces around it.
  caseless: Text,
  // Its words without case or accents. A number or a symbol is a word of its own.
  words: List<Text>,
  sorted_words: List<Text>,
  // The words run together, so that "e-mail" and "Email" have the same.
  joined: List<Char>,
  // Its numbers and symbols, in order.
  figures: List<Text>,
  letter_count: Int,
}

type Role = letter | digit | symbol | separator | silent

pub fn Keys.of(label: Str) -> Keys {
  caseless = unicode.name_key(label)
  words = words_of(text_search.fold(unicode.nfkc(caseless)).replace("&", " and "))
  joined = words.join("").char_list()
  Keys {
    caseless,
    words,
    sorted_words: words.sorted(),
    joined,
    figures: words.filter(word => word.chars.any(char => role_of(char) != :letter)),
    letter_count: joined.count(char => role_of(char) == :letter),
  }
}

// Labels that differ only in case, punctuation or word order have the same characters.
pub fn Keys.characters(self) -> List<Char> { @joined.sorted() }

pub fn Keys.has_word(self, word: Str) -> Bool {
  @sorted_words.get(@sorted_words.partition_point(each => each < word)) == word
}

fn words_of(text: Str) -> List<Text> {
  var words = List<Text>(), previous = Role.separator
  for char in text.chars {
    role = role_of(char)
    if role == :silent { continue }
    if role != :separator {
      if role != previous or role == :symbol { words.push("") }
      words[words.size - 1].push_char(char)
    }

    previous = role
  }

  words
}

fn role_of(char: Char) -> Role {
  if char is '\'' | '’' | 'ʼ' or unicode.is_default_ignorable(char) { return :silent }

  // People use these four otherwise than Unicode's categories say.
  if char is '#' | '%' { return :symbol }
  if char is '|' | '~' { return :separator }

  match unicode.category(char) {
    :uppercase_letter | :lowercase_letter | :titlecase_letter | :modifier_letter => :letter
    :other_letter | :nonspacing_mark | :spacing_mark | :enclosing_mark => :letter
    :decimal_number | :letter_number | :other_number => :digit
    :math_symbol | :currency_symbol | :other_symbol | :private_use | :unassigned => :symbol
    else => :separator
  }
}
