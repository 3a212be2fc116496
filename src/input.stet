// What the input files have in common: lines of words, names, numbers, and reasons to refuse them.

pub table Problem   | message: LogLine {
  lone_return       | "a line must end with LF or CR LF, and not with CR alone"
  cut_short         | "this line has no line ending, so the file may be cut short"
  bad_tag           | "a tag must be two numbers from 0 to 65535, joined by a colon"
  bad_name          | "a name must be made of letters, digits, '-', '_' and '.'"
  bad_as_number     | "an AS number must be from 1 to 4294967295"
  bad_action        | "expected 'discard', 'no-announce [SCOPE]' or 'prepend TIMES [SCOPE]' after the tag"
  bad_times         | "the number of times to prepend must be from 1 to 16"
  bad_scope         | "a scope must be 'region NAME' or 'as NUMBER'"
  unknown_region    | "the scheme doesn't list this region"
  repeated_tag      | "this tag is already defined"
  expected_peer     | "expected 'peer NAME'"
  repeated_peer     | "a peer with this name is already listed"
  repeated_address  | "a peer with this one's address is already listed"
  unknown_setting   | "expected 'peer', 'address', 'as', 'region', 'hold-time', 'max-prefixes' or 'password'"
  repeated_setting  | "the peer already has this setting"
  no_address        | "this peer has no 'address'"
  no_as_number      | "this peer has no 'as'"
  no_region         | "this peer has no 'region'"
  bad_address       | "expected an IPv4 or IPv6 address"
  bad_hold_time     | "a hold time must be 0, or from 3 to 65535 seconds"
  bad_prefix_limit  | "a prefix limit must be from 1 to 4294967295"
  empty_password    | "the password is empty"
  exposed_password  | "this password is also part of a name, a number or a word of the output"
  expected_class    | "expected 'class NAME TAG...', 'class NAME all' or 'class NAME all except TAG...'"
  repeated_class    | "a class with this name is already listed"
  expected_customer | "expected 'customer NAME TAG...'"
  repeated_customer | "a customer with this name is already listed"
  unknown_tag       | "a tag on this line isn't in the scheme"
  unknown_class     | "a class on this line isn't defined"
}

// A refusal has no room for text from the input, since a password may be on any line by mistake.
// `word_number` is that of a wrong tag or class among the line's words, counted from 1.
pub data Refusal { line: Int, problem: Problem, word_number: Int? = none }

// These are the problems whose errors point to a word.
pub spec fn is_about_word(problem: Problem) -> Bool {
  problem is :bad_tag | :unknown_tag | :unknown_class
}

// `text` isn't blank, and has no white space at either end.
pub data Line { number: Int, text: [u8] }

const byte_order_mark = "\u{feff}"

// Returns the lines that aren't blank or comments. A comment has to be a whole line, because a
// password may contain '#'.
pub fn lines(file: [u8]) -> List<Line> {
  spec texts = line_texts(file)

  // No line is lost, made up or moved, and each has the number that an editor would show.
  claim every line in result {
    1 <= line.number <= texts.size
      and line.text == texts[line.number - 1].trim()
      and is_statement(line.text)
  }

  claim every index in 0..texts.size {
    if is_statement(texts[index].trim()) {
      any line in result { line.number == index + 1 }
    }
  }

  claim every i in 0..result.size {
    every j in 0..i { result[j].number < result[i].number }
  }

  var found = List<Line>()
  for index, line in all_lines(file) {
    invariant every earlier in 0..index {
      if is_statement(texts[earlier].trim()) {
        any kept in found { kept.number == earlier + 1 }
      }
    }

    text = line.trim()
    if not text.is_empty() and not text.starts_with("#") {
      found.push(Line { number: index + 1, text })
    }
  }

  found
}

// Editors disagree about whether a CR alone ends a line, so what follows one could be lost in a
// comment or a password. The last line's ending is checked after that.
pub fn check_line_endings(file: [u8]) {
  spec texts = line_texts(file)
  spec has_lone_return = any text in texts { text.trim().has('\r') }

  // A file is refused with the first line that has a CR inside it, or else with its last line if
  // that has no ending. No other file is refused.
  claim fails == (has_lone_return or not is_whole(file))
  claim if fails refusal {
    if has_lone_return {
      1 <= refusal.line <= texts.size
        and texts[refusal.line - 1].trim().has('\r')
        and every text in texts[..refusal.line - 1] { not text.trim().has('\r') }
    } else {
      refusal.line == texts.size
    }
  }

  for index, line in all_lines(file) {
    if line.trim().has('\r') { fail Refusal { line: index + 1, problem: :lone_return } }
  }

  check_last_line(file)
}

// What's left of a line that broke off may still be valid, and mean something else.
pub fn check_last_line(file: [u8]) {
  claim fails == not is_whole(file)
  claim if fails refusal { refusal.line == line_texts(file).size }

  text = without_mark(file)
  if text.is_empty() or text.ends_with("\n") { return }
  fail Refusal { line: all_lines(file).size, problem: :cut_short }
}

// The file doesn't stop in mid-line. A byte-order mark alone is an empty file.
pub spec fn is_whole(file: [u8]) -> Bool {
  file.size == 0 or file == [0xef, 0xbb, 0xbf] or file[file.size - 1] == '\n'
}

pub fn is_blank(file: [u8]) -> Bool { without_mark(file).trim().is_empty() }

fn without_mark(file: [u8]) -> [u8] { file.strip_prefix(byte_order_mark) else file }

pub fn all_lines(file: [u8]) -> List<[u8]> { without_mark(file).lines() }

spec fn text_of(file: [u8]) -> [u8] {
  if file.starts_with([0xef, 0xbb, 0xbf]) { file[3..] } else { file }
}

spec fn line_texts(file: [u8]) -> List<List<u8>> { text_of(file).line_list() }

pub spec fn has_a_word(file: [u8]) -> Bool {
  any byte in text_of(file) { not byte.is_space() }
}

spec fn is_statement(text: [u8]) -> Bool { text.size > 0 and text[0] != '#' }

pub fn Line.words(self) -> List<[u8]> { @text.words().list() }

// The line's first word.
pub spec fn Line.keyword(self) -> [u8] { @text.word_list().first() else [] }

// The words after the first.
pub spec fn Line.arguments(self) -> [[u8]] {
  words = @text.word_list()
  words[min(1, words.size)..]
}

// The second word, which names a class or a customer.
pub spec fn Line.name(self) -> [u8] { @text.word_list().get(1) else [] }

pub spec fn Line.after_name(self) -> [[u8]] {
  words = @text.word_list()
  words[min(2, words.size)..]
}

pub fn Line.refusal(self, problem: Problem) -> Refusal { Refusal { line: @number, problem } }

// Points to the first word of `rest`, which goes on to the end of the line.
pub fn Line.refusal_at(self, rest: [[u8]], problem: Problem) -> Refusal {
  Refusal { line: @number, problem, word_number: @words().size - rest.size + 1 }
}

// Where the word that the refusal points to is among `last_words`, which end the line.
pub spec fn Line.index_among(self, last_words: [[u8]], refusal: Refusal) -> Int? {
  words_before = @text.word_list().size - last_words.size
  (try refusal.word_number) - 1 - words_before
}

// A name can't hold a space, a quote or a brace, so it can't change the shape of a stanza.
pub type Name = Text where is_name(it)

pub fn is_name(word: [u8]) -> Bool {
  not word.is_empty()
    and word.all(byte => byte.is_letter() or byte.is_digit() or byte is '-' | '_' | '.')
}

pub fn parse_name(word: [u8]) -> Name? {
  claim (result is not none) == is_name(word)
  claim if result is some(name) { name == word }

  Name.of(try word.utf8())
}

pub type AsNumber = Int where 1 <= it <= 4_294_967_295

pub fn parse_as_number(word: [u8]) -> AsNumber? { AsNumber.of(try word.parse_digits(10)) }
