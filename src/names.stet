// The short ids that commands use, and the names of guests.
import unicode

const max_id_size = 40
const max_name_size = 120

pub type Id = Text where is_id(it)

// An id can't begin with "-", which replies use for "no table".
fn is_id(text: Str) -> Bool {
  1 <= text.size <= max_id_size
    and not text.starts_with("-")
    and text.bytes.all(c => c is 'a'..='z' | '0'..='9' | '-')
}

// Sorts ids as people count, with "t2" before "t10".
pub fn id_order(id: Id) -> (Text, Int, Text) {
  stem = id.trim_end_chars(digits)
  (copy stem, id.size, copy id)
}

pub fn sorted_ids<V>(map: Map<Id, V>) -> List<Id> { map.keys().sorted_by(id => id_order(id)) }

const digits = ascii_set("0123456789")

test "ids sort by their stem, and then by their number" {
  ids: List<Id> = ["t10", "high", "t2", "t", "12", "3"]
  expect ids.sorted_by(id => id_order(id)).join(" ") == "3 12 high t t2 t10"
}

// Two guests with the same key are taken for one person. Lists are sorted by it too.
pub data Guest { name: Text, key: Text }

// Returns none unless the name has a letter or a digit, and is safe to print on one line.
pub fn guest_named(typed: Str) -> Guest? {
  name: Text = unicode.words(typed).join(" ")
  if name.size > max_name_size or name.char_list().any(c => c.is_unsafe_to_print()) { return none }
  key = name_key(name)
  if key.is_empty() { none } else { Guest { name, key } }
}

// One member types tone marks and another doesn't, so the key has just a name's words, in plain
// letters. An apostrophe is dropped, since it's inside a word.
fn name_key(name: Str) -> Text {
  var letters = ""
  for c in unicode.fold_full(unicode.nfkd(name)).chars {
    is_silent = c is '\'' | '’' | 'ʼ'
      or unicode.category(c) is :nonspacing_mark
      or unicode.is_default_ignorable(c)
    if is_silent { continue }
    letters.push_char(if unicode.is_letter(c) or unicode.is_digit(c) { unhooked(c) } else { ' ' })
  }

  letters.words().list().join(" ")
}

// Unicode doesn't count the hooks on Hausa's letters as marks.
table unhooked(c: Char) -> Char {
  'ɓ'  => 'b'
  'ɗ'  => 'd'
  'ƙ'  => 'k'
  'ƴ'  => 'y'
  else => c
}

expect name_key("ADÉBÁYỌ̀,  Ọlá") == "adebayo ola"
expect name_key("Ɗanjuma-Bello, Sa’adatu") == "danjuma bello saadatu"
expect guest_named(" Eze,\tNgozi ") == Guest { name: "Eze, Ngozi", key: "eze ngozi" }
expect guest_named("...") is none
expect guest_named("Eze\u{1b}[2J") is none
expect guest_named("a".repeat(120)) is not none and guest_named("a".repeat(121)) is none
