// The short ids that commands use, and the names of guests.
import unicode

const max_id_size = 40
const max_name_size = 120

pub type Id = Text where is_id(it)

// An id can't begin with "-", which replies use for "no table".
fn is_id(text: Str) -> Bool {
  1 <= text.size <= max_id_size
    and not text.starts_with("-")
    and text.bytes.all(c => c is 'a'..='z' | '0'..='9' | '-')
}

// Sorts ids as people count, with "t2" before "t10" and "2b" before "10a". Each number is written
// after its count of digits, so that a smaller one sorts first as text.
pub fn id_order(id: Id) -> (Text, Text) {
  var key = "", at = 0
  while at < id.size {
    end = id.skip(at, digits)
    if end == at {
      key.push(id[at])
      at += 1
    } else {
      number = id[at..end].trim_start_chars("0")
      key.add("{number.size.zero_pad(2)}{number}")
      at = end
    }
  }

  (key, copy id)
}

pub fn sorted_ids<V>(map: Map<Id, V>) -> List<Id> { map.keys().sorted_by(id => id_order(id)) }

const digits = ascii_set("0123456789")

test "ids sort by their stem, and then by their number" {
  ids: List<Id> = ["t10", "high", "t2", "t", "12", "3"]
  expect ids.sorted_by(id => id_order(id)).join(" ") == "3 12 high t t2 t10"
}

// The key is what `identity` is worked out from. It's saved with the name, so changing a name's key
// takes a migration.
pub data Guest { name: Text, key: Text }

// This isn't a claim on Guest, which would change the saved types and hide the stored rows from
// proofs.
pub spec fn Guest.has_true_key(self) -> Bool {
  opaque
  guest_shown_as(@name) is some(guest) and guest == self
}

// Whether two names, as they're shown, are the same guest's.
pub spec fn are_one_guest(name: Str, other: Str) -> Bool {
  guest_shown_as(name) is some(one)
    and guest_shown_as(other) is some(two)
    and one.identity() == two.identity()
}

// Returns none unless the name has a letter or a digit, and is safe to print on one line.
pub fn guest_named(typed: Str) -> Guest? {
  claim if result is some(guest) { guest.has_true_key() }

  guest_shown_as(unicode.words(typed).join(" "))
}

fn guest_shown_as(name: Str) -> Guest? {
  claim if result is some(guest) { guest.name == name }

  if name.size > max_name_size or name.char_list().any(c => c.is_unsafe_to_print()) { return none }
  guest = Guest { name, key: name_key(name) }
  if guest.identity().is_empty() { none } else { guest }
}

// One member types tone marks and another doesn't, so the key has just a name's words, in plain
// letters. An apostrophe is dropped, since it's inside a word.
fn name_key(name: Str) -> Text {
  var letters = ""
  for c in unicode.fold_full(unicode.nfkd(name)).chars {
    is_silent = c is '\'' | '’' | 'ʼ'
      or unicode.category(c) is :nonspacing_mark
      or unicode.is_default_ignorable(c)
    if is_silent { continue }
    letters.push_char(if unicode.is_letter(c) or unicode.is_digit(c) { unhooked(c) } else { ' ' })
  }

  letters.words().list().join(" ")
}

// Unicode doesn't count the hooks on Hausa's letters as marks.
table unhooked(c: Char) -> Char {
  'ɓ'  => 'b'
  'ɗ'  => 'd'
  'ƙ'  => 'k'
  'ƴ'  => 'y'
  else => c
}

// Returns just the name's letters and digits. Two guests who have the same ones are one person.
pub fn Guest.identity(self) -> Text {
  // Plan's claim calls this, and a proof can follow stored plans only if it's known to return.
  claim never panics
  claim terminates
  claim result.size <= @key.size

  var identity = ""
  identity.reserve(@key.size)
  for word in @key.split(' ') {
    invariant identity.size + _rest.remaining().sum(part => part.size) <= @key.size

    // Every edit asks this of every guest, and most words are already plain.
    if word.is_ascii() {
      identity.add(word)
      continue
    }

    spec limit = identity.size + word.size
    for c in word.chars {
      invariant identity.size + _rest.size <= limit

      if not is_mark_or_apostrophe(c) { identity.push_char(plain_letter(c)) }
    }
  }

  identity
}

// What the list by name is sorted by. It has the same letters as the identity, but keeps the words
// apart, so that Eze comes before Ezeani.
pub fn Guest.sort_key(self) -> Text {
  // The saved key takes these for gaps between words, though people type them as apostrophes.
  var name = ""
  for c in @name.chars {
    if c is not '‘' | '‛' | '′' | '`' | '´' { name.push_char(c) }
  }

  key = if name == @name { copy @key } else { name_key(name) }
  if key.is_ascii() { return key }

  var letters = ""
  for c in key.chars {
    if not is_mark_or_apostrophe(c) { letters.push_char(plain_letter(c)) }
  }

  letters.words().list().join(" ")
}

// Unicode counts these as letters, though they're apostrophes such as ʻ, ʿ and ꞌ, tone marks such
// as ˊ, and the line that stretches an Arabic word.
fn is_mark_or_apostrophe(c: Char) -> Bool {
  c is '\u{2b9}'..='\u{2ff}' | '\u{a717}'..='\u{a71f}' | '\u{a788}'..='\u{a78c}' | '\u{640}'
}

// Unicode doesn't take the hooks and strokes off these letters. The dotless ı is a lower-case I.
// `unhooked` has only a few of them, since more would change the saved keys.
fn plain_letter(c: Char) -> Char {
  claim result == c or Int(result) < 128

  match c {
    'ᶏ' | 'ⱥ' => 'a'
    'ƀ' | 'ƃ' | 'ɓ' | 'ᵬ' | 'ᶀ' | 'ꞗ' => 'b'
    'ƈ' | 'ȼ' | 'ɕ' | 'ꞓ' | 'ꞔ' | '𝼝' => 'c'
    'đ' | 'ƌ' | 'ȡ' | 'ɖ' | 'ɗ' | 'ᵭ' | 'ᶁ' | 'ᶑ' | 'ꟈ' => 'd'
    'ɇ' | 'ᶒ' | 'ⱸ' | 'ꬴ' => 'e'
    'ƒ' | 'ᵮ' | 'ᶂ' | 'ꞙ' => 'f'
    'ǥ' | 'ɠ' | 'ᶃ' | 'ꞡ' => 'g'
    'ħ' | 'ɦ' | 'ⱨ' | 'ꞕ' => 'h'
    'ı' | 'ɨ' | 'ᶖ' | '𝼚' => 'i'
    'ɉ' | 'ʝ' => 'j'
    'ƙ' | 'ᶄ' | 'ⱪ' | 'ꝁ' | 'ꝃ' | 'ꝅ' | 'ꞣ' => 'k'
    'ł' | 'ƚ' | 'ȴ' | 'ɫ' | 'ɬ' | 'ɭ' | 'ᶅ' | 'ⱡ' | 'ꝉ' | 'ꞎ' | 'ꬷ' | 'ꬸ' | 'ꬹ' | '𝼑' | '𝼓' => 'l'
    'ɱ' | 'ᵯ' | 'ᶆ' | 'ꬺ' => 'm'
    'ƞ' | 'ȵ' | 'ɲ' | 'ɳ' | 'ᵰ' | 'ᶇ' | 'ꞑ' | 'ꞥ' | 'ꬻ' => 'n'
    'ø' | 'ⱺ' | 'ꝋ' | 'ꝍ' | 'ɵ' | '𝼛' => 'o'
    'ƥ' | 'ᵱ' | 'ᵽ' | 'ᶈ' | 'ꝑ' | 'ꝓ' | 'ꝕ' => 'p'
    'ɋ' | 'ʠ' | 'ꝗ' | 'ꝙ' => 'q'
    'ɍ' | 'ɼ' | 'ɽ' | 'ɾ' | 'ᵲ' | 'ᵳ' | 'ᶉ' | 'ꞧ' | 'ꭉ' | '𝼖' => 'r'
    'ȿ' | 'ʂ' | 'ᵴ' | 'ᶊ' | 'ꞩ' | 'ꟊ' | '𝼞' => 's'
    'ŧ' | 'ƫ' | 'ƭ' | 'ȶ' | 'ʈ' | 'ᵵ' | 'ⱦ' | '𝼉' => 't'
    'ʉ' | 'ᶙ' | 'ꞹ' | 'ꭎ' | 'ꭒ' => 'u'
    'ʋ' | 'ᶌ' | 'ⱱ' | 'ⱴ' | 'ꝟ' => 'v'
    'ⱳ' => 'w'
    'ᶍ' | 'ꭖ' | 'ꭗ' | 'ꭘ' | 'ꭙ' => 'x'
    'ƴ' | 'ɏ' | 'ỿ' | 'ꭚ' => 'y'
    'ƶ' | 'ȥ' | 'ɀ' | 'ʐ' | 'ʑ' | 'ᵶ' | 'ᶎ' | 'ⱬ' => 'z'
    else => c
  }
}

expect name_key("ADÉBÁYỌ̀,  Ọlá") == "adebayo ola"
expect name_key("Ɗanjuma-Bello, Sa’adatu") == "danjuma bello saadatu"
expect guest_named(" Eze,\tNgozi ") == Guest { name: "Eze, Ngozi", key: "eze ngozi" }
expect guest_named("...") is none and guest_named("ʻ") is none
expect guest_named("Eze\u{1b}[2J") is none
expect guest_named("a".repeat(120)) is not none and guest_named("a".repeat(121)) is none
