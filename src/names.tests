// Which spellings are one guest. These tests choose a name's letters first and then type them in
// different ways, so they know the answer without working it out as the server does.
import codec
import random
import sha256
import ./cursors { listed }
import ./helpers { send_as }
import ./state { State }

// Each row has ways to type one letter or digit. No row is the same letter as another.
const letters: List<Text> = [
  "a A á À ā a\u{301} Ａ",
  "b B ɓ Ɓ",
  "d D ɗ Ɗ ɖ Ɖ đ",
  "e E é Ẹ ẹ̀ e\u{323}\u{301}",
  "f F ƒ Ƒ",
  "i I ị Í ı İ ɨ",
  "k K ƙ Ƙ",
  "l L ł Ł",
  "n N ń Ṅ ɲ Ɲ",
  "o O ọ Ọ̀ ô ø",
  "r R ɍ ɽ r̃",
  "s S ṣ Ṣ ş",
  "v V ʋ Ʋ",
  "y Y ƴ Ƴ",
  "ɛ Ɛ ɛ́",
  "ɔ Ɔ ɔ̀",
  "ŋ Ŋ",
  "σ Σ ς",
  "李",
  "1 １",
  "2 ２",
]

const spacing = " |  |\t|\u{a0}|\u{200b}|\u{ad}"
const punctuation = "-|–|, |.|_|/|(|)|:|'|‘|’|`|´|ʼ|ʻ|ʿ|ʾ|ˈ|ˊ|ꞌ"
const fillers: List<Text> = "{spacing}|{punctuation}".split('|').map(filler => copy filler)

// Types the letters in these rows, with punctuation or spacing here and there.
fn spelling_of(rows: [Int], edit rng: random.Rng) -> Text {
  var name = ""
  for row in rows {
    if rng.below(3) == 0 { name.add(fillers[rng.below(fillers.size)]) }
    ways = letters[row].words().list()
    name.add(ways[rng.below(ways.size)])
  }

  if rng.below(3) == 0 { name.add(fillers[rng.below(fillers.size)]) }
  name
}

// Returns the same rows, or ones with a letter changed, added or swapped with the first.
fn perhaps_altered(take rows: List<Int>, edit rng: random.Rng) -> List<Int> {
  at = rng.below(rows.size)
  match rng.below(6) {
    0 => rows[at] = rng.below(letters.size)
    1 => rows.insert(at, rng.below(letters.size))
    2 => rows.swap(0, at)
    else => {}
  }

  rows
}

type Meeting = in_a_household | between_households | between_drafts

// Loads both names and commits them. Returns whether either was refused as a duplicate.
fn is_one_guest(one: Str, other: Str, meeting: Meeting = :in_a_household) -> Bool {
  (first, second) = ("ADD HOUSEHOLD a bride: {one}", "ADD HOUSEHOLD b groom: {other}")
  steps: List<(Text, Text)> = match meeting {
    :in_a_household => [("ada", "{first}; {other}")]
    :between_households => [("ada", first), ("ada", second)]
    :between_drafts => [("ada", first), ("bola", second), ("bola", "COMMIT")]
  }

  var state = State.new()
  for (member, line) in steps + [("ada", "COMMIT")] {
    reply = send_as(edit state, member, line)
    if reply.starts_with("ERR duplicate ") or reply.starts_with("* duplicate ") { return true }
    expect reply.starts_with("OK")
  }

  false
}

test "two names are one guest exactly when they have the same letters and digits" (seed: u64) {
  var rng = random.new(seed)
  rows: List<Int> = List.filled_by(1 + rng.below(6), _ => rng.below(letters.size))
  other_rows = perhaps_altered(rows, edit rng)
  (one, other) = (spelling_of(rows, edit rng), spelling_of(other_rows, edit rng))
  for meeting in Meeting.all {
    expect (one, other, is_one_guest(one, other, meeting)) == (one, other, rows == other_rows)
  }
}

test "each way to type a letter is that letter, and no other" {
  for row, ways in letters {
    for way in ways.words() {
      same = letters.filter(other => is_one_guest(way, other.cut(' ').0))
      expect same == [letters[row]]
    }
  }
}

// Each word is a plain letter, and then all that Unicode 14 names as that letter "with" a hook, a
// stroke or the like, and doesn't take apart.
const hooked_letters = """
  aᶏⱥ bƀƃɓᵬᶀꞗ cƈȼɕꞓꞔ𝼝 dđƌȡɖɗᵭᶁᶑꟈ eɇᶒⱸꬴ fƒᵮᶂꞙ gǥɠᶃꞡ hħɦⱨꞕ iɨᶖ𝼚 jɉʝ
  kƙᶄⱪꝁꝃꝅꞣ lłƚȴɫɬɭᶅⱡꝉꞎꬷꬸꬹ𝼑𝼓 mɱᵯᶆꬺ nƞȵɲɳᵰᶇꞑꞥꬻ oøⱺꝋꝍ𝼛 pƥᵱᵽᶈꝑꝓꝕ qɋʠꝗꝙ
  rɍɼɽɾᵲᵳᶉꞧꭉ𝼖 sȿʂᵴᶊꞩꟊ𝼞 tŧƫƭȶʈᵵⱦ𝼉 uᶙꞹꭎꭒ vʋᶌⱱⱴꝟ wⱳ xᶍꭖꭗꭘꭙ yƴɏỿꭚ zƶȥɀʐʑᵶᶎⱬ
  """

test "a letter with a hook or a stroke is the plain letter, in either case" {
  for word in hooked_letters.words() {
    letters_alike = word.char_list()
    plain = letters_alike[0]
    for c in letters_alike + letters_alike.map(small => unicode.upper_char(small)) {
      expect (c, is_one_guest("Sa{plain}", "Sa{c}")) == (c, true)
    }
  }
}

const apostrophes = "' ‘ ’ ‛ ′ ` ´ ＇ ʼ ʻ ʿ ʾ ˈ ˊ ꞌ"
const word_breaks: List<Text> = [" ", ", ", "-", ". ", "\u{a0}"]

// Types a name of plain words with other forms of their letters, and apostrophes here and there.
fn decorated(plain: Str, edit rng: random.Rng) -> Text {
  var name = ""
  for c in plain.chars {
    if rng.below(4) == 0 { name.add(any_word_of(apostrophes, edit rng)) }
    if c == ' ' {
      name.add(word_breaks[rng.below(word_breaks.size)])
    } else if rng.below(2) == 0
        and letters.first_where(row => row.starts_with("{c} ")) is some(row) {
      name.add(any_word_of(row, edit rng))
    } else {
      hooked = hooked_letters.words().list()[Int(c) - Int('a')].char_list()
      name.push_char(hooked[rng.below(hooked.size)])
    }
  }

  name
}

fn any_word_of(text: Str, edit rng: random.Rng) -> Text {
  words = text.words().list()
  words[rng.below(words.size)]
}

fn plain_word(edit rng: random.Rng) -> Text {
  List.filled_by(1 + rng.below(3), _ => "{Char(u8(Int('a') + rng.below(26)))}").join("")
}

test "however names are typed, they're listed in the order of their plain words" (seed: u64) {
  var rng = random.new(seed)
  plain = List.filled_by(60, i => "{plain_word(edit rng)} {plain_word(edit rng)}").sorted()
  typed = List.filled_by(plain.size, i => "{decorated(plain[i], edit rng)} {i.zero_pad(2)}")
  shown = typed.map(name => name.replace("\u{a0}", " "))
  expect listed(typed.reversed().map(name => name[..])) == shown
}

test "no punctuation or space in Unicode makes a second guest" {
  for code in 0..0x2_0000 {
    c = Char.of(u32(code)) else continue
    label = unicode.category(c).label
    if c == ';' or not (label.starts_with("P") or label == "Zs") { continue }
    expect is_one_guest("Saadatu", "Sa{c}adatu")
  }
}

test "a title, a nickname or words in another order make a different name" {
  expect not is_one_guest("Eze, Ngozi", each("Eze, Dr Ngozi", "Eze, Ngo", "Ngozi Eze"))
}

// If this fails, as it may with a later version of Unicode, a saved key may no longer be its
// name's. Give Guest a new version, whose upgrade works the key out again.
test "every character has the key that earlier releases saved" {
  set_time_limit(120s)
  var keys = ""
  for code in 0..0x11_0000 {
    if Char.of(u32(code)) is some(c) { keys.add(name_key("a{c}b")) }
  }

  expect codec.hex(sha256.sha256(keys))
    == "76f21f6b9613607e65f2d96931f9e2a18f03bea4c5c9774d7285aeaaab5587d4"
}

test "ids that differ first in a number sort by its value" (seed: u64) {
  var rng = random.new(seed)
  start = ["", "t", "hall-", "hall-2-t", "3b"][rng.below(5)]
  low = rng.below(10.pow(1 + rng.below(6)))
  high = low + 1 + rng.below(10.pow(1 + rng.below(6)))
  ids: List<Id> = [low, high].map(number => {
    end = ["", "a", "b", "-east", "-1", "-t20"][rng.below(6)]
    Id.of("{start}{number.zero_pad(rng.below(5))}{end}") else panic("not an id")
  })

  expect ids.reversed().sorted_by(id => id_order(id)) == ids
}
