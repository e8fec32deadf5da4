// Parses a line into a request. README.md lists the commands.
import ./layout { Chairs, Table }
import ./names { Id }
import ./rejection { Rejection }

pub type Request = query(Query) | change(Edit)

pub type Query = tables

pub type Edit = add_table(Id, Table)

table Verb | form: Str {
  add      | "ADD TABLE id chairs [honor] [bride=N] [groom=N]"
  tables   | "TABLES"
}

// Everything but a guest's name may be in either case.
pub fn parse(line: [u8]) -> Request {
  text = line.utf8() else fail Rejection.unknown
  lower = text.lower_ascii()
  words = lower.words().list()
  verb = Verb.from_name(words.first() else "") else fail Rejection.unknown

  match (verb, words[1..]) {
    (:add, ["table", id, chairs, ..]) =>
      :change(:add_table(parse_id(id), parse_table(chairs, words[4..])))
    (:tables, []) => :query(:tables)
    else => fail Rejection.usage(verb.form)
  }
}

fn parse_id(word: Str) -> Id { Id.of(word) else fail Rejection.bad("id") }

// A side may fill the whole table unless it's given a share.
fn parse_table(size: Str, options: [Str]) -> Table {
  chairs = parse_chairs(size, 1, layout.max_chairs) else fail Rejection.bad("chairs")
  var table = Table { chairs, is_honor: false, bride_share: chairs, groom_share: chairs }
  var seen = Set<Text>()
  for option in options {
    (name, value) = option.cut('=')
    if not seen.add(name) { fail Rejection.bad("option") }
    match (name, value) {
      ("honor", none) => table.is_honor = true
      ("bride", some(share)) => table.bride_share = parse_share(share, chairs)
      ("groom", some(share)) => table.groom_share = parse_share(share, chairs)
      else => fail Rejection.bad("option")
    }
  }

  table
}

fn parse_share(word: Str, chairs: Chairs) -> Chairs {
  parse_chairs(word, 0, chairs) else fail Rejection.bad("share")
}

fn parse_chairs(word: Str, low: Chairs, high: Chairs) -> Chairs? {
  count = try word.parse_digits(10)
  if low <= count <= high { count } else { none }
}
