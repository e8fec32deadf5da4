// Parses a line into a request. README.md lists the commands.
import ./cursors { Order }
import ./layout { Chairs, Guests, Household, Pair, Side, Table, Wish }
import ./names { Id }
import ./rejection { Rejection }
import ./suggestions { Suggestion }

pub type Request =
  | query(Query)
  | command(Command)
  | suggest(household: Id, table: Id?)
  | fill(group: Id?)
  | accept
  | open(Order)
  | fetch(cursor: Int, count: PageSize)
  | close(cursor: Int)
  | help
  | quit

pub type PageSize = Int where 1 <= it <= 1_000

pub type Command = change(Edit) | follow(Suggestion) | commit | rebase | discard

pub type Query =
  | tables
  | households(table: Id?)
  | waiting
  | show(Id)
  | requests
  | groups
  | status
  | diff

// The only way that a guest gets into a draft.
pub type TypedHousehold { pub readonly household: Household }
  claim @household.has_true_keys()

pub TypedHousehold is Equal

pub type Edit =
  | add_table(Id, Table)
  | set_table(Id, Table)
  | drop_table(Id)
  | add_household(Id, TypedHousehold)
  | set_household(Id, TypedHousehold)
  | drop_household(Id)
  | join(household: Id, other: Id)
  | seat(household: Id, table: Id)
  | unseat(household: Id)
  | pin(household: Id, is_pinned: Bool)
  | add_wish(Pair, Wish)
  | drop_wish(Pair)
  | group(group: Id, households: List<Id>)
  | ungroup(household: Id)
  | reserve(table: Id, group: Id)
  | release(table: Id)

const table_form = "TABLE id chairs [honor] [bride=N] [groom=N]"
const household_form = "HOUSEHOLD id bride|groom [honored]: guest; guest"

table Verb   | form: Str {
  add        | "ADD {table_form}, or ADD {household_form}"
  set        | "SET {table_form}, or SET {household_form}"
  drop       | "DROP TABLE id, DROP HOUSEHOLD id, or DROP REQUEST household household"
  join       | "JOIN household other"
  seat       | "SEAT household table"
  unseat     | "UNSEAT household"
  pin        | "PIN household"
  unpin      | "UNPIN household"
  together   | "TOGETHER household household"
  apart      | "APART household household"
  group      | "GROUP group household…"
  ungroup    | "UNGROUP household"
  reserve    | "RESERVE table group"
  release    | "RELEASE table"
  tables     | "TABLES"
  households | "HOUSEHOLDS [table]"
  waiting    | "WAITING"
  show       | "SHOW household"
  requests   | "REQUESTS"
  groups     | "GROUPS"
  suggest    | "SUGGEST household [table]"
  fill       | "FILL [group]"
  accept     | "ACCEPT"
  status     | "STATUS"
  diff       | "DIFF"
  commit     | "COMMIT"
  rebase     | "REBASE"
  discard    | "DISCARD"
  open       | "OPEN name|table"
  fetch      | "FETCH cursor count"
  close      | "CLOSE cursor"
  help       | "HELP"
  quit       | "QUIT"
}

pub fn command_forms() -> List<Text> { Verb.all.map(verb => copy verb.form) }

// Guests' names come after a colon, and keep their case. The words before it may be in either.
pub fn parse(line: [u8]) -> Request {
  text = line.utf8() else fail Rejection.bad("utf8")
  (command, guests) = text.cut(':')
  lower = command.lower_ascii()
  words = lower.words().list()
  verb = Verb.from_name(words.first() else "") else fail Rejection.unknown

  request = if guests is some(list) {
    parse_listing(verb, words[1..], list)
  } else {
    parse_words(verb, words[1..])
  }

  request else fail Rejection.usage(verb.form)
}

fn parse_words(verb: Verb, words: [Str]) -> Request? {
  match (verb, words) {
    (:add, ["table", id, chairs, ..]) =>
      edit_of(:add_table(parse_id(id), parse_table(chairs, words[3..])))
    (:set, ["table", id, chairs, ..]) =>
      edit_of(:set_table(parse_id(id), parse_table(chairs, words[3..])))
    (:drop, ["table", id]) => edit_of(:drop_table(parse_id(id)))
    (:drop, ["household", id]) => edit_of(:drop_household(parse_id(id)))
    (:join, [id, other]) => edit_of(:join(parse_id(id), parse_id(other)))
    (:seat, [id, table]) => edit_of(:seat(parse_id(id), parse_id(table)))
    (:unseat, [id]) => edit_of(:unseat(parse_id(id)))
    (:pin, [id]) => edit_of(:pin(parse_id(id), true))
    (:unpin, [id]) => edit_of(:pin(parse_id(id), false))
    (:together, [a, b]) => edit_of(:add_wish(parse_pair(a, b), :together))
    (:apart, [a, b]) => edit_of(:add_wish(parse_pair(a, b), :apart))
    (:drop, ["request", a, b]) => edit_of(:drop_wish(parse_pair(a, b)))
    (:group, [group, _, ..]) => edit_of(:group(parse_id(group), words[1..].map(id => parse_id(id))))
    (:ungroup, [id]) => edit_of(:ungroup(parse_id(id)))
    (:reserve, [table, group]) => edit_of(:reserve(parse_id(table), parse_id(group)))
    (:release, [table]) => edit_of(:release(parse_id(table)))
    (:requests, []) => :query(:requests)
    (:groups, []) => :query(:groups)
    (:suggest, [id]) => :suggest(parse_id(id), none)
    (:suggest, [id, table]) => :suggest(parse_id(id), parse_id(table))
    (:fill, []) => :fill(none)
    (:fill, [group]) => :fill(parse_id(group))
    (:accept, []) => :accept
    (:open, [order]) => :open(try Order.from_name(order))
    (:fetch, [cursor, count]) => :fetch(parse_cursor(cursor), parse_page_size(count))
    (:close, [cursor]) => :close(parse_cursor(cursor))
    (:help, []) => :help
    (:quit, []) => :quit
    (:status, []) => :query(:status)
    (:diff, []) => :query(:diff)
    (:commit, []) => :command(:commit)
    (:rebase, []) => :command(:rebase)
    (:discard, []) => :command(:discard)
    (:tables, []) => :query(:tables)
    (:households, []) => :query(:households(none))
    (:households, [table]) => :query(:households(parse_id(table)))
    (:waiting, []) => :query(:waiting)
    (:show, [id]) => :query(:show(parse_id(id)))
    else => none
  }
}

fn parse_listing(verb: Verb, words: [Str], guests: Str) -> Request? {
  ["household", id, side, ..] = words else return none
  match verb {
    :add => edit_of(:add_household(parse_id(id), parse_household(side, words[3..], guests)))
    :set => edit_of(:set_household(parse_id(id), parse_household(side, words[3..], guests)))
    else => none
  }
}

fn edit_of(take request: Edit) -> Request { :command(:change(request)) }

fn parse_household(side: Str, options: [Str], list: Str) -> TypedHousehold {
  if options is not [] | ["honored"] { fail Rejection.bad("option") }
  guests = list.split(';').map(name => names.guest_named(name) else fail Rejection.bad("name"))
  household = Household {
    side: Side.from_name(side) else fail Rejection.bad("side"),
    is_honored: not options.is_empty(),
    guests: Guests.of(guests) else fail Rejection.bad("size"),
  }

  TypedHousehold { household }
}

fn parse_id(word: Str) -> Id { Id.of(word) else fail Rejection.bad("id") }

fn parse_pair(a: Str, b: Str) -> Pair {
  Pair.of(parse_id(a), parse_id(b)) else fail Rejection.bad("pair")
}

// A side may fill the whole table unless it's given a share.
fn parse_table(size: Str, options: [Str]) -> Table {
  chairs = parse_chairs(size, 1, layout.max_chairs) else fail Rejection.bad("chairs")
  var table = Table { chairs, is_honor: false, bride_share: chairs, groom_share: chairs }
  var seen = Set<Text>()
  for option in options {
    (name, value) = option.cut('=')
    if not seen.add(name) { fail Rejection.bad("option") }
    match (name, value) {
      ("honor", none) => table.is_honor = true
      ("bride", some(share)) => table.bride_share = parse_share(share, chairs)
      ("groom", some(share)) => table.groom_share = parse_share(share, chairs)
      else => fail Rejection.bad("option")
    }
  }

  table
}

fn parse_share(word: Str, chairs: Chairs) -> Chairs {
  parse_chairs(word, 0, chairs) else fail Rejection.bad("share")
}

fn parse_chairs(word: Str, low: Chairs, high: Chairs) -> Chairs? {
  count = try word.parse_digits(10)
  if low <= count <= high { count } else { none }
}

fn parse_cursor(word: Str) -> Int { word.parse_digits(10) else fail Rejection.bad("cursor") }

fn parse_page_size(word: Str) -> PageSize {
  PageSize.of(word.parse_digits(10) else fail Rejection.bad("count"))
    else fail Rejection.bad("count")
}
