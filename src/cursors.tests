import ./helpers { household, send, state_after }

fn wedding() -> Frozen<Plan> {
  var state = state_after([
    "ADD TABLE t10 4",
    "ADD TABLE t2 4",
    "ADD HOUSEHOLD okafor groom: Okafor, Emeka; Okafor, Adaeze",
    "ADD HOUSEHOLD bank bride: Ọ̀ṣun, Bísí; de Souza, Tayo",
    "ADD HOUSEHOLD kano bride: Ɗanjuma, Musa",
    "ADD HOUSEHOLD ade bride: Oyelaran, Kemi",
    "SEAT okafor t2",
    "SEAT bank t10",
    "SEAT kano t2",
  ])
  expect send(edit state, "COMMIT") == "OK 1"
  state.latest()
}

fn whole_list(order: Order) -> List<Text> {
  var cursor = Cursor(wedding(), order)
  cursor.fetch(100)
}

test "the list by name ignores case, tone marks and hooks" {
  expect whole_list(:name) == [
    "t2 kano Ɗanjuma, Musa",
    "t10 bank de Souza, Tayo",
    "t2 okafor Okafor, Adaeze",
    "t2 okafor Okafor, Emeka",
    "t10 bank Ọ̀ṣun, Bísí",
    "- ade Oyelaran, Kemi",
  ]
}

test "the list by table keeps households together, and ends with those who are waiting" {
  expect whole_list(:table) == [
    "t2 kano Ɗanjuma, Musa",
    "t2 okafor Okafor, Emeka",
    "t2 okafor Okafor, Adaeze",
    "t10 bank Ọ̀ṣun, Bísí",
    "t10 bank de Souza, Tayo",
    "- ade Oyelaran, Kemi",
  ]
}

test "pages of any size make up the whole list" {
  (order, page_size) = (each(Order.all), each(1..8))
  var cursor = Cursor(wedding(), order), rows = List<Text>()
  while cursor.remaining() > 0 { rows.append(cursor.fetch(page_size)) }
  expect rows == whole_list(order)
  expect cursor.fetch(page_size) == []
}

// Returns the names in the order of the list by name.
pub fn listed(names: [Str]) -> List<Text> {
  var state = state_after(["ADD HOUSEHOLD h bride: {names.join("; ")}"])
  expect send(edit state, "COMMIT") == "OK 1"
  var cursor = Cursor(state.latest(), :name)
  cursor.fetch(100).map(row => copy row.trim_prefix("- h "))
}

test "a name is listed under its plain letters, whatever its hooks and apostrophes" {
  names: List<Str> = [
    "ʿAbdullahi, Sani",
    "Bello, Musa",
    "Ɖossou, Kofi",
    "Łukasz, Jan",
    "Sabo, Ali",
    "Sa'id, Aminu",
    "Sa‘id, Bala",
    "Zubair, Ali",
  ]
  expect listed(names.reversed()).join("; ") == names.join("; ")
}

test "tables sort as people count, wherever the number is in the id" {
  tables = ["2", "2a", "2b", "10", "10a", "hall-2-t1", "hall-10-t1", "t01", "t2", "t03"]
  var state = state_after([])
  for table in tables.reversed() {
    for line in ["ADD TABLE {table} 1", household("h{table}", 1), "SEAT h{table} {table}"] {
      expect send(edit state, line) == "OK"
    }
  }

  expect send(edit state, "COMMIT") == "OK 1"
  var cursor = Cursor(state.latest(), :table)
  expect cursor.fetch(100).map(row => copy row.cut(' ').0).join(" ") == tables.join(" ")
}
