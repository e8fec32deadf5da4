// The short ids that commands use.

pub const max_id_size = 40

pub type Id = Text where is_id(it)

fn is_id(text: Str) -> Bool {
  1 <= text.size <= max_id_size and text.bytes.all(c => c is 'a'..='z' | '0'..='9' | '-')
}

// Sorts ids as people count, with "t2" before "t10".
pub fn id_order(id: Id) -> (Text, Int, Text) {
  stem = id.trim_end_chars(digits)
  (copy stem, id.size, copy id)
}

const digits = ascii_set("0123456789")

test "ids sort by their stem, and then by their number" {
  ids: List<Id> = ["t10", "high", "t2", "t", "12", "3"]
  expect ids.sorted_by(id => id_order(id)).join(" ") == "3 12 high t t2 t10"
}
