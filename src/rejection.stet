// Why a request was rejected. A rejected request changes nothing.
import ./names { Id }

pub type Rejection =
  | unknown      // There's no such command.
  | usage(Text)  // The command's words don't fit this form.
  | bad(Text)    // This argument is malformed or out of range.
  | exists(Id)

pub fn Rejection.reply(self) -> Text {
  match self {
    :unknown => "ERR unknown"
    :usage(form) => "ERR usage {form}"
    :bad(argument) => "ERR bad {argument}"
    :exists(id) => "ERR exists {id}"
  }
}
