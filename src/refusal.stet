// Why a command was refused. A refused command changes nothing.
import ./names { max_name_size }

pub type Refusal = unknown_command | bad_name | too_many(limit: Int, things: Text)

pub fn Refusal.explain(self) -> Text {
  match self {
    :unknown_command => "that isn't a command"
    :bad_name => "a name has at most {max_name_size} bytes, and no +, comma or control character"
    :too_many(limit, things) => "there's room for only {limit} {things}"
  }
}
