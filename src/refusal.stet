// Why a command was refused. A refused command changes nothing.
import ./names { max_name_size }

pub type Refusal =
  | not_signed_in
  | wrong_token
  | too_many_tries
  | unknown_command
  | bad_name
  | too_many(limit: Int, things: Text)

pub fn Refusal.explain(self) -> Text {
  match self {
    :not_signed_in => "the first line has to be: login TOKEN"
    :wrong_token => "that isn't anyone's token"
    :too_many_tries => "there have been too many wrong tokens, so try again later"
    :unknown_command => "that isn't a command, but help lists them"
    :bad_name => "a name has at most {max_name_size} bytes, and no +, comma or control character"
    :too_many(limit, things) => "there's room for only {limit} {things}"
  }
}
