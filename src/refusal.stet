// Why a command was refused. A refused command changes nothing.
import ./accounts { Role }
import ./names { Name, max_name_size }

pub type Refusal =
  | not_signed_in
  | wrong_token
  | too_many_tries
  | unknown_command
  | usage(Text)
  | bad_name
  | invisible_character(Name)
  | not_a_member(Name)
  | graduated(Name)
  | graduates_token_remains(Name)
  | renaming_off_a_token(Name)
  | not_an_account(Name)
  | unknown_name(Name)
  | already_a_member(Name)
  | already_an_account(Name)
  | a_graduates_name(Name)
  | not_vital(Name)
  | still_vital(Name)
  | graduating_appointee(member: Name, role: Role)
  | has_the_other_role(member: Name, role: Role, account: Name)
  | no_handover(Name)
  | no_successor(Name)
  | not_the_successor(account: Name, successor: Name, deputy: Name?)
  | not_graduating(Name)
  | unconfirmed(account: Name, role: Role, member: Name?)
  | still_relied_on(need: Name, account: Name)
  | nobody_staying(account: Name)
  | only_one_staying(account: Name)
  | use_the_checklist(member: Name)
  | being_handed_over(account: Name)
  | not_a_holder(member: Name, account: Name)
  | no_such_recovery(account: Name)
  | too_many(limit: Int, things: Text)

pub fn Refusal.explain(self) -> Text {
  match self {
    :not_signed_in => "the first line has to be: login TOKEN"
    :wrong_token => "that isn't anyone's token"
    :too_many_tries => "there have been too many wrong tokens, so try again later"
    :unknown_command => "that isn't a command, but help lists them"
    :usage(form) => "write it as: {form}"
    :bad_name =>
      "a name has at most {max_name_size} bytes of UTF-8, and no +, comma or control character"
    :invisible_character(name) =>
      "the name {name} has an invisible character, so type it and don't paste it"
    :not_a_member(name) => "{name} isn't a member"
    :graduated(name) => "{name} has graduated"
    :graduates_token_remains(name) =>
      "{name} has graduated, so take their token off the server first"
    :renaming_off_a_token(name) =>
      "{name} has a token, so change its name in TOKENS and restart first"
    :not_an_account(name) => "{name} isn't an account"
    :unknown_name(name) => "{name} isn't a member or an account"
    :already_a_member(name) => "{name} is already a member"
    :already_an_account(name) => "{name} is already an account"
    :a_graduates_name(name) => "{name} has graduated, so an account can't have their name"
    :not_vital(name) => "{name} isn't marked as vital"
    :still_vital(name) => "{name} is vital, so first: forget vital {name}"
    :graduating_appointee(name, role) => "{name} is graduating, so can't be a {role.name}"
    :has_the_other_role(member, role, name) => "{member} is already the {role.name} for {name}"
    :no_handover(name) => "{name} has no graduate to take over from"
    :no_successor(name) => "{name} has no successor yet"
    :not_the_successor(name, successor, none) =>
      "only {successor}, its successor, can confirm {name}"
    :not_the_successor(name, successor, some(deputy)) =>
      "only {successor}, its successor, and {deputy}, its deputy, can confirm {name}"
    :not_graduating(name) => "{name} isn't graduating"
    :unconfirmed(name, role, none) => "a {role.name} has to confirm {name} first"
    :unconfirmed(name, _, some(member)) => "{member} has to confirm {name} first"
    :still_relied_on(need, name) => "{name} still relies on {need}"
    :nobody_staying(name) => "nobody is staying to take over {name}"
    :only_one_staying(name) => "{name} is vital, so it needs two members who are staying"
    :use_the_checklist(member) =>
      "{member} is graduating, so follow the checklist, or first: forget graduating {member}"
    :being_handed_over(name) => "{name} relies on a graduate, so follow the checklist, or first forget that they're graduating"
    :not_a_holder(member, name) => "{member} doesn't hold {name}"
    :no_such_recovery(name) => "{name} has no such recovery"
    :too_many(limit, things) => "there's room for only {limit} {things}"
  }
}
