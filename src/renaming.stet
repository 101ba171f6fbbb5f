// Gives a member or an account another name, and carries everything else over.
part of club

pub fn Club.rename(edit self, old_name: Name, new_name: Name, token_owners: Set<Name>) {
  claim succeeds == (old self).may_rename(old_name, new_name, token_owners)
  claim if succeeds {
    is_renaming(old self, self, old_name, new_name)
  } else {
    identical(self, old self)
  }

  // The old name is left nowhere, and no graduate's token works again.
  claim if succeeds { not @mentions(old_name) }
  claim graduates_stay_out(old self, self, token_owners)

  // Whoever has a token stays under its name, and so do their roles and confirmations.
  claim every member: Name {
    if (old self).has_a_token(member, token_owners) {
      @members.get(member) == (old @members).get(member)
    }
  }

  @check_rename(old_name, new_name, token_owners)
  if @members.swap_remove(old_name) is some(standing) { @members[new_name] = standing }
  if @accounts.swap_remove(old_name) is some(account) { @accounts[new_name] = account }
  for _, edit account in @accounts { account.rename(old_name, new_name) }
  proof renaming_keeps_soundness(old self, self, old_name, new_name)
}

// A token stays with its name. So a graduate can't be renamed, since theirs would work again, and
// nor can a member who has one, since it would act for whoever had the old name next.
fn Club.check_rename(self, old_name: Name, new_name: Name, token_owners: Set<Name>) {
  is_member = @members.has(old_name)
  if not is_member and not @accounts.has(old_name) { fail Refusal.unknown_name(old_name) }
  if @has_graduated(old_name) { fail Refusal.graduated(old_name) }

  @check_name_is_free(new_name, if is_member { :member } else { :account }, token_owners)
  check_is_visible(new_name)
  if is_member and token_owners.has(old_name) { fail Refusal.renaming_off_a_token(old_name) }
}
