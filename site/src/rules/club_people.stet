// Offices and members.
part of club

pub fn Club.add_office(edit self, typed: Str) -> OfficeId {
  name = tidy_typed_name(typed)
  if @offices.any((_, other) => are_same_when_typed(other, name)) { fail Refusal.office_name_taken }

  id = OfficeId(@take_id())
  @offices[id] = name
  id
}

// Returns the office that has this name, which is added if there's none.
pub fn Club.office_named(edit self, typed: Str) -> OfficeId {
  claim every id, name in old @offices {
    if name == typed { succeeds and result == id and identical(self, old self) }
  }

  // An older club may have lookalike offices, so one that has this very name comes first.
  for id, other in @offices {
    invariant every earlier, its_name in @offices { _rest.has(earlier) or its_name != typed }

    if are_same_when_saved(other, typed) { return id }
  }

  name = tidy_typed_name(typed)
  for id, other in @offices {
    if are_same_when_typed(other, name) { return id }
  }

  @add_office(name)
}

pub fn Club.rename_office(edit self, id: OfficeId, typed: Str) {
  claim if (old @offices).get(id) == typed { succeeds and @offices.get(id) == typed }
  claim identical(self, Club { ..old self, offices: @offices })
  claim every other: OfficeId {
    other == id or @offices.get(other) == (old @offices).get(other)
  }

  if @offices.get(id) == typed { return }

  name = tidy_typed_name(typed)
  if not @offices.has(id) { fail Refusal.not_found }
  if @offices.any((other_id, other) => other_id != id and are_same_when_typed(other, name)) {
    fail Refusal.office_name_taken
  }

  @offices[id] = name
}

pub fn Club.remove_office(edit self, id: OfficeId) {
  if @members.any((_, member) => member.office == id) { fail Refusal.office_in_use }
  _ = @offices.swap_remove(id)
}

pub fn Club.add_member(edit self, typed: Str, office: OfficeId) -> MemberId {
  name = @unused_member_name(typed, none)
  if not @offices.has(office) { fail Refusal.not_found }

  id = MemberId(@take_id())
  @members[id] = Member { name, office }
  id
}

pub fn Club.change_member(edit self, id: MemberId, typed: Str, office: OfficeId) {
  claim if (old @members).get(id)?.name == typed and @offices.has(office) { succeeds }
  claim if fails { identical(self, old self) }
  claim if succeeds {
    (old @members).get(id) is some(was)
      and @members.get(id) is some(now)
      and records_typing(was.name, typed, now.name)
      and now.office == office
      and now.has_left == was.has_left
  }

  claim identical(self, Club { ..old self, members: @members })
  claim every other: MemberId {
    other == id or @members.get(other) == (old @members).get(other)
  }

  is_untouched = @members.get(id)?.name == typed
  name: Text = if is_untouched { typed } else { @unused_member_name(typed, id) }
  if not @offices.has(office) { fail Refusal.not_found }

  edit member = @members.get(id) else fail Refusal.not_found
  member.name = name
  member.office = office
}

// Two members can't share a name, or the volunteer couldn't tell whose agreement she's recording.
fn Club.unused_member_name(self, typed: Str, renamed: MemberId?) -> Text {
  name = tidy_typed_name(typed)
  if @members.any((id, other) => renamed != id and are_same_when_typed(other.name, name)) {
    fail Refusal.member_name_taken
  }

  name
}
