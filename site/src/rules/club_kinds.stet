// Kinds of item, such as Tent. A kind has no record of its own, and lasts while it's in use.
part of club

pub fn Club.kinds(self) -> List<Text> {
  offered = @items.filter_map((_, item) => item.listing.kind)
  Set.of(offered + @requests.map((request, _) => request.kind)).keys()
}

// Returns the club's spelling of the kind that was typed, or none if that's blank.
pub fn Club.kind_named(self, typed: Str) -> Text? {
  if not is_name(typed) { return none }

  // A backup that was edited may have lookalikes, so a kind that has this very name comes first.
  kinds = @kinds()
  if kinds.has(typed) { return typed }
  kinds.first_where(kind => look_alike(kind, typed)) else unicode.words(typed).join(" ")
}
