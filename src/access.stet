// Who may see and do what. State's tables are private, so queries and mutations get their rows from
// these functions. What's only for a director takes `Staff`, which the server checks by itself.
part of state

// Everyone who has been invited may see the whole plan. Only the server can make a User, so an
// export that's open to visitors can't read any of it.
pub fn State.all_fabrics(self, _reader: User) -> Map<Text, Fabric> { @fabrics.all().to_map() }

pub fn State.all_categories(self, _reader: User) -> Map<Text, Category> {
  @categories.all().to_map()
}

pub fn State.category(self, _reader: User, id: Str) -> Category {
  @categories.get(id)
    else fail calls.not_found("There's no such category. It may have been removed.")
}
