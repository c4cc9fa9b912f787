// The categories of clothing, and who looks after each.
import calls { Edit, Seen }
import server/backend { Staff, Tx, User }
import ../share/values { Name }
import ./account
import ./state { Category, State }

pub data CategoryDetails { name: Name, merchandiser_id: Text? = none }
pub data ListedCategory { key id: Text, details: CategoryDetails, merchandiser: Text? }

fn details_of(category: Category) -> CategoryDetails {
  CategoryDetails { name: category.name, merchandiser_id: category.merchandiser_id }
}

fn to_category(details: CategoryDetails) -> Category {
  Category { name: details.name, merchandiser_id: details.merchandiser_id }
}

fn listed(db: State, id: Str, category: Category) -> ListedCategory {
  merchandiser = account.merchandiser_of(db, category)
  ListedCategory { id, details: details_of(category), merchandiser }
}

export query list(user: User, db: State) -> List<ListedCategory> {
  db.all_categories(user).map((id, category) => listed(db, id, category))
}

export mutation add(_: Staff, edit db: State, edit tx: Tx, details: CategoryDetails) -> Text {
  id = tx.new_id()
  db.put_category(id, to_category(details))
  id
}

export mutation update(
  director: Staff,
  edit db: State,
  id: Text,
  change: Edit<CategoryDetails>,
) -> CategoryDetails {
  details = change.over(details_of(db.category(User.of_staff(director), id)))
  db.put_category(id, to_category(details))
  details
}

export mutation remove(director: Staff, edit db: State, seen: Seen<ListedCategory>) {
  id = seen.value.id
  seen.check_unchanged(listed(db, id, db.category(User.of_staff(director), id)))
  db.remove_category(id)
}
