// The businesses that hire vans, which the depot's staff look after.
import calls { Edit }
import server/backend { Staff, Tx }
import ./state { Business, State }

pub type BusinessName = state.BusinessName

pub data ListedBusiness { key id: Text, name: BusinessName }

pub fn name_of(db: State, id: Str) -> BusinessName {
  db.businesses.get(id)?.name else fail calls.not_found("There's no such customer.")
}

pub fn check_exists(db: State, id: Str) { _ = name_of(db, id) }

export query list(_: Staff, db: State) -> List<ListedBusiness> {
  db.businesses
    .all_by(it => it.name)
    .map(row => { ListedBusiness { id: row.key(), name: row.value().name } })
}

export mutation add(_: Staff, edit db: State, edit tx: Tx, name: BusinessName) -> Text {
  id = tx.new_id()
  check_name_is_free(db, name, id)
  db.businesses.insert(id, Business { name })
  id
}

export mutation rename(
  _: Staff,
  edit db: State,
  id: Text,
  name: Edit<BusinessName>,
) -> BusinessName {
  new_name = name.over(name_of(db, id))
  check_name_is_free(db, new_name, id)
  db.businesses.put(id, Business { name: new_name })
  new_name
}

fn check_name_is_free(db: State, name: BusinessName, own_id: Str) {
  for row in db.businesses.all_with_key(it => it.name, Business { name }.name_key()) {
    if row.key() != own_id {
      fail calls.invalid("{row.value().name} is already a customer.", field: "name")
    }
  }
}
