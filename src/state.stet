// What the server saves. rules.stet has the rules that every change has to follow, and access.stet
// says who may see and do what.
part access
part rules

import calls
import unicode
import server/backend { User }
import server/members
import server/saved_state
import server/store
import ../share/looks { Color }
import ../share/values { Minimum, Name }
import ./roles { Role }

pub type UserName = Text
  where not it.is_blank() and it.char_count() <= 100, "Enter a name of up to 100 characters."

pub data Fabric { name: Name, mill: Name, color: Color, minimum: Minimum }

pub data FabricIndexes { name: store.Index<Text> }

pub FabricIndexes is store.Indexes<Text, Fabric> {
  fn add_keys(edit self, _id: Text, fabric: Fabric) {
    @name.add_unique(unicode.name_key(fabric.name))
  }
}

// Each table is by id. The plan's tables are private, so they're only read through access.stet.
pub type State {
  pub names: store.Table<Text, UserName> = store.Table(),  // Show these, and not email addresses.
  fabrics: store.Table<Text, Fabric, store.InMemory, FabricIndexes> = store.Table(),
}

pub State is store.Tables

pub const database = saved_state.Database<State>.new()

// Users sign in with an email address that they've shown is theirs. Their session is in a cookie.
pub const store_options: saved_state.Options = saved_state.Options {
  members: members.Options {
    token_transport: :cookie,
    names: :confirmed_emails,
    top_role: Role.director.rank(),  // So that a director who leaves can be removed by another.
  },
}

// ## Changing rows

pub fn State.put_fabric(edit self, id: Str, take fabric: Fabric) {
  if @fabrics.find(it => it.name, unicode.name_key(fabric.name)) is some((other, _))
      and other != id {
    fail calls.invalid("There's already a fabric with that name.", field: "name")
  }

  @fabrics.put(id, fabric)
}
