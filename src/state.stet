// What the server saves. rules.stet has the rules that every change has to follow, and access.stet
// says who may see and do what.
part access
part changes
part falling
part promises
part proofs/state
part record
part rules

import calls
import unicode
import server/backend { User }
import server/members
import server/saved_state
import server/store
import ../share/chain { Chain, Loss, Purchase }
import ../share/cost { Lot }
import ../share/looks { Color, Shape }
import ../share/values { MeterPrice, Meters, MetersEach, Minimum, Name, Note, Price, Quantity }
import ./plan { Plan }
import ./roles { Role }
import ./tracing

pub type UserName = Text
  where not it.is_blank() and it.char_count() <= 100, "Enter a name of up to 100 characters."

// Two names are alike if they differ only in case, in spacing or in characters that can't be seen.
// Rows that an earlier release saved may be alike, so the indexes of names aren't unique.
fn as_read(name: Str) -> Text {
  var visible = ""
  for char in name.chars {
    if not unicode.is_default_ignorable(char) { visible.push_char(char) }
  }

  unicode.name_key(unicode.words(visible).join(" "))
}

pub data Fabric {
  name: Name,
  mill: Name,
  color: Color,
  minimum: Minimum,
  price: MeterPrice? = none,
}

pub fn Fabric.least_length(self) -> Meters { Meters.units(@minimum * 100) }

// Mills whose names read alike are one.
pub fn Fabric.mill_key(self) -> Text { as_read(@mill) }

pub data FabricIndexes { name: store.Index<Text> }

pub FabricIndexes is store.Indexes<Text, Fabric> {
  fn add_keys(edit self, _id: Text, fabric: Fabric) { @name.add(as_read(fabric.name)) }
}

pub data Category { name: Name, merchandiser_id: Text? }

pub data CategoryIndexes { name: store.Index<Text>, merchandiser: store.Index<Text> }

pub CategoryIndexes is store.Indexes<Text, Category> {
  fn add_keys(edit self, _id: Text, category: Category) {
    @name.add(as_read(category.name))
    if category.merchandiser_id is some(user_id) { @merchandiser.add_unique(user_id) }
  }
}

// All that a merchandiser enters for a style. `partner_id` is the style that it only sells with.
pub data StyleDetails {
  name: Name,
  shape: Shape = :jacket,
  fabric_id: Text,
  meters_each: MetersEach,
  price: Price,
  quantity: Quantity,
  partner_id: Text? = none,
}

// The cut that took a style out of the plan. Round 0 means that the director chose it.
pub data Fall { cut_id: Text, round: Size }

pub data Style { category_id: Text, details: StyleDetails, fall: Fall? = none }

pub fn Style.length(self) -> Meters { @details.meters_each * @details.quantity }
pub fn Style.sales(self) -> Int { @details.price * @details.quantity }

pub data StyleIndexes {
  name: store.Index<Text>,
  category: store.Index<Text>,
  fabric: store.Index<Text>,
  partner: store.Index<Text>,  // This has only the styles that haven't fallen.
}

pub StyleIndexes is store.Indexes<Text, Style> {
  fn add_keys(edit self, _id: Text, style: Style) {
    @name.add(as_read(style.details.name))
    @category.add(style.category_id)
    @fabric.add(style.details.fabric_id)
    if style.fall is none and style.details.partner_id is some(partner_id) {
      @partner.add(partner_id)
    }
  }
}

// Who did something, by their id, and when.
pub data Act { by: Text, at: Moment }

// A cut keeps its chain as the director saw it, whatever happens to the styles later.
pub data Cut { chain: Chain, note: Note, made: Act, undone: Act? = none }

// A director's leave to order more of a fabric than is planned.
pub data Approval { lot: Lot, given: Act, withdrawn: Act? = none }

// The fabric's id, and then the approval's. One that came with a cut has that cut's id.
pub type ApprovalKey = (Text, Text)

// Each table is by id. The plan's tables are private, so they're only read through access.stet.
pub type State {
  pub names: store.Table<Text, UserName> = store.Table(),  // Show these, and not email addresses.
  categories: store.Table<Text, Category, store.InMemory, CategoryIndexes> = store.Table(),
  fabrics: store.Table<Text, Fabric, store.InMemory, FabricIndexes> = store.Table(),
  styles: store.Table<Text, Style, store.InMemory, StyleIndexes> = store.Table(),
  cuts: store.Table<Text, Cut> = store.Table(),
  approvals: store.Table<ApprovalKey, Approval> = store.Table(),
  pub readonly is_sample: Bool = false,

  // Who last invited each person. Someone whom an earlier release invited has no row.
  pub inviters: store.Table<Text, Text> = store.Table(),
}

pub State is store.Tables

pub const database = saved_state.Database<State>.new()

// Users sign in with an email address that they've shown is theirs. Their session is in a cookie.
pub const store_options: saved_state.Options = saved_state.Options {
  members: members.Options {
    token_transport: :cookie,
    names: :confirmed_emails,
    top_role: Role.director.rank(),  // So that a director who leaves can be removed by another.
  },
}
