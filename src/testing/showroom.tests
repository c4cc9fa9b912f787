// A small collection that the scenes share, with figures that are easy to check by hand.
//
//   Style     Category   Fabric   Needs    Quantity × meters = length   × price = sales
//   Jacket    Tailoring  Tweed             100 × 2    = 200 m           500     €50,000
//   Skirt     Tailoring  Tweed             150 × 1.5  = 225 m           200     €30,000
//   Trousers  Tailoring  Flannel           200 × 1.25 = 250 m           150     €30,000
//   Blouse    Soft       Silk     Skirt     80 × 1.5  = 120 m           120      €9,600
//   Dress     Soft       Silk               60 × 3    = 180 m           400     €24,000
//   Vest      Soft       Flannel  Dress     50 × 1    =  50 m           100      €5,000
//
// The minimums are 400 m of Tweed, 250 m of Silk and 250 m of Flannel. So dropping the jacket takes
// the skirt, then the blouse, then the dress, then the vest, and leaves exactly enough Flannel.
import calls { Edit, Seen }
import server/scenarios { TestClient }
import ../../share/chain { Chain }
import ../../share/cost { Lacking, Lot }
import ../../share/values { MeterPrice, MetersEach, Price, Quantity }
import ../categories { CategoryDetails }
import ../collection
import ../cuts
import ../fabrics { FabricDetails }
import ../plan { Status }
import ../styles { SavedStyle, StyleDetails }
import ../surplus
import ../what_if
import ../worksheet
import ./accounts { id_of, invited, signed_in }

pub const all_six = "Jacket, Skirt, Trousers, Blouse, Dress, Vest"

// Ann looks after Tailoring, and Bo after Soft. `ids` has each row's id, by its name.
pub data Showroom { director: TestClient, ann: TestClient, bo: TestClient, ids: Map<Text, Text> }

pub fn open_showroom() -> Showroom {
  (director, (ann, ann_id), (bo, bo_id)) = (signed_in("director"), invited("ann"), invited("bo"))
  var room = Showroom { director, ann, bo, ids: Map() }
  room.ids["Tailoring"] = add_category(room.director, "Tailoring", ann_id)
  room.ids["Soft"] = add_category(room.director, "Soft", bo_id)
  room.add_fabric("Tweed", 400)
  room.add_fabric("Silk", 250)
  room.add_fabric("Flannel", 250)
  room.add_style("Tailoring", room.details("Jacket", "Tweed", 100, 2, 500))
  room.add_style("Tailoring", room.details("Skirt", "Tweed", 150, 1.5, 200))
  room.add_style("Tailoring", room.details("Trousers", "Flannel", 200, 1.25, 150))
  room.add_style("Soft", room.details("Blouse", "Silk", 80, 1.5, 120, needs: "Skirt"))
  room.add_style("Soft", room.details("Dress", "Silk", 60, 3, 400))
  room.add_style("Soft", room.details("Vest", "Flannel", 50, 1, 100, needs: "Dress"))
  room
}

// The same, but Tweed is €40 a meter, and Silk comes from Como at €32.50. Flannel has no price.
pub fn open_priced_showroom() -> Showroom {
  room = open_showroom()
  room.set_price("Tweed", 40)
  room.set_price("Silk", 32.5)
  room.edit_fabric("Silk", silk => { silk.mill = "Como" })
  room
}

pub fn Showroom.id(self, name: Str) -> Text { @ids.get(name) else panic("there's no {name}") }

// ## Categories and fabrics

pub fn add_category(director: TestClient, name: Str, merchandiser_id: Text? = none) -> Text {
  director.send(Server.categories.add(CategoryDetails { name, merchandiser_id }))
}

pub fn Showroom.hand_over(self, category: Str, to: Text?) {
  listed = @director.send(Server.categories.list()).filter(it => it.id == @id(category))
  merchandiser_id = to.map(name => id_of(@director, name))
  change = Edit.of(listed[0].details, CategoryDetails { ..listed[0].details, merchandiser_id })
  _ = @director.send(Server.categories.update(@id(category), change))
}

pub fn Showroom.add_fabric(edit self, name: Str, minimum: Int, price: MeterPrice? = none) {
  details = FabricDetails { name, mill: "Biella", minimum, price }
  @ids[name] = @director.send(Server.fabrics.add(details))
}

pub fn Showroom.edit_fabric(self, name: Str, change: fn(edit FabricDetails)) {
  listed = @director.send(Server.fabrics.list()).filter(it => it.fabric.id == @id(name))
  var details = copy listed[0].fabric.details
  change(edit details)
  _ = @director.send(Server.fabrics.update(@id(name), Edit.of(listed[0].fabric.details, details)))
}

pub fn Showroom.set_price(self, fabric: Str, price: MeterPrice?) {
  @edit_fabric(fabric, details => { details.price = price })
}

// ## Styles

pub fn Showroom.details(
  self,
  name: Str,
  fabric: Str,
  quantity: Quantity,
  meters_each: MetersEach,
  price: Price,
  needs: Str? = none,
) -> StyleDetails {
  partner_id = needs.map(partner => @id(partner))
  StyleDetails { name, fabric_id: @id(fabric), meters_each, price, quantity, partner_id }
}

pub fn Showroom.add_style(edit self, category: Str, details: StyleDetails) {
  adding = Server.styles.add(@id(category), details)
  @ids[details.name] = if category == "Tailoring" { @ann.send(adding) } else { @bo.send(adding) }
}

// The style as it's saved now.
pub fn Showroom.saved(self, style: Str) -> SavedStyle {
  lines = @ann.send(Server.categories.list())
    .flat_map(category => @ann.send(Server.worksheet.of_category(category.id)).lines)
  line = lines.first_where(it => it.id == @id(style)) else panic("{style} has been removed")
  SavedStyle { id: line.id, details: line.details }
}

pub fn Showroom.edit_style(self, by: TestClient, style: Str, change: fn(edit StyleDetails)) {
  saved = @saved(style)
  var details = copy saved.details
  change(edit details)
  _ = by.send(Server.styles.update(saved.id, Edit.of(saved.details, details)))
}

pub fn Showroom.set_quantity(self, by: TestClient, style: Str, was: Quantity, now: Quantity) {
  _ = by.send(Server.styles.set_quantity(@id(style), Edit.of(was, now)))
}

pub fn Showroom.styles_that_are(self, status: Status) -> Text {
  styles = @ann.send(Server.collection.overview()).styles
  styles.filter(style => style.status == status).map(style => style.name).join(", ")
}

// ## Surplus

// Returns the approval's id.
pub fn Showroom.approve(self, fabric: Str, length: Lacking, price: MeterPrice) -> Text {
  @director.send(Server.surplus.approve(@id(fabric), Seen.of(Lot { length, price })))
}

// Each approval that stands, and its cost.
pub fn Showroom.approved(self) -> List<Text> {
  listed = @ann.send(Server.fabrics.list()).sorted_by(it => it.fabric.details.name[..])
  listed.flat_map(card => {
    standing = card.approvals.filter(it => it.withdrawn is none)
    standing.map(it => "{card.fabric.details.name} {it.lot.length} for {it.lot.cost()}")
  })
}

// ## Cuts

pub fn Showroom.preview(self, style: Str, buying: [Str] = []) -> Chain {
  @preview_all([style], buying)
}

pub fn Showroom.preview_all(self, styles: [Str], buying: [Str] = []) -> Chain {
  (cut_ids, buy_ids) = (styles.map(style => @id(style)), buying.map(fabric => @id(fabric)))
  @director.send(Server.what_if.preview(cut_ids, buy_ids)).chain
}

// These three return the cut's id.
pub fn Showroom.cut(self, style: Str, buying: [Str] = []) -> Text { @cut_all([style], buying) }

pub fn Showroom.cut_all(self, styles: [Str], buying: [Str] = []) -> Text {
  @cut_as_previewed(@preview_all(styles, buying))
}

pub fn Showroom.cut_as_previewed(self, chain: Chain) -> Text {
  @director.send(Server.cuts.make(Seen.of(chain), ""))
}

// The styles and the sales that each cut has dropped.
pub fn Showroom.dropped(self) -> List<(Int, Int)> {
  @ann.send(Server.cuts.history()).map(it => (Int(it.chain.losses().size), it.chain.sales()))
}
