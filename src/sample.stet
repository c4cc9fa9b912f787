// A sample autumn collection, for a director who wants to try the app before entering their own.
import server/backend { Staff, Tx, User }
import ../share/looks { Color, Shape }
import ../share/values { MeterPrice, MetersEach, Minimum, Name, Price, Quantity }
import ./state { Category, Fabric, State, Style, StyleDetails }

table Cloth | label: Name         | mill: Name            | color: Color | minimum: Minimum | price: MeterPrice {
  tweed     | "Herringbone tweed" | "Lanificio del Cervo" | :rust        | 900              | 38
  crepe     | "Silk crêpe"        | "Setificio Lariano"   | :ivory       | 800              | 29.5
  velvet    | "Cotton velvet"     | "Velluti Olona"       | :bordeaux    | 450              | 24
  cashmere  | "Cashmere jersey"   | "Filati Sesia"        | :camel       | 500              | 62
  flannel   | "Worsted flannel"   | "Lanificio del Cervo" | :gray        | 1_200            | 31
  poplin    | "Cotton poplin"     | "Cotonificio Serio"   | :sky         | 1_000            | 9.8
  melton    | "Double-face wool"  | "Tessuti Bisenzio"    | :navy        | 600              | 54
  merino    | "Merino rib"        | "Filati Sesia"        | :forest      | 400              | 27.5
  corduroy  | "Wide corduroy"     | "Velluti Olona"       | :saffron     | 500              | 14.6
}

table Model | label: Name | shape: Shape | cloth: Cloth | meters: MetersEach | price: Price
    | quantity: Quantity {
  brera_jacket    | "Brera jacket"    | :jacket   | :tweed    | 2.1 | 420 | 220
  brera_skirt     | "Brera skirt"     | :skirt    | :tweed    | 1.1 | 165 | 260
  solferino_coat  | "Solferino coat"  | :coat     | :tweed    | 3.2 | 690 | 90
  bow_blouse      | "Bow blouse"      | :shirt    | :crepe    | 1.7 | 190 | 240
  scala_dress     | "Scala dress"     | :dress    | :crepe    | 3.1 | 480 | 110
  silk_shell      | "Silk shell"      | :vest     | :crepe    | 0.9 | 110 | 180
  scala_jacket    | "Scala jacket"    | :jacket   | :velvet   | 1.9 | 460 | 70
  velvet_trousers | "Velvet trousers" | :trousers | :velvet   | 1.5 | 230 | 130
  prima_dress     | "Prima dress"     | :dress    | :velvet   | 2.8 | 540 | 60
  solferino_scarf | "Solferino scarf" | :scarf    | :cashmere | 0.8 | 120 | 150
  roll_neck       | "Roll-neck"       | :knit     | :cashmere | 1.3 | 260 | 260
  long_cardigan   | "Long cardigan"   | :knit     | :cashmere | 1.6 | 340 | 140
  borsa_jacket    | "Borsa jacket"    | :jacket   | :flannel  | 2   | 390 | 240
  borsa_trousers  | "Borsa trousers"  | :trousers | :flannel  | 1.4 | 180 | 320
  borsa_vest      | "Borsa vest"      | :vest     | :flannel  | 0.9 | 150 | 120
  pleated_skirt   | "Pleated skirt"   | :skirt    | :flannel  | 1.2 | 170 | 200
  isola_shirt     | "Isola shirt"     | :shirt    | :poplin   | 1.6 | 105 | 420
  isola_dress     | "Isola dress"     | :dress    | :poplin   | 2.7 | 220 | 160
  poplin_tunic    | "Poplin tunic"    | :shirt    | :poplin   | 1.9 | 130 | 150
  duomo_coat      | "Duomo coat"      | :coat     | :melton   | 3   | 740 | 140
  darsena_peacoat | "Darsena peacoat" | :coat     | :melton   | 2.4 | 560 | 150
  wrap_skirt      | "Wrap skirt"      | :skirt    | :melton   | 1.3 | 210 | 100
  rib_crewneck    | "Rib crewneck"    | :knit     | :merino   | 1.1 | 140 | 300
  rib_skirt       | "Rib skirt"       | :skirt    | :merino   | 0.9 | 125 | 120
  navigli_scarf   | "Navigli scarf"   | :scarf    | :merino   | 0.6 | 65  | 190
  navigli_jacket  | "Navigli jacket"  | :jacket   | :corduroy | 1.9 | 280 | 100
  cord_trousers   | "Cord trousers"   | :trousers | :corduroy | 1.5 | 150 | 160
}

table partner_of(model: Model) -> Model? {
  :bow_blouse                    => :brera_skirt
  :solferino_scarf               => :solferino_coat
  :scala_jacket                  => :scala_dress
  :borsa_jacket                  => :borsa_trousers
  :borsa_trousers or :borsa_vest => :borsa_jacket
  :rib_skirt                     => :rib_crewneck
  :navigli_scarf                 => :navigli_jacket
  else                           => none
}

table category_of(shape: Shape) -> Name {
  :jacket             => "Jackets"
  :coat               => "Coats"
  :dress              => "Dresses"
  :shirt or :vest     => "Tops"
  :skirt or :trousers => "Skirts and trousers"
  :knit or :scarf     => "Knitwear"
}

export query is_loaded(_: User, db: State) -> Bool { db.is_sample }

export mutation load(_: Staff, edit db: State, edit tx: Tx) {
  // The ids are new each time, so a call that was meant for an earlier sample finds nothing.
  // Their hyphen tells the sample's styles from those that people add.
  prefix = tx.new_id()
  var categories = Map<Text, Category>()
  for shape in Shape.all {
    name = category_of(shape)
    categories[category_id(prefix, shape)] = Category { name, merchandiser_id: none }
  }

  fabrics = Map.of(Cloth.all, cloth => ("{prefix}-{cloth.name}", fabric_of(cloth)))
  styles = Map.of(Model.all, model => ("{prefix}-{model.name}", style_of(prefix, model)))

  // The proofs in rules.stet cover the sample too, and need these two facts.
  prove every _, style in styles { style.fall is none }
  prove every _, style in styles {
    if style.details.partner_id is some(id) { styles.has(id) }
  }

  db.load_sample(categories, fabrics, styles)
}

export query added_styles(director: Staff, db: State) -> List<Text> {
  db.added_style_ids(User.of_staff(director))
}

// `counted` is what `added_styles` gave for the question. A number wouldn't do, since another
// director may have loaded the sample again meanwhile.
export mutation remove(_: Staff, edit db: State, counted: List<Text>) {
  db.remove_sample(Set.of(counted))
}

fn category_id(prefix: Str, shape: Shape) -> Text {
  "{prefix}-{category_of(shape).lower_ascii().replace(" ", "_")}"
}

fn fabric_of(cloth: Cloth) -> Fabric {
  Fabric {
    name: cloth.label,
    mill: cloth.mill,
    color: cloth.color,
    minimum: cloth.minimum,
    price: cloth.price,
  }
}

fn style_of(prefix: Str, model: Model) -> Style {
  details = StyleDetails {
    name: model.label,
    shape: model.shape,
    fabric_id: "{prefix}-{model.cloth.name}",
    meters_each: model.meters,
    price: model.price,
    quantity: model.quantity,
    partner_id: partner_of(model).map(partner => "{prefix}-{partner.name}"),
  }

  Style { category_id: category_id(prefix, model.shape), details }
}
