// A mill's order as a spreadsheet file. It's meant for the mill, so it has nothing else of the
// plan. The mills are Italian, so it has semicolons and decimal commas.
import csv
import ../../share/values { Euros }
import ../../src/orders { Mill }

pub fn download_order(mill: Mill) {
  // Excel needs that first mark to read accents.
  var text = "\u{feff}Fabric;Meters;Price per meter (EUR);Cost (EUR)\r\n"
  for order in mill.orders {
    (price, cost) = (order.price.map(it => Euros(it).text()), order.cost?.text())
    amounts = "{order.length.text()};{price else ""};{cost else ""}".replace(".", ",")
    text.add("{name_cell(order.name)};{amounts}\r\n")
  }

  Files.download(Files.from_bytes("Order for {mill.name}.csv", "text/csv", text))
}

// The writer keeps a name in its cell, and stops it from running as a formula. It isn't given the
// amounts, since it would put quotes around a whole row that has a comma.
fn name_cell(name: Str) -> Text {
  var sheet = csv.Writer.for_people(';', [:words])
  sheet.write_cell(name)
  sheet.take_text().strip_suffix("\r\n") else panic("the writer ends its row")
}
