// A mill's order as a spreadsheet file. It's meant for the mill, so it has nothing else of the
// plan.
import csv
import ../../share/values { Euros }
import ../../src/orders { Mill }

pub fn download_order(mill: Mill) {
  var sheet = csv.Writer.for_people(',', [:words])
  sheet.write_row(["Fabric", "Meters", "Price per meter (EUR)", "Cost (EUR)"])
  for order in mill.orders {
    (price, cost) = (order.price.map(it => Euros(it).text()), order.cost?.text())
    sheet.write_row([order.name, order.length.text(), price else "", cost else ""])
  }

  text = "\u{feff}{sheet.take_text()}"  // Excel needs that mark to read accents.
  Files.download(Files.from_bytes("Order for {mill.name}.csv", "text/csv", text))
}
