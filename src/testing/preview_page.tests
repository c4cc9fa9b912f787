// Reading a preview's screen, and pressing its buttons.
import test_tabs { BrowserTab, css, role }
import ./showroom { Showroom }

pub fn previewing(room: Showroom, style: Str) -> BrowserTab {
  room.director.open_tab("/what-if/{room.id(style)}")
}

pub fn rounds(tab: BrowserTab) -> List<Text> { tab.texts(css(".rounds > li")) }

pub fn falling(tab: BrowserTab) -> Text { tab.texts(css(".rounds ul strong")).join(", ") }
pub fn choices(tab: BrowserTab) -> List<Text> { tab.texts(css(".choices li")) }

// The offers in their order, by their fabrics' names. Each is from where it speaks of buying.
pub fn offers(tab: BrowserTab) -> Map<Text, Text> {
  rows = tab.texts(css(".offers li"))
  by_fabric = Map.of(rows, row => {
    fabric = row.cut_text(" Ask ").0.strip_prefix("Save ") else panic("an offer has a title")
    (Text(fabric), Text(row.cut_text(" buy ").1 else panic("an offer speaks of buying")))
  })

  expect by_fabric.size == rows.size  // No fabric is offered twice.
  by_fabric
}

pub fn buy(tab: BrowserTab, fabric: Str) { tab.click("Buy up to the minimum of {fabric}") }

pub fn also_drop(tab: BrowserTab, style: Str) {
  tab.type("Styles to drop", style)
  tab.click(role(:option, style))
}

// Says yes to the question, after asking for it if it isn't open yet.
pub fn drop(tab: BrowserTab) {
  if not tab.is_visible(role(:button, "Drop")) { tab.click(css("#cut button")) }
  tab.click("Drop")
}
