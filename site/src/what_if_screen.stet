// The preview of a cut: what would fall, why, and who would feel it.
import page { Window }
import router
import text_search
import widgets/combobox { Option }
import ../../share/chain { Chain }
import ../../src/account
import ../../src/what_if { Preview }
import ./chain_words { cut_names, purchases_sentence }
import ./cut_form { ChangeNotice, CutForm }
import ./figures { Stat, pieces, whole_euros }
import ./layout { Shell }
import ./offer_list { OfferList }
import ./previewing
import ./rounds { Rounds }
import ./threads { Threads }
import ./what_if_aside { Survivors, Tolls }

pub fn what_if_address(style_ids: [Text], buy_ids: [Text] = []) -> Href {
  if style_ids.is_empty() { "/" } else { "/what-if/{joined(style_ids, buy_ids)}" }
}

// An address has the styles to drop, and then the fabrics to buy, each of which has this mark.
const buy_mark = "buy-"

fn joined(style_ids: [Text], buy_ids: [Text]) -> Text {
  (style_ids + buy_ids.map(id => "{buy_mark}{id}")).join(",")
}

fn styles_in(ids: Str) -> List<Text> {
  ids.split(',').list().filter(id => not id.starts_with(buy_mark)).map(id => Text(id))
}

fn fabrics_in(ids: Str) -> List<Text> {
  ids.split(',').list().filter_map(id => id.strip_prefix(buy_mark).map(rest => Text(rest)))
}

// The director's note, on its way to the preview of what was just chosen.
data CarriedNote { ids: Text, text: Text, is_from_ways: Bool }

var carried_note: CarriedNote? = none

// The styles and fabrics are in the path, so choosing others starts a new preview, and isn't taken
// for a change to this one.
view WhatIfScreen(ids: Text) at "/what-if/{ids}" in Shell {
  live preview = await Server.what_if.preview(styles_in(ids), fabrics_in(ids))
  live is_director = await Server.account.is_director()
  live chain = @preview.chain
  live decision = previewing.deciding_on_cut(@chain)
  var note: Text = if @carried_note is some(carried) and carried.ids == ids {
    carried.text
  } else {
    ""
  }

  fn choose(style_ids: [Text], buy_ids: [Text], is_from_ways: Bool = false) {
    @carried_note = CarriedNote { ids: joined(style_ids, buy_ids), text: @note, is_from_ways }
    router.replace(what_if_address(style_ids, buy_ids))
  }

  task arrive {
    is_from_ways = @carried_note is some(carried) and carried.ids == ids and carried.is_from_ways
    @carried_note = none

    // The rounds may have another height now, and on a phone they're above the ways to break them.
    if is_from_ways {
      _ = await Window.next_frame()
      Window.focus("ways")
      Window.scroll_into_view("ways")
    }
  }

  if @chain.rounds.is_empty() {
    <title>"No longer in the plan"</title>
    <h1>"That's no longer in the plan"</h1>
    <p>"It may have just been dropped or removed. " <a href="/decisions">"See the decisions"</a></p>
  } else {
    <title>"If we drop {cut_names(@chain)}"</title>
    <header>
      <hgroup>
        <h1>"If we drop " <em>{cut_names(@chain)}</em></h1>
        <p>{summary(@chain)}</p>
      </hgroup>
      <StylePicker preview={@preview} on.choose={choose(value, fabrics_in(ids))}/>
    </header>
    <ChangeNotice decision={@decision}/>
    <Losses preview={@preview}/>
    if not @chain.purchases.is_empty() {
      <p class="alert purchases">"This cut would approve surplus: {purchases_sentence(@chain)}"</p>
    }
    if @chain.rounds.size > 1 { <Threads chain={@chain}/> }
    <div class="with-aside">
      <section><h2>"Round by round"</h2><Rounds chain={@chain}/></section>
      <aside>
        if not @preview.offers.is_empty() or not @preview.chosen_fabrics.is_empty() {
          <OfferList
            preview={@preview}
            is_director={@is_director}
            on.choose={choose(styles_in(ids), value, is_from_ways: true)}
          />
        }
        if @is_director {
          <CutForm chain={@chain} decision={@decision} written={edit @note}/>
        } else {
          <p class="alert">"This is only a preview. The director decides what to drop."</p>
        }
        <Tolls tolls={@preview.tolls}/>
        if not @preview.survivors.is_empty() { <Survivors fabrics={@preview.survivors}/> }
      </aside>
    </div>
  }
}

fn summary(chain: Chain) -> Text {
  others = chain.knock_on().size
  if others == 0 { return "Nothing else would fall." }
  rounds = (chain.rounds.size - 1).with_noun("round", "rounds")
  "{others.with_noun("other style", "other styles")} would fall, in {rounds}."
}

view StylePicker(preview: Preview, on.choose: List<Text>) {
  var search = ""
  live chosen =
    preview.chain.cut_styles().map(style => Option { value: style.id, label: style.name })
  live offered = preview.standing
    .filter(style => text_search.contains(style.name, @search))
    .map(style => Option { value: style.id, label: style.name })

  <div class="style-picker">
    <combobox.MultiSelect
      aria-label="Styles to drop"
      placeholder="Add another style"
      chosen={@chosen}
      options={@offered[..min(@offered.size, 100)]}
      on.search={@search = value}
      on.change={on.choose(value.map(option => option.value))}
    />
  </div>
}

view Losses(preview: Preview) {
  live chain = preview.chain

  <dl class="stats">
    <Stat
      label="Styles lost"
      figure="{@chain.losses().size}"
      detail="of {preview.standing.size} in the plan"
    />
    <Stat
      label="Sales lost"
      figure={whole_euros(@chain.sales())}
      detail="of {whole_euros(preview.planned_sales)} expected"
    />
    <Stat
      label="Lost beyond the cut"
      figure={whole_euros(@chain.knock_on().sum(loss => loss.sales))}
      detail={pieces(@chain.knock_on().sum(loss => loss.quantity))}
    />
    <Stat label="Fabrics that fall short" figure="{@chain.shortfalls().size}"/>
  </dl>
}
