// The first screen, which has every style in the collection.
import locale
import widgets/dialog
import ../../src/account
import ../../src/collection { Overview, StyleRow }
import ../../src/sample
import ../../src/worksheet
import ./board { Board }
import ./figures { Stat, meters, whole_euros }
import ./garment { Garment }
import ./layout { Shell }
import ./style_table { StyleTable }

type Arrangement = rails | list

view CollectionScreen(edit show: Arrangement = :rails) at "/" in Shell {
  live overview = await Server.collection.overview()
  live is_director = await Server.account.is_director()
  live is_sample = await Server.sample.is_loaded()
  live my_category = await Server.worksheet.mine()

  <title>"The collection"</title>
  <header>
    <hgroup>
      <h1>"The collection"</h1>
      <p>"Choose a style to see everything that would fall with it."</p>
    </hgroup>
    if not @overview.rails.is_empty() {
      <div class="segmented" role="group" aria-label="Show as">
        <button aria-pressed={@show is :rails} on.click={@show = :rails}>"Rails"</button>
        <button aria-pressed={@show is :list} on.click={@show = :list}>"Table"</button>
      </div>
    }
  </header>
  if @overview.rails.is_empty() {
    <Beginning is_director={@is_director}/>
  } else {
    if not @is_director and @my_category is none {
      <p class="alert">
        "You can look around, but the director hasn't given you a category to edit yet."
      </p>
    }
    <Totals rows={@overview.styles}/>
    <ShortFabrics overview={@overview}/>
    match @show {
      :rails => <Board overview={@overview}/>
      :list => <StyleTable rows={@overview.styles}/>
    }
  }
  if @is_sample { <SampleNotice is_director={@is_director}/> }
}

view Totals(rows: [StyleRow]) {
  live standing = rows.filter(row => row.status is not :dropped)
  live at_risk = rows.filter(row => row.status is :at_risk)
  live dropped = rows.filter(row => row.status is :dropped)

  <dl class="stats">
    <Stat
      label="Expected sales"
      figure={whole_euros(@standing.sum(row => row.sales))}
      detail={figures.pieces(@standing.sum(row => row.quantity))}
    />
    <Stat label="In the plan" figure={figures.styles(@standing.size)}/>
    <Stat
      label="At risk"
      figure={figures.styles(@at_risk.size)}
      detail={whole_euros(@at_risk.sum(row => row.sales))}
    />
    <Stat
      label="Dropped"
      figure={figures.styles(@dropped.size)}
      detail={whole_euros(@dropped.sum(row => row.sales))}
    />
  </dl>
}

view ShortFabrics(overview: Overview) {
  live shortfalls =
    overview.short_fabrics.map(it => "{it.name} is {meters(it.short_by)} below its minimum")

  if not @shortfalls.is_empty() {
    <p class="alert warning">
      <span>"{locale.list(@shortfalls)}. " <a href="/fabrics">"See the fabrics"</a></span>
    </p>
  }
}

view Beginning(is_director: Bool) {
  <div class="empty beginning">
    <div class="row">
      <Garment shape={:jacket} color={:rust}/>
      <Garment shape={:skirt} color={:rust}/>
      <Garment shape={:shirt} color={:ivory}/>
    </div>
    <h2>"The rails are empty"</h2>
    if is_director {
      <p>
        "Add the categories and the fabrics, and invite your merchandisers to enter their styles."
      </p>
      <div class="row">
        <a class="button primary" href="/team">"Set up the team"</a>
        <button on.click={await Server.sample.load()}>"Load a sample collection"</button>
      </div>
    } else {
      <p>"The director hasn't set up any categories yet."</p>
    }
  </div>
}

view SampleNotice(is_director: Bool) {
  fn remove() {
    counted = await Server.sample.added_styles()
    additions = if counted.is_empty() {
      "Nobody has added any styles to the sample."
    } else {
      "People have added {figures.styles(counted.size)} to the sample."
    }

    detail = "{additions} Removing it empties the plan: every category, fabric, style and cut goes, including any that people have added. Accounts stay."
    if await dialog.confirm(
      "Remove the sample?",
      detail: detail,
      accept: "Remove it all",
      is_destructive: true,
    ) {
      await Server.sample.remove(counted)
    }
  }

  <p class="muted">
    "This is the sample collection. Whatever is added to it goes when it's removed. "
    if is_director {
      <button class="link" on.click={await remove()}>"Remove the sample"</button>
    }
  </p>
}
