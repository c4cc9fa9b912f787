// Every fabric, with what's planned of it against its mill's minimum.
import calls
import icons { Icon }
import widgets/dialog
import ../../share/shortage
import ../../src/account
import ../../src/fabrics { ListedFabric }
import ./approvals { Approvals }
import ./fabric_forms { FabricEditor, NewFabric }
import ./figures { euros_and_cents, margin, meters, plus_surplus }
import ./garment { Garment, Swatch }
import ./gauge { Gauge }
import ./layout { Shell }
import ./what_if_screen { what_if_address }

view FabricsScreen() at "/fabrics" in Shell {
  live all_listed = await Server.fabrics.list()
  live is_director = await Server.account.is_director()
  var is_adding = false

  <title>"Fabrics"</title>
  <header>
    <hgroup>
      <h1>"Fabrics"</h1>
      <p>
        "What's planned of each, against the least that its mill will supply. The tightest come first."
      </p>
    </hgroup>
    if @is_director {
      <button class="primary" on.click={@is_adding = true}>
        <Icon name={icons.plus}/>"Add a fabric"
      </button>
    }
  </header>
  if @all_listed.is_empty() {
    <p class="empty">"There are no fabrics yet. The director adds them here."</p>
  }
  <div class="fabrics" tabindex="-1">
    for listed in @all_listed key listed.fabric.id {
      <FabricCard listed={listed} is_director={@is_director}/>
    }
  </div>
  if @is_adding { <NewFabric on.close={@is_adding = false}/> }
}

view FabricCard(listed: ListedFabric, is_director: Bool) {
  live details = listed.fabric.details
  live short_by = shortage.short_by(listed.styles.size, listed.spare)

  <article class="card" class.short={@short_by is not none}>
    <div class="title">
      <Swatch color={@details.color}/>
      <hgroup>
        <h2>{@details.name}</h2>
        <p>
          {@details.mill}
          if @details.price is some(price) { " · {euros_and_cents(price)} a meter" }
        </p>
      </hgroup>
      if is_director { <FabricButtons listed={listed}/> }
    </div>
    <Supply listed={listed}/>
    <Approvals listed={listed} short_by={@short_by} is_director={is_director}/>
    <ul>
      for style in listed.styles {
        <li>
          <Garment shape={style.shape} color={@details.color}/>
          <a href={what_if_address([style.id])}>{style.name}</a>
          <span class="number muted">{meters(style.length)}</span>
        </li>
      }
    </ul>
    if not listed.styles.is_empty() {
      <a href={what_if_address(listed.styles.map(style => style.id))}>
        "What if we give this fabric up?"
      </a>
    }
  </article>
}

view Supply(listed: ListedFabric) {
  ListedFabric { planned, surplus, spare, minimum, styles, .. } = listed

  <div class="supply">
    if styles.is_empty() {
      <p class="muted">"No style in the plan needs it. The minimum is {meters(minimum)}."</p>
    } else {
      <p>
        <span>"{meters(planned)} planned{plus_surplus(surplus)}"</span>
        <strong class.danger={spare < 0}>{margin(spare)}</strong>
      </p>
      <Gauge left={planned} surplus={surplus} minimum={minimum}/>
      <small class="muted">"The minimum is {meters(minimum)}."</small>
    }
  </div>
}

view FabricButtons(listed: ListedFabric) {
  live name = listed.fabric.details.name
  live decision = calls.deciding_on(listed.fabric)
  var is_editing = false

  <button class="ghost icon" aria-label="Edit {@name}" on.click={@is_editing = true}>
    <Icon name={icons.pencil}/>
  </button>
  if listed.may_remove {
    <button
      class="ghost icon"
      aria-label="Remove {@name}"
      on.click={
        if await dialog.confirm("Remove {@name}?", accept: "Remove", is_destructive: true) {
          await Server.fabrics.remove(@decision.seen)
        }
      }
    >
      <Icon name={icons.trash_2}/>
    </button>
  }
  if @is_editing {
    <FabricEditor fabric={listed.fabric} on.close={@is_editing = false}/>
  }
}
