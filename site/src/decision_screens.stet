// The record of the director's cuts, and of any that were undone.
import widgets/dialog
import ../../src/account
import ../../src/cuts { Decision }
import ./chain_words { cut_names, purchases_sentence }
import ./figures { euros_and_cents, signed, whole_euros }
import ./garment { Garment }
import ./layout { Shell }
import ./rounds { Rounds }
import ./threads { Threads }

view DecisionsScreen() at "/decisions" in Shell {
  live decisions = await Server.cuts.history()

  <title>"Decisions"</title>
  <hgroup><h1>"Decisions"</h1><p>"Every cut, with its chain as the director saw it."</p></hgroup>
  if @decisions.is_empty() { <p class="empty">"Nothing has been cut yet."</p> }
  <ul class="list decisions">
    for decision in @decisions { <DecisionRow decision={decision}/> }
  </ul>
}

view DecisionRow(decision: Decision) {
  live losses = decision.chain.losses()

  <li>
    <div>
      <a href="/decisions/{decision.id}">{cut_names(decision.chain)}</a>
      if decision.undone is not none { " " <span class="badge">"Undone"</span> }
      <small>{signed(decision.made)}</small>
      if not decision.chain.purchases.is_empty() {
        <small>"With {euros_and_cents(decision.chain.cost())} of surplus"</small>
      }
      if not decision.note.is_blank() { <q>{decision.note}</q> }
    </div>
    <span class="sketches wide-only">
      for loss in @losses[..min(@losses.size, 10)] {
        <Garment shape={loss.shape} color={loss.color}/>
      }
    </span>
    <span class="number">
      {whole_euros(decision.chain.sales())} <small>{figures.styles(@losses.size)}</small>
    </span>
  </li>
}

view DecisionScreen(id: Text) at "/decisions/{id}" in Shell {
  live decision = await Server.cuts.one(id)
  live is_director = await Server.account.is_director()
  live chain = @decision.chain
  live count = figures.styles(@chain.losses().size)

  fn undo() {
    withdrawing = if @chain.purchases.is_empty() { "" } else { ", and withdraws the cut's surplus" }
    detail = "That brings back {@count}{withdrawing}. Any that comes back to a short fabric will be marked at risk."
    if await dialog.confirm("Undo this cut?", detail: detail, accept: "Undo") {
      await Server.cuts.undo(id)
    }
  }

  <title>"We dropped {cut_names(@chain)}"</title>
  <header>
    <hgroup>
      <h1>"We dropped " <em>{cut_names(@chain)}</em></h1>
      <p>
        "{@count} and {whole_euros(@chain.sales())} of expected sales. Cut by {signed(@decision.made)}."
      </p>
    </hgroup>
    if @is_director and @decision.undone is none {
      <button on.click={await undo()}>"Undo this cut"</button>
    }
  </header>
  if @decision.undone is some(undoing) {
    <p class="alert success">"This cut was undone by {signed(undoing)}."</p>
  }
  if not @chain.purchases.is_empty() {
    <p class="alert purchases">"This cut approved surplus: {purchases_sentence(@chain)}"</p>
  }
  if not @decision.note.is_blank() { <blockquote>{@decision.note}</blockquote> }
  if @chain.rounds.size > 1 { <Threads chain={@chain}/> }
  <section><h2>"Round by round"</h2><Rounds chain={@chain}/></section>
}
