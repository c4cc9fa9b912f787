// Where the director makes the cut that's being previewed.
import form_state
import icons { Icon }
import locale
import router
import widgets/dialog
import ../../share/chain { Chain }
import ../../share/values { Note }
import ../../src/cuts
import ./figures { euros, money }
import ./previewing { deciding_on_cut }
import ./rounds { purchases_of }

pub view CutForm(chain: Chain, decision: deciding_on_cut, edit written: Text) {
  live count = figures.styles(chain.losses().size)

  // A note that's already written is entered as if it were typed, so it lasts through a reload.
  task enter_note {
    if not @written.is_empty() { await form_state.enter("cut", "note", @written) }
  }

  fn cut(note: Note) {
    buying = if chain.purchases.is_empty() {
      ""
    } else {
      " It approves surplus: {purchases_of(chain)}"
    }

    detail = "That takes {euros(chain.sales())} of expected sales out of the plan.{buying} You can undo it later."
    if await dialog.confirm(
      "Drop {@count}?",
      detail: detail,
      accept: "Drop",
      is_destructive: true,
    ) {
      id = await Server.cuts.make(decision.seen(), note) catch error {
        if error.code == "changed_elsewhere" { decision.start_again() }
        fail error
      }

      router.replace("/decisions/{id}")
    }
  }

  <form id="cut" class="card" key={1} on.submit={await cut(form)}>
    <h2>"Your decision"</h2>
    <div>
      <label>
        "Note for the team"
        <textarea
          name="note"
          rows="2"
          placeholder="Optional"
          on.input={@written = value}
        ></textarea>
      </label>
    </div>
    <button class="primary"><Icon name={icons.scissors}/>"Cut, and drop {@count}"</button>
  </form>
}

// Says how the chain differs from the one that the person first saw, or last acknowledged.
pub view ChangeNotice(chain: Chain) {
  var read_chain = copy chain

  if chain != @read_chain {
    <div class="alert warning change" role="status">
      <p>
        <strong>"This has changed while you were looking. "</strong> {difference(
          @read_chain, chain,
        )}
      </p>
      <button class="small" on.click={@read_chain = chain}>"Got it"</button>
    </div>
  }
}

fn difference(before: Chain, now: Chain) -> Text {
  var sentences = List<Text>()
  (added, spared) = (only_in(now, before), only_in(before, now))
  if not added.is_empty() { sentences.push("It now also takes {locale.list(added)}.") }
  if not spared.is_empty() { sentences.push("It no longer takes {locale.list(spared)}.") }
  if now.sales() != before.sales() {
    sentences.push("The sales lost went from {euros(before.sales())} to {euros(now.sales())}.")
  }

  if now.cost() != before.cost() {
    sentences.push(
      "The cost of its surplus went from {money(before.cost())} to {money(now.cost())}."
    )
  }

  if sentences.is_empty() {
    "The same styles fall, but some details differ."
  } else {
    sentences.join(" ")
  }
}

fn only_in(chain: Chain, other: Chain) -> List<Text> {
  others = Set.of(other.losses().map(loss => loss.id))
  chain.losses().filter(loss => not others.has(loss.id)).map(loss => loss.name)
}
