// Where the director makes the cut that's being previewed.
import form_state
import icons { Icon }
import router
import widgets/dialog
import ../../share/chain { Chain }
import ../../share/values { Note }
import ../../src/cuts
import ./chain_words { purchases_sentence }
import ./figures { whole_euros }
import ./previewing { deciding_on_cut }

pub view CutForm(chain: Chain, decision: deciding_on_cut, edit written: Text) {
  live count = figures.styles(chain.losses().size)

  // A note that's already written is entered as if it were typed, so it lasts through a reload.
  task enter_note {
    if not @written.is_empty() { await form_state.enter("cut", "note", @written) }
  }

  fn cut(note: Note) {
    buying = if chain.purchases.is_empty() {
      ""
    } else {
      " It approves surplus: {purchases_sentence(chain)}"
    }

    detail = "That takes {whole_euros(chain.sales())} of expected sales out of the plan.{buying} You can undo it later."
    if await dialog.confirm(
      "Drop {@count}?",
      detail: detail,
      accept: "Drop",
      is_destructive: true,
    ) {
      id = await Server.cuts.make(decision.seen(), note) catch error {
        if error.code == "changed_elsewhere" { decision.report_refusal() }
        fail error
      }

      router.replace("/decisions/{id}")
    }
  }

  <form id="cut" class="card" key={1} on.submit={await cut(form)}>
    <h2>"Your decision"</h2>
    <div>
      <label>
        "Note for the team"
        <textarea
          name="note"
          rows="2"
          placeholder="Optional"
          on.input={@written = value}
        ></textarea>
      </label>
    </div>
    <button class="primary"><Icon name={icons.scissors}/>"Cut, and drop {@count}"</button>
  </form>
}

pub view ChangeNotice(decision: deciding_on_cut) {
  if decision.warning is some(warning) {
    <div class="alert warning change" role="status">
      <p><strong>"This has changed while you were looking. "</strong> {warning}</p>
      <button class="small" on.click={decision.acknowledge()}>"Got it"</button>
    </div>
  }
}
