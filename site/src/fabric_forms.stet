// The dialogs in which the director adds a fabric or edits one.
import editing { Draft }
import ../../share/looks { Color }
import ../../src/fabrics { FabricDetails, SavedFabric }
import ./form_parts { Field, FormButtons, FormDialog, with_point }
import ./garment { Swatch }

pub view NewFabric(on.close) {
  var draft = Draft<FabricDetails>.blank()

  <FormDialog title="New fabric" on.close={on.close()}>
    <form
      edits={edit @draft}
      key={1}
      on.submit={
        _ = await Server.fabrics.add(form)
        on.close()
      }
    >
      <FabricFields draft={edit @draft}/>
      <FormButtons submit="Add" on.cancel={on.close()}/>
    </form>
  </FormDialog>
}

pub view FabricEditor(fabric: SavedFabric, on.close) {
  var draft = Draft.of(fabric.details)

  <FormDialog title="Edit fabric" on.close={on.close()}>
    <form
      edits={edit @draft}
      key={fabric.id}
      on.submit={
        await Server.fabrics.update(fabric.id, form)
        on.close()
      }
    >
      <FabricFields draft={edit @draft}/>
      <FormButtons submit="Save" on.cancel={on.close()}/>
    </form>
  </FormDialog>
}

view FabricFields(edit draft: Draft<FabricDetails>) {
  <Field label="Name" value={edit @draft.name} required autofocus/>
  <div class="pair">
    <Field label="Mill" value={edit @draft.mill} required/>
    <Field label="Minimum (meters)" inputmode="numeric" value={edit @draft.minimum} required/>
    <Field
      label="Price per meter (€)"
      inputmode="decimal"
      placeholder="Optional"
      value={edit @draft.price}
      on.input={editing.enter(edit @draft.price, with_point(value), shown: value)}
    />
  </div>
  <fieldset class="tiles">
    <legend>"Color"</legend>
    for color in Color.all {
      <label title={color.label}>
        <input
          type="radio"
          aria-label={color.label}
          value={color.name}
          checked={edit @draft.color}
        />
        <Swatch color={color}/>
      </label>
    }
  </fieldset>
}
