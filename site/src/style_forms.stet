// The dialogs in which a merchandiser adds a style or edits one.
import editing { Draft }
import text_search
import widgets/combobox { Option }
import ../../share/choice { Choice }
import ../../share/looks { Shape }
import ../../src/styles { StyleDetails }
import ../../src/worksheet { Line, Worksheet }
import ./form_parts { Field, FormButtons, FormDialog, with_point }
import ./garment { Garment }

pub view NewStyle(category_id: Text, sheet: Worksheet, on.close) {
  var draft = Draft<StyleDetails>.blank()

  <FormDialog title="New style" on.close={on.close()}>
    <form
      edits={edit @draft}
      key={category_id}
      on.submit={
        _ = await Server.styles.add(category_id, form)
        on.close()
      }
    >
      if sheet.is_sample {
        <p class="alert warning">"This style will go when the sample is removed."</p>
      }
      <StyleFields draft={edit @draft} fabrics={sheet.fabrics}/>
      <PartnerField partner_id={edit @draft.partner_id} choices={sheet.partners}/>
      <FormButtons submit="Add" on.cancel={on.close()}/>
    </form>
  </FormDialog>
}

pub view StyleEditor(line: Line, sheet: Worksheet, on.close) {
  var draft = Draft.of(line.details)
  live others = sheet.partners.filter(choice => choice.id != line.id)

  <FormDialog title="Edit style" on.close={on.close()}>
    <form
      edits={edit @draft}
      key={line.id}
      on.submit={
        await Server.styles.update(line.id, form)
        on.close()
      }
    >
      <StyleFields draft={edit @draft} fabrics={sheet.fabrics}/>
      <PartnerField partner_id={edit @draft.partner_id} choices={@others}/>
      <FormButtons submit="Save" on.cancel={on.close()}/>
    </form>
  </FormDialog>
}

view StyleFields(edit draft: Draft<StyleDetails>, fabrics: [Choice]) {
  <Field label="Name" value={edit @draft.name} required autofocus/>
  <fieldset class="tiles">
    <legend>"Sketch"</legend>
    for shape in Shape.all {
      <label title={shape.label}>
        <input
          type="radio"
          aria-label={shape.label}
          value={shape.name}
          checked={edit @draft.shape}
        />
        <Garment shape={shape} color={:sand}/>
      </label>
    }
  </fieldset>
  <div class="pair">
    <div>
      <label>
        "Fabric"
        <select value={edit @draft.fabric_id} required>
          <option value="">
            {if fabrics.is_empty() { "Ask the director to add one" } else { "Choose one" }}
          </option>
          for fabric in fabrics { <option value={fabric.id}>{fabric.name}</option> }
        </select>
      </label>
    </div>
    <Field
      label="Meters per piece"
      inputmode="decimal"
      value={edit @draft.meters_each}
      on.input={editing.enter(edit @draft.meters_each, with_point(value), shown: value)}
      required
    />
    <Field label="Wholesale price (€)" inputmode="numeric" value={edit @draft.price} required/>
    <Field label="Expected quantity" inputmode="numeric" value={edit @draft.quantity} required/>
  </div>
}

view PartnerField(edit partner_id: Draft<Text?>, choices: [Choice]) {
  var search = ""
  live options = choices.map(choice => Option { value: choice.id, label: choice.name })
  live matches = @options.filter(option => text_search.contains(option.label, @search))

  <div class="stack partner-field">
    <label for="partner">"Sold only with"</label>
    <combobox.SelectField
      id="partner"
      placeholder="Nothing, it sells by itself"
      value={edit @partner_id}
      options={@matches[..min(@matches.size, 100)]}
      saved={@options.first_where(option => option.value == @partner_id.text())}
      on.search={@search = value}
    />
    <small class="muted">"If that style falls, this one falls with it."</small>
  </div>
}
