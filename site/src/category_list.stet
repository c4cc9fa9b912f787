// The director's list of categories, and the form that adds or edits one.
import calls
import editing { Draft }
import icons { Icon }
import widgets/dialog
import ../../src/categories { CategoryDetails, ListedCategory }
import ../../src/people { Person }
import ./form_parts { Field, FormButtons, FormDialog }

pub view CategoryList(listed: [ListedCategory], everyone: [Person]) {
  var is_adding = false

  <section>
    <header>
      <hgroup>
        <h2>"Categories"</h2>
        <p>"Only the person who looks after a category can edit its styles."</p>
      </hgroup>
      <button on.click={@is_adding = true}><Icon name={icons.plus}/>"Add a category"</button>
    </header>
    if listed.is_empty() {
      <p class="empty">"There are no categories yet. Add one, such as Jackets or Knitwear."</p>
    }
    <ul class="list categories">
      for category in listed { <CategoryRow category={category} everyone={everyone}/> }
    </ul>
    if @is_adding {
      <NewCategory everyone={everyone} on.close={@is_adding = false}/>
    }
  </section>
}

view CategoryRow(category: ListedCategory, everyone: [Person]) {
  live name = category.details.name
  live decision = calls.deciding_on(category)
  var is_editing = false

  <li tabindex="-1">
    <div>
      {@name}
      <small class.warning={category.merchandiser is none}>
        {category.merchandiser else "Nobody looks after this yet"}
      </small>
    </div>
    <button class="small" aria-label="Edit {@name}" on.click={@is_editing = true}>"Edit"</button>
    <button
      class="ghost small"
      aria-label="Remove {@name}"
      on.click={
        if await dialog.confirm("Remove {@name}?", accept: "Remove", is_destructive: true) {
          await Server.categories.remove(@decision.seen)
        }
      }
    >
      "Remove"
    </button>
    if @is_editing {
      <CategoryEditor category={category} everyone={everyone} on.close={@is_editing = false}/>
    }
  </li>
}

view NewCategory(everyone: [Person], on.close) {
  var draft = Draft<CategoryDetails>.blank()

  <FormDialog title="New category" on.close={on.close()}>
    <form
      edits={edit @draft}
      key={1}
      on.submit={
        _ = await Server.categories.add(form)
        on.close()
      }
    >
      <CategoryFields draft={edit @draft} everyone={everyone}/>
      <FormButtons submit="Add" on.cancel={on.close()}/>
    </form>
  </FormDialog>
}

view CategoryEditor(category: ListedCategory, everyone: [Person], on.close) {
  var draft = Draft.of(category.details)

  <FormDialog title="Edit category" on.close={on.close()}>
    <form
      edits={edit @draft}
      key={category.id}
      on.submit={
        await Server.categories.update(category.id, form)
        on.close()
      }
    >
      <CategoryFields draft={edit @draft} everyone={everyone}/>
      <FormButtons submit="Save" on.cancel={on.close()}/>
    </form>
  </FormDialog>
}

view CategoryFields(edit draft: Draft<CategoryDetails>, everyone: [Person]) {
  <Field label="Name" value={edit @draft.name} required autofocus/>
  <div>
    <label>
      "Looked after by"
      <select value={edit @draft.merchandiser_id}>
        <option value="">"Nobody yet"</option>
        // People choose their own names, so only the address says who someone is.
        for person in everyone {
          <option value={person.id}>
            "{person.email} ({person.name})"
            if person.is_disabled { " (disabled)" }
          </option>
        }
      </select>
    </label>
  </div>
}
