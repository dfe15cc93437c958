// The form for a new feature, or for renaming or deleting one.
import widgets/dialog
import ../rules/book { Feature, Kind }
import ../rules/ids { FeatureId }
import ../rules/reconcile { reconciled }
import ../rules/names { is_same_name, tidy }
import ../state/store { Question }

// A new feature has no id.
pub view FeatureDialog(id: FeatureId?, initial: Feature, on.close) {
  var name: Text = initial.name
  var kind = initial.kind
  live is_taken =
    store.book.features.any((other, it) => other != id and is_same_name(it.name, @name))

  var was = initial

  task follow_other_tabs {
    restart on initial

    (@name, @kind) =
      (reconciled(@name, @was.name, initial.name), reconciled(@kind, @was.kind, initial.kind))
    @was = initial
  }

  fn save() {
    feature = Feature { name: tidy(@name), kind: @kind }
    if feature.name.is_empty() or @is_taken { return }
    news = "{feature.name} saved."
    is_saved = if id is some(known) {
      store.change(news, book => book.set_feature(known, feature))
    } else {
      store.change(news, book => { book.add_feature(feature) })
    }

    if is_saved { on.close() }
  }

  action delete(known: FeatureId) {
    skip if running

    deals = store.book.deals.count((_, deal) => deal.feature == known)
    question = Question {
      title: "Delete {initial.name}?",
      detail: "This also deletes its {deals.with_noun("deal", "deals")}.",
      accept: "Delete feature",
    }

    news = "{initial.name} deleted."
    if await store.change_if_sure(question, news, book => book.remove_feature(known)) {
      await on.close()
    }
  }

  <dialog.AlertDialog aria-label="Feature" on.close={on.close()}>
    <form on.submit={save()}>
      <h2>
        if id is none { "A new feature" } else { {initial.name} }
      </h2>
      <label>"Title" <input maxlength="60" autofocus value={edit @name}/></label>
      if @is_taken {
        <p class="problem" role="status">"Another feature has that title."</p>
      }
      <label>
        "Kind"
        <select value={edit @kind}>
          for choice in Kind.all { <option value={choice.name}>{choice.label}</option> }
        </select>
      </label>
      <footer>
        if id is some(known) {
          <button type="button" class="ghost danger" on.click={delete(known)}>"Delete…"</button>
        }
        <button type="button" on.click={on.close()}>"Cancel"</button>
        <button class="primary" disabled={tidy(@name).is_empty() or @is_taken}>
          "Save feature"
        </button>
      </footer>
    </form>
  </dialog.AlertDialog>
}
