// The warning that stays in sight while this tab has changes that it can't save.
import widgets/dialog
import ../state/panel
import ../state/store
import ./book_dialog { download_backup }

pub view UnsavedWarning() {
  if not store.is_out_of_date { return }

  <div class="alert danger unsaved" role="alert">
    <p>
      "This tab’s book is out of date, since another tab has saved. It may miss a clash, and can’t be changed. Its own changes aren’t saved, so download a backup."
    </p>
    <button class="small" on.click={download_backup()}>"Download a backup"</button>
    <button class="small" on.click={go_on()}>"Go on from the saved book…"</button>
  </div>
}

action go_on() {
  skip if running

  is_sure = await panel.may_close() and await dialog.confirm(
    "Go on from the saved book?",
    detail: "The unsaved changes in this tab will go. Undo can’t bring them back, and only a backup keeps them.",
    accept: "Discard and go on",
    is_destructive: true,
  )
  if not is_sure { return }

  // The other tab may have given something else an id that's open here.
  panel.reset()
  store.go_on_from_saved()
}
