// The warning that stays in sight while this tab has changes that aren't saved.
import widgets/dialog
import ../state/backups { download_backup }
import ../state/panel
import ../state/saving
import ../wording { unsaved_text }

pub view UnsavedWarning() {
  if not saving.is_unsaved { return }

  <div class="alert danger unsaved" role="alert">
    <p>{unsaved_text(saving.is_out_of_date)}</p>
    <button class="small" on.click={download_backup()}>"Download a backup"</button>
    if saving.is_out_of_date {
      <button class="small" on.click={go_on()}>"Go on from the saved book…"</button>
    }
  </div>
}

action go_on() {
  skip if running

  is_sure = await panel.may_close()
    and await dialog.confirm(
      "Go on from the saved book?",
      detail: "The unsaved changes in this tab will go. Undo can’t bring them back, and only a backup keeps them.",
      accept: "Discard and go on",
      is_destructive: true,
    )
  if is_sure { panel.go_on_from_saved() }
}
