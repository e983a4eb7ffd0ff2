// A dialog that asks before it discards what's in its form, since Escape or a click beside it may
// be a slip.
import form_state
import widgets/dialog

pub view DraftDialog(
  label: Str,
  form_id: Str,
  question: Str,
  has_files: Bool = false,
  children: view(),
  on.close,
) {
  fn dismiss() {
    is_blank = not has_files and not form_state.is_dirty(form_id)
    if is_blank
        or await dialog.confirm(
          question,
          accept: "Discard it",
          decline: "Keep writing",
          is_destructive: true,
        ) {
      await on.close()
    }
  }

  <dialog.Dialog aria-label={label} on.close={await dismiss()}>children()</dialog.Dialog>
}
