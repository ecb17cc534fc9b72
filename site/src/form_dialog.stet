// A dialog that doesn't lose what's been entered in its form.
import form_state
import widgets/dialog

// `form_id` is the id of the form that's in it.
pub view FormDialog(form_id: Str, label: Str, on.close, children: view()) {
  // Escape or a click outside may be a slip, as a press of Cancel isn't.
  action dismiss() {
    skip if running

    if form_state.is_dirty(form_id) {
      agreed = await dialog.confirm(
        "Discard what you've entered?",
        accept: "Discard",
        decline: "Keep editing",
        is_destructive: true,
      )
      if not agreed { return }
    }

    await on.close()
  }

  <dialog.Dialog aria-label={label} on.close={dismiss()}>children()</dialog.Dialog>
}

pub fn is_open() -> Bool { not Window.find("dialog form", "id").is_empty() }
