// A dialog that doesn't lose what's been entered in its form.
import form_state
import widgets/dialog

var open_count = 0

pub live is_any_open = @open_count > 0

// `form_id` is the id of the form that's in it.
pub view FormDialog(form_id: Str, label: Str, on.close, children: view()) {
  task count_as_open {
    @open_count += 1
    on_exit(() => @open_count -= 1)
    await sleep(forever)
  }

  // Escape or a click outside may be a slip, as a press of Cancel isn't.
  action dismiss() {
    skip if running

    if form_state.is_dirty(form_id) {
      agreed = await dialog.confirm(
        "Discard what you've entered?",
        accept: "Discard",
        decline: "Keep editing",
        is_destructive: true,
      )
      if not agreed { return }
    }

    await on.close()
  }

  <dialog.Dialog aria-label={label} on.close={dismiss()}>children()</dialog.Dialog>
}
