// Where a trainee's edits are kept until they're run. That's their account's `:unsent` area, since
// `:local` is erased when the next person signs in. A sign-out has to erase them by hand.
import page

const prefix = "checklist "

pub fn key(exercise_id: Str) -> Text { "{prefix}{exercise_id}" }

// For someone who has chosen Sign out.
pub fn erase_and_sign_out() {
  for stored in keys_in(:unsent) { _ = Storage.set(:unsent, stored, none) }
  Server.sign_out("/")
}

// For ending the sign-in of someone who hasn't.
pub fn keep_and_end_sign_in() {
  move_from_local()
  Server.sign_out("/")
}

// Earlier builds kept them in `:local`. If storage is too full to copy one, it's left there.
pub fn move_from_local() {
  for stored in keys_in(:local) {
    if Storage.set(:unsent, stored, Storage.get(:local, stored)) {
      _ = Storage.set(:local, stored, none)
    }
  }
}

fn keys_in(area: page.StorageArea) -> List<Text> {
  Storage.keys(area).filter(stored => stored.starts_with(prefix))
}
