// What the server saves. Rows are held in memory, and each change is synced to a log on disk before
// the reply is sent.
import server/members
import server/private_rows { Private, Reader }
import server/saved_state
import server/store
import ../share/gate { Checklist, Features, Load }
import ../share/idle
import ../share/judging
import ../share/passing
import ../share/progress { Version }
import ./roles { Role }

part state/reading, state/writing, state/rules

// A form shows the message that follows each `where`.
pub type UserName = Text
  where not it.is_blank() and it.char_count() <= 100, "Enter a name of up to 100 characters."

pub type Title = Text
  where not it.is_blank() and it.char_count() <= 80, "Enter a title of up to 80 characters."

pub type Briefing = Text where it.char_count() <= 1_000, "Keep the briefing to 1,000 characters."

// What a trainee reads before they start.
pub data Details { title: Title, briefing: Briefing = "" }

// Trainees can't see a draft, and can only read an exercise that's closed.
pub type Stage = draft | open | closed

// `moves` counts its changes of stage and the rounds taken back, so that a late Close can't undo a
// newer Reopen, nor a late take-back a round that's been started again.
pub data Exercise {
  details: Details,
  features: Features = [],
  stage: Stage = :draft,
  moves: Int = 0,
  round: Int = 1,
}

pub type State {
  // By user id. Show these to others, and not email addresses.
  pub names: store.Table<Text, UserName> = store.Table(),
  pub exercises: store.Table<Text, Exercise> = store.Table(),  // by id

  // A draft's loads, and those in play, by exercise and id. They all belong to `managers`.
  pub loads: store.Table<(Text, Text), Private<Load>> = store.Table(),

  // The round that put a load in play, by the load's key. Those of round 1 aren't listed.
  pub load_rounds: store.Table<(Text, Text), Int> = store.Table(),

  // Loads that wait for the next round. They're kept apart, where the judge doesn't look.
  pub waiting: store.Table<(Text, Text), Private<Load>> = store.Table(),

  // By exercise.
  pub yard_rules: store.Table<Text, Private<Checklist>> = store.Table(),

  // By exercise, trainee and number. Each belongs to its trainee.
  pub versions: store.Table<(Text, Text, Int), Private<Version>> = store.Table(),
}

pub State is store.Tables

// The owner of every load, and of the yard's rules. It can't be mistaken for a user's id.
pub const managers = "managers"

pub const database = saved_state.Database<State>.new()

// Users sign in with an email address that they've shown is theirs. Their session is in a cookie.
pub const store_options: saved_state.Options = saved_state.Options {
  members: members.Options {
    token_transport: :cookie,
    idle_timeout: idle.timeout,
    names: :confirmed_emails,
    // Any admin can demote or disable another, so that one who leaves can be removed.
    top_role: Role.admin.rank(),
  },
}
