// Scenes run the real main on a simulated network, disk and clock.
import smtp
import server/email_codes
import server/jobs
import server/mail
import server/members
import server/scenarios
import server/verbs { Verbs }
import ./helpers/accounts { invited }  // so that stet eval has it
import ./mail_settings

// Every scene's server has an admin, and a simulated mail relay.
fn scene_settings() -> List<Text> {
  [
    "ADMIN_EMAIL=admin@example.com",
    "ADMIN_PASSWORD=a-password",
    "SMTP={scenarios.mail_relay_address("smtp")}",
    "MAIL_FROM=app@example.com",
    "SITE_URL=https://app.example",
  ]
}

// Starts the server and runs a scene.
pub fn play(scene: fn()) {
  scenarios.run(main, settings: scene_settings().map(it => it[..]), scene)
}

// Runs a scene that begins while anyone could join. `upgrade` starts the real server on its data.
pub fn play_from_earlier(scene: fn()) {
  scenarios.run(earlier_or_main, settings: scene_settings().map(it => it[..]), scene)
}

pub fn upgrade() { scenarios.start(["UPGRADED=1"]) }

fn earlier_or_main() -> u8 {
  if settings.has("UPGRADED") { return main() }
  earlier_main() catch e { panic("the earlier server failed: {e}") }
  0
}

fn earlier_main() {
  with saved_state.Store = database.open(state.store_options) {
    people.add_first_admin()
    http.serve(
      "127.0.0.1",
      scenarios.port,
      routes.config(),
      routes.identify,
      backend.error_response,
      store: database.upkeep(),
      router => {
        routes.add(edit router)
        router.write("POST /earlier/mail_code/:name", mail_code)
        router.write("POST /earlier/join/:name", join)
        router.background(() => email_codes.send_codes(database, send_code))
      },
    )
  }
}

fn mail_code(_: http.Anyone<http.NoLimit>, request: http.Request, name: Text) -> http.Response {
  email_codes.request(request, "{name}@example.com", database)
  http.empty(204)
}

fn send_code(address: smtp.Address, code: Str) {
  mailer = mail_settings.mailer()
  message = smtp.Mail {
    sender: smtp.Mailbox { name: "", address: mailer.sender },
    to: [smtp.Mailbox { name: "", address }],
    subject: "Your code to join",
    text: "{code}\n",
  }

  with mail.Transport = mailer.relay { jobs.require_sent(mail.try_send("", message)) }
}

fn join(_: http.Anyone<http.NoLimit>, request: http.Request, name: Text) -> http.Response {
  login = members.Login("{name}@example.com", backend.Password("a-password"))
  members.sign_up(request, login, database, (draft, member) => {
    members.confirm_address(
      edit draft.tx,
      member.id,
      member.name,
      members.allowed_by_app(),
      database,
    )
    draft.state.names.insert(member.id, "Ann")
    http.empty(204)
  })
}
