// A trainee's screen for one exercise.
import ../../src/practice
import ./layout { BackLink, Shell }
import ./workbench { Workbench }

view PracticeScreen(id: Text) at "/exercises/{id}" in Shell {
  live sheet = await Server.practice.sheet(id)

  <title>{@sheet.details.title}</title>
  <BackLink href="/">"Exercises"</BackLink>
  <header>
    <hgroup>
      <h1>{@sheet.details.title}</h1>
      <p class="briefing">{@sheet.details.briefing}</p>
    </hgroup>
  </header>
  if @sheet.is_open {
    <Workbench key={id} sheet={@sheet}/>
  } else {
    <p class="alert">"The manager has closed this exercise, so nothing more can be run."</p>
  }
}
