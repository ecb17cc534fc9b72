// A manager's screen for one trainee's work in one exercise.
import ../../share/gaps { Gap }
import ../../share/gate { Load, Rule }
import ../../share/judging
import ../../share/progress
import ../../src/exercises
import ../../src/results
import ./example_list { ExampleCards }
import ./gap_table { GapTable }
import ./layout { BackLink, Shell }
import ./load_dialogs { NewLoadDialog }
import ./standing_figures { StandingFigures, StatusBadge }
import ./tags { RoundBadge }
import ./version_history { VersionHistory }

view ManageTraineeScreen(
  id: Text,
  trainee_id: Text,
) at "/manage/{id}/trainees/{trainee_id}" in Shell {
  live setup = await Server.exercises.setup(id)
  live work = await Server.results.of_trainee(id, trainee_id)
  live standing = progress.standing(@work.versions, @setup.round)
  var adding: Gap? = none  // It's kept here so that a trainee's new version doesn't close the form.

  <title>"{@work.name}: {@setup.details.title}"</title>
  <BackLink href="/manage/{id}">{@setup.details.title}</BackLink>
  <header class="with-figures">
    <div class="row">
      <h1>{@work.name}</h1>
      <RoundBadge round={@setup.round}/>
      <StatusBadge standing={@standing}/>
    </div>
    <StandingFigures standing={@standing}/>
  </header>
  if @work.versions.is_empty() {
    <p class="empty">"{@work.name} hasn't run a checklist in this exercise."</p>
  } else {
    <VersionHistory heading="Versions" versions={@work.versions} round={@setup.round}>
      view more(version) {
        judged_on = @setup.loads.filter(saved => saved.round <= version.round)
        <AllMistakes rules={version.rules} loads={judged_on.map(saved => saved.load)}/>
        if version.has_passed() {
          <GapTable setup={@setup} rules={version.rules} on.add={@adding = value}/>
        }
      }
    </VersionHistory>
  }
  if @adding is some(gap) {
    <NewLoadDialog setup={@setup} gap={gap} on.close={@adding = none}/>
  }
}

// The trainee was shown only one of these.
view AllMistakes(rules: [Rule], loads: [Load]) {
  live wrong = loads.filter(load => judging.outcome(rules, load) != :right)

  <div class="stack all-mistakes">
    <hgroup>
      <h3>"Right on {loads.size - @wrong.size} of {loads.size.with_noun("load", "loads")}"</h3>
      if not @wrong.is_empty() {
        <p>"Only managers see this score, and all that the version got wrong."</p>
      }
    </hgroup>
    <ExampleCards loads={@wrong} rules={rules}/>
  </div>
}
