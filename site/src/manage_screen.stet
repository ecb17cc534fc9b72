// A manager's screen for one exercise.
import widgets/tabs
import ../../src/exercises
import ../../src/results
import ./exercise_buttons { ExerciseButtons }
import ./feature_list { FeatureList }
import ./layout { BackLink, Shell }
import ./lines { Line }
import ./load_table { LoadTable }
import ./results_table { ResultsTable }
import ./tags { StageBadge }
import ./try_out { TryOut }

table Section | label: Str {
  trainees    | "Trainees"
  loads       | "Loads"
  try_out     | "Try it"
}

view ManageScreen(id: Text, edit tab: Section? = none) at "/manage/{id}" in Shell {
  live setup = await Server.exercises.setup(id)
  live trainees = await Server.results.of_exercise(id)
  live sections = Section.all.filter(it => it != :trainees or @setup.stage != :draft)
  live section = @sections.first_where(it => it == @tab) else @sections[0]
  var trial_lines = List<Line>()  // It's kept here so that it lasts while the loads are edited.

  <title>{@setup.details.title}</title>
  <BackLink href="/">"Exercises"</BackLink>
  <header>
    <hgroup>
      <div class="row"><h1>{@setup.details.title}</h1><StageBadge stage={@setup.stage}/></div>
      <p class="briefing">{@setup.details.briefing}</p>
    </hgroup>
    <ExerciseButtons setup={@setup} is_started={@trainees.any(it => it.standing.versions > 0)}/>
  </header>
  <tabs.Tabs
    id="sections"
    aria-label="Sections"
    items={@sections}
    selected={@section}
    on.select={@tab = value}
  >
    view label(listed) { {listed.label} }
  </tabs.Tabs>
  <tabs.Panel id="sections" class="stack">
    match @section {
      :trainees => <ResultsTable exercise_id={id} trainees={@trainees}/>
      :loads => <div class="with-aside">
        <LoadTable setup={@setup} trainees={@trainees}/>
        <FeatureList setup={@setup}/>
      </div>
      :try_out => <TryOut setup={@setup} lines={edit @trial_lines}/>
    }
  </tabs.Panel>
}
