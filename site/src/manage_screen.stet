// A manager's screen for one exercise.
import ../../src/exercises
import ./exercise_buttons { ExerciseButtons }
import ./feature_list { FeatureList }
import ./layout { BackLink, Shell }
import ./load_table { LoadTable }
import ./tags { StageBadge }

view ManageScreen(id: Text) at "/manage/{id}" in Shell {
  live setup = await Server.exercises.setup(id)

  <title>{@setup.details.title}</title>
  <BackLink href="/">"Exercises"</BackLink>
  <header>
    <hgroup>
      <div class="row"><h1>{@setup.details.title}</h1><StageBadge stage={@setup.stage}/></div>
      <p class="briefing">{@setup.details.briefing}</p>
    </hgroup>
    <ExerciseButtons setup={@setup}/>
  </header>
  <div class="with-aside">
    <LoadTable setup={@setup}/>
    <FeatureList setup={@setup}/>
  </div>
}
