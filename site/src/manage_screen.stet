// A manager's screen for one exercise.
import widgets/tabs
import ../../src/exercises
import ../../src/results
import ./exercise_buttons { ExerciseButtons }
import ./feature_list { FeatureList }
import ./layout { BackLink, Shell }
import ./lines { Line }
import ./load_table { LoadTable }
import ./manage_tabs { Section, manage_tabs }
import ./results_table { ResultsTable }
import ./tags { RoundBadge, StageBadge }
import ./try_out { TryOut }
import ./unsaved_yard_rules { AskBeforeLeaving, Unsaved }
import ./yard_rules_editor { YardRulesEditor }

view ManageScreen(id: Text, edit tab: Section? = none) at "/manage/{id}" in Shell {
  live setup = await Server.exercises.setup(id)
  live trainees = await Server.results.of_exercise(id)
  live sections = manage_tabs(@setup.stage, @tab, on.pick: @tab = value)

  // These are kept here so that they last while the loads are edited.
  var trial_lines = List<Line>()
  var unsaved: Unsaved? = none
  live at_risk = unsaved_yard_rules.at_risk(@unsaved, @setup.yard_rules)

  <title>{@setup.details.title}</title>
  if @at_risk is not none { <AskBeforeLeaving/> }
  <BackLink href="/">"Exercises"</BackLink>
  <header>
    <hgroup>
      <div class="row">
        <h1>{@setup.details.title}</h1>
        <StageBadge stage={@setup.stage}/>
        <RoundBadge round={@setup.round}/>
      </div>
      <p class="briefing">{@setup.details.briefing}</p>
    </hgroup>
    <ExerciseButtons
      setup={@setup}
      is_started={@trainees.any(it => it.standing.versions > 0)}
      at_risk={() => @at_risk}
      on.opened={@sections.follow_own_opening()}
    />
  </header>
  <tabs.Tabs
    id="sections"
    aria-label="Sections"
    items={@sections.offered}
    selected={@sections.shown}
    on.select={@sections.pick(value)}
  >
    view label(listed) { {listed.label} }
  </tabs.Tabs>
  <tabs.Panel id="sections" class="stack">
    match @sections.shown {
      :trainees => <ResultsTable setup={@setup} trainees={@trainees}/>
      :loads => <div class="with-aside">
        <LoadTable setup={@setup} trainees={@trainees}/>
        <FeatureList setup={@setup}/>
      </div>
      :yard_rules => <YardRulesEditor setup={@setup} unsaved={edit @unsaved}/>
      :try_out => <TryOut setup={@setup} lines={edit @trial_lines}/>
    }
  </tabs.Panel>
}
