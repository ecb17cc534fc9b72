// A manager's screen for one exercise.
import router
import widgets/dialog
import widgets/tabs
import widgets/toasts
import ../../src/exercises
import ../../src/results
import ./browser_use
import ./exercise_buttons { ExerciseButtons }
import ./feature_list { FeatureList }
import ./layout { BackLink, Shell }
import ./lines { Line }
import ./load_table { LoadTable }
import ./manage_tabs { Section, manage_tabs }
import ./results_table { ResultsTable }
import ./tags { RoundBadge, StageBadge }
import ./try_out { TryOut }
import ./yard_rules_editor { Unsaved, YardRulesEditor }

view ManageScreen(id: Text, edit tab: Section? = none) at "/manage/{id}" in Shell {
  live setup = await Server.exercises.setup(id)
  live trainees = await Server.results.of_exercise(id)
  live sections = manage_tabs(@setup.stage, @tab, on.pick: @tab = value)

  // These are kept here so that they last while the loads are edited.
  var trial_lines = List<Line>()
  var unsaved: Unsaved? = none
  live at_risk = if @unsaved is some(edits) and edits.differs_from(@setup.yard_rules) {
    some(edits.lines)
  } else {
    none
  }

  // Once the sign-in has ended, whoever comes next mustn't be offered a way to stay on this screen.
  task keep_unsaved {
    run while not browser_use.has_ended and @at_risk is not none

    await router.ask_before_leaving("Leave without saving the yard's rules?")
  }

  // `ask_before_leaving` doesn't hear of a move that code makes.
  action duplicate() {
    skip if running

    given_up = copy @at_risk
    if given_up is not none {
      agreed = await dialog.confirm(
        "Copy without saving the yard's rules?",
        "The copy gets only what's saved, and your edits will be lost.",
        accept: "Discard and copy",
        decline: "Keep my edits",
        is_destructive: true,
      )
      if not agreed { return }
    }

    copy_id = await Server.exercises.duplicate(id)

    // Anything that was edited while the call was on its way stays.
    if @at_risk is not none and @at_risk != given_up {
      toasts.show("The copy is under Exercises. It doesn't have your edits.")
      return
    }

    toasts.show("You're now in the copy. Trainees won't see it until you open it.")
    router.push("/manage/{copy_id}")
  }

  <title>{@setup.details.title}</title>
  <BackLink href="/">"Exercises"</BackLink>
  <header>
    <hgroup>
      <div class="row">
        <h1>{@setup.details.title}</h1>
        <StageBadge stage={@setup.stage}/>
        <RoundBadge round={@setup.round}/>
      </div>
      <p class="briefing">{@setup.details.briefing}</p>
    </hgroup>
    <ExerciseButtons
      setup={@setup}
      is_started={@trainees.any(it => it.standing.versions > 0)}
      on.opened={@sections.follow_own_opening()}
      on.duplicate={duplicate()}
    />
  </header>
  <tabs.Tabs
    id="sections"
    aria-label="Sections"
    items={@sections.offered}
    selected={@sections.shown}
    on.select={@sections.pick(value)}
  >
    view label(listed) { {listed.label} }
  </tabs.Tabs>
  <tabs.Panel id="sections" class="stack">
    match @sections.shown {
      :trainees => <ResultsTable setup={@setup} trainees={@trainees}/>
      :loads => <div class="with-aside">
        <LoadTable setup={@setup} trainees={@trainees}/>
        <FeatureList setup={@setup}/>
      </div>
      :yard_rules => <YardRulesEditor setup={@setup} unsaved={edit @unsaved}/>
      :try_out => <TryOut setup={@setup} lines={edit @trial_lines}/>
    }
  </tabs.Panel>
}
