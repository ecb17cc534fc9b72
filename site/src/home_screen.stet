// The first screen, which lists the exercises.
import icons { Icon }
import router
import ../../share/progress { Standing }
import ../../src/account
import ../../src/exercises
import ../../src/home { Card, Turnout }
import ../../src/state { Stage }
import ./details_forms { NewExerciseDialog }
import ./layout { Shell }
import ./standing_figures { StatusBadge }
import ./tags { RoundBadge, StageBadge }

view HomeScreen() at "/" in Shell {
  live is_manager = await Server.account.is_manager()
  live cards = await Server.home.cards()

  <title>"Exercises"</title>
  <header>
    <h1>"Exercises"</h1>
    if @is_manager { <ManagerButtons/> }
  </header>
  if @cards.is_empty() {
    <div class="empty">
      if @is_manager {
        <h2>"Set your first exercise"</h2>
        <p>
          "Describe some practice loads and give each your verdict, or add the sample to see how one looks."
        </p>
      } else {
        <h2>"No exercise is open yet"</h2>
        <p>"It will show here as soon as the manager opens one."</p>
      }
    </div>
  }
  <ul class="cards">
    for card in @cards { <ExerciseCard card={card}/> }
  </ul>
}

view ManagerButtons() {
  var is_creating = false

  <div class="row">
    <button
      class="ghost"
      on.click={
        id = await Server.exercises.create_sample()
        router.push("/manage/{id}")
      }
    >
      "Add the sample"
    </button>
    <button class="primary" on.click={@is_creating = true}>
      <Icon name={icons.plus}/>
      "New exercise"
    </button>
  </div>
  if @is_creating { <NewExerciseDialog on.close={@is_creating = false}/> }
}

view ExerciseCard(card: Card) {
  <li class="card exercise-card" class.is-open={card.stage == :open}>
    <h2>
      match card.summary {
        :own(_) => <a href="/exercises/{card.id}">{card.details.title}</a>
        :turnout(_) => <a href="/manage/{card.id}">{card.details.title}</a>
      }
    </h2>
    <p class="muted excerpt">{card.details.briefing}</p>
    <footer class="row">
      <RoundBadge round={card.round}/>
      match card.summary {
        :own(standing) => {
          <StatusBadge standing={standing}/>
          if card.stage == :closed { <StageBadge stage={card.stage}/> }
          if standing.status != :not_started {
            <span class="summary">{own_summary(standing)}</span>
          }
        }
        :turnout(turnout) => {
          <StageBadge stage={card.stage}/>
          <span class="summary">{turnout_summary(turnout, card.stage)}</span>
        }
      }
    </footer>
  </li>
}

fn own_summary(standing: Standing) -> Text {
  examples = standing.examples.with_noun("example", "examples")
  versions = standing.versions.with_noun("version", "versions")
  "{examples} {if standing.status == :passed { "needed" } else { "so far" }} · {versions}"
}

fn turnout_summary(turnout: Turnout, stage: Stage) -> Text {
  var loads = turnout.loads.with_noun("load", "loads")
  if turnout.waiting > 0 { loads.add(" and {turnout.waiting} waiting") }
  if stage == :draft {
    loads
  } else {
    "{loads} · {turnout.started} started · {turnout.passed} passed"
  }
}
