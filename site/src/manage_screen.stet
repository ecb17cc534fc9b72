// A manager's screen for one exercise.
import icons { Icon }
import ../../src/exercises
import ./details_forms { DetailsDialog }
import ./feature_list { FeatureList }
import ./layout { BackLink, Shell }
import ./load_table { LoadTable }

view ManageScreen(id: Text) at "/manage/{id}" in Shell {
  live setup = await Server.exercises.setup(id)
  var is_describing = false

  <title>{@setup.details.title}</title>
  <BackLink href="/">"Exercises"</BackLink>
  <header>
    <hgroup>
      <h1>{@setup.details.title}</h1>
      <p class="briefing">{@setup.details.briefing}</p>
    </hgroup>
    <button on.click={@is_describing = true}><Icon name={icons.pencil}/>"Edit"</button>
  </header>
  <div class="with-aside">
    <LoadTable setup={@setup}/>
    <FeatureList setup={@setup}/>
  </div>
  if @is_describing {
    <DetailsDialog setup={@setup} on.close={@is_describing = false}/>
  }
}
