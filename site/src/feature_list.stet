// An exercise's features, which a manager can change.
import icons { Icon }
import ../../share/gate { Feature }
import ../../src/exercises { Setup }
import ../../src/features
import ./form_dialog { FormDialog }
import ./layout { Field }
import ./tags { FeatureTag }

pub view FeatureList(setup: Setup) {
  var renaming: Feature? = none

  <section class="stack features">
    <hgroup>
      <h2>"Features"</h2>
      <p>"What can be seen from the gate. Trainees build their rules from these."</p>
    </hgroup>
    <ul tabindex="-1">
      for feature in setup.features {
        <li>
          <FeatureTag feature={feature}/>
          if setup.stage == :draft {
            <FeatureButtons
              exercise_id={setup.id}
              feature={feature}
              on.rename={@renaming = feature}
            />
          }
        </li>
      }
    </ul>
    if setup.stage == :draft { <NewFeatureForm exercise_id={setup.id}/> }
  </section>
  if @renaming is some(feature) {
    <RenameDialog exercise_id={setup.id} feature={feature} on.close={@renaming = none}/>
  }
}

view FeatureButtons(exercise_id: Text, feature: Feature, on.rename) {
  <button class="ghost icon small end" aria-label="Rename {feature}" on.click={on.rename()}>
    <Icon name={icons.pencil}/>
  </button>
  <button
    class="ghost icon small"
    aria-label="Remove {feature}"
    on.click={await Server.features.remove(exercise_id, feature)}
  >
    <Icon name={icons.x}/>
  </button>
}

view NewFeatureForm(exercise_id: Text) {
  <form
    class="row"
    on.submit={
      await Server.features.add(exercise_id, form)
      form.reset()
    }
  >
    <div>
      <input name="name" aria-label="New feature" placeholder="such as glass" autocomplete="off"/>
    </div>
    <button aria-label="Add feature">"Add"</button>
  </form>
}

view RenameDialog(exercise_id: Text, feature: Feature, on.close) {
  <FormDialog form_id="rename-feature" label="Rename a feature" on.close={on.close()}>
    // allow(unchecked-edit): the call has the old name, and is refused if that has changed.
    <form
      id="rename-feature"
      on.submit={
        await Server.features.rename(exercise_id, feature, form)
        on.close()
      }
    >
      <h2>"Rename “{feature}”"</h2>
      <Field label="New name" name="name" value={feature} autofocus autocomplete="off"/>
      <footer>
        <button type="button" on.click={on.close()}>"Cancel"</button>
        <button class="primary">"Rename"</button>
      </footer>
    </form>
  </FormDialog>
}
