// The dialogs in which a manager describes a load and gives it a verdict.
import editing { Draft }
import ../../share/gaps { Gap }
import ../../share/gate { Feature, Load, Verdict }
import ../../src/exercises { Setup }
import ../../src/loads
import ../../src/state { SavedLoad }
import ./form_dialog { FormDialog }
import ./layout { Field }
import ./tags { VerdictIcon }

// With a `gap`, the form starts with its features and the yard's verdict.
pub view NewLoadDialog(setup: Setup, gap: Gap? = none, on.close) {
  var draft = Draft<Load>.blank().preset((edit new) => if gap is some(taught) {
    new.features.set(taught.features)
    new.verdict.set(taught.wanted)
  })

  <FormDialog form_id="new-load" label="New load" on.close={on.close()}>
    <form
      id="new-load"
      edits={edit @draft}
      key={setup.id}
      on.submit={
        await Server.loads.add(setup.id, form)
        on.close()
      }
    >
      <h2>"New load"</h2>
      if setup.stage != :draft {
        <p class="muted">"It will wait, and judge nobody, until you start the next round."</p>
      }
      <LoadFields load={edit @draft} features={setup.features} on.cancel={on.close()}/>
    </form>
  </FormDialog>
}

pub view EditLoadDialog(setup: Setup, saved: SavedLoad, on.close) {
  var draft = Draft.of(saved.load)

  <FormDialog form_id="edit-load" label="Edit a load" on.close={on.close()}>
    <form
      id="edit-load"
      edits={edit @draft}
      key={saved.id}
      on.submit={
        await Server.loads.update(setup.id, saved.id, form)
        on.close()
      }
    >
      <h2>"Edit a load"</h2>
      <LoadFields load={edit @draft} features={setup.features} on.cancel={on.close()}/>
    </form>
  </FormDialog>
}

view LoadFields(edit load: Draft<Load>, features: [Feature], on.cancel) {
  // A tick can outlast its feature. It keeps a box, since dropping it would change the load unseen.
  live gone = @load.features.filter_map(it => it.value()).filter(name => not features.has(name))

  <Field
    label="Name"
    value={edit @load.name}
    placeholder="such as Kitchen strip-out"
    required
    autofocus
    autocomplete="off"
  />
  <fieldset>
    <legend>"What's in it?"</legend>
    <div class="choices" tabindex="-1">
      for feature in features + @gone {
        <label class="choice">
          <input type="checkbox" value={feature} checked={edit @load.features}/>
          if @gone.has(feature) { "{feature} (no longer a feature)" } else { {feature} }
        </label>
      }
    </div>
  </fieldset>
  <fieldset>
    <legend>"Your verdict"</legend>
    <div class="choices">
      for verdict in Verdict.all {
        <label class="choice verdict-{verdict.name}">
          <input type="radio" value={verdict.name} checked={edit @load.verdict}/>
          <VerdictIcon verdict={verdict}/>
          {verdict.label}
        </label>
      }
    </div>
  </fieldset>
  <label>
    "Reason"
    <textarea aria-label="Reason" value={edit @load.reason}></textarea>
    <small>"Optional. A trainee reads this only once the load is revealed to them."</small>
  </label>
  <footer>
    <button type="button" on.click={on.cancel()}>"Cancel"</button>
    <button class="primary">"Save"</button>
  </footer>
}
