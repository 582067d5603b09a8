// Choosing one's own team, and correcting someone else's.
import editing { Draft }
import text_search
import widgets/combobox { Combobox }
import widgets/dialog
import ../../src/people { Person }
import ../../src/teams

pub view TeamQuestion() {
  var typed = ""

  // allow(unchecked-edit): It's only shown to someone who has no team yet.
  <form class="card team-question" on.submit={await Server.teams.choose(form)}>
    <hgroup>
      <h2>"Which team are you on?"</h2>
      <p>
        "People only answer rounds with no work from their own team. Once you've chosen, only an art director can change it."
      </p>
    </hgroup>
    <div class="row">
      <div>
        <TeamField
          name="team"
          aria-label="Your team"
          placeholder="Choose or type a team"
          text={@typed}
          on.enter={@typed = value}
        />
      </div>
      <button class="primary">"Save team"</button>
    </div>
  </form>
}

pub view TeamDialog(person: Person, on.close) {
  var draft = Draft.of(person.team)

  <dialog.Dialog aria-label="Change team" on.close={on.close()}>
    <form
      edits={edit @draft}
      key={person.id}
      on.submit={
        await Server.teams.correct(person.id, form)
        on.close()
      }
    >
      <h2>"{person.name}'s team"</h2>
      <div form-part={edit @draft}>
        <TeamField
          aria-label="Their team"
          text={@draft.text()}
          on.enter={editing.enter(edit @draft, value)}
        />
      </div>
      <footer>
        <button class="primary">"Save"</button>
        <button type="button" on.click={on.close()}>"Cancel"</button>
      </footer>
    </form>
  </dialog.Dialog>
}

// Suggests the teams that already exist, so that one team doesn't end up with two names.
view TeamField(text: Str, on.enter: Text, ...Combobox) {
  live existing = Server.teams.list()
  live offered = (@existing else []).filter(team => text_search.contains(team, text))

  <Combobox
    text={text}
    options={@offered}
    no_options=""
    on.input={on.enter(value)}
    on.pick={on.enter(value)}
    ...
  >
    view row(team) { {team} }
  </Combobox>
}
