// Where an art director sets up a round, or changes its settings.
import editing { Draft }
import router
import text_search
import unicode
import widgets/combobox { MultiSelect, Option }
import ../../src/account
import ../../src/directing
import ../../src/rounds
import ../../src/rows { RoleList, RoleName, Setup, Thresholds }
import ./layout { Field, Shell }

const common_roles: List<Text> = [
  "Archer", "Assassin", "Bard", "Blacksmith", "Guard", "Healer", "Innkeeper", "Knight", "Mage",
  "Merchant", "Noble", "Priest", "Scholar", "Scout", "Thief", "Villain",
]

// `like` is the id of the round that this one follows, whose roles and thresholds it starts from.
view NewRoundScreen(like: Text? = none) at "/rounds/new" in Shell {
  live me = await Server.account.me()
  live all_rounds = await Server.rounds.list()
  live earlier = @all_rounds.first_where(round => round.id == like)
  var draft = Draft<Setup>.blank().preset((edit new) => {
    if @earlier is some(earlier) {
      new.roles.set(earlier.setup.roles)
      new.thresholds.set(earlier.setup.thresholds)
    } else {
      new.thresholds.set(Thresholds {})
    }
  })

  <title>"New round"</title>
  <h1>"New round"</h1>
  if not @me.is_director {
    <OnlyDirectors/>
    return
  }
  if @earlier is some(earlier) {
    <p class="brief">"This follows “{earlier.setup.title}”, so artists can mark their redraws."</p>
  }
  <form
    class="card setup"
    edits={edit @draft}
    key={1}
    on.submit={
      id = await Server.directing.create(@earlier?.id, form)
      form.reset()
      router.push("/rounds/{id}")
    }
  >
    <SetupFields setup={edit @draft}/>
    <footer>
      <button class="primary">"Create round"</button>
      <button type="button" on.click={router.push("/")}>"Cancel"</button>
    </footer>
  </form>
}

view SettingsScreen(id: Text) at "/rounds/{id}/settings" in Shell {
  live me = await Server.account.me()
  live round = await Server.rounds.one(id)
  var draft = Draft.of(@round.setup)

  <title>"Round settings"</title>
  <h1>"Round settings"</h1>
  if not @me.is_director {
    <OnlyDirectors/>
    return
  }
  <form
    class="card setup"
    edits={edit @draft}
    key={id}
    on.submit={
      await Server.directing.update(id, form)
      router.push("/rounds/{id}")
    }
  >
    <SetupFields setup={edit @draft}/>
    <footer>
      <button class="primary">"Save"</button>
      <button type="button" on.click={router.push("/rounds/{id}")}>"Cancel"</button>
    </footer>
  </form>
}

view OnlyDirectors() {
  <p class="alert">"Only an art director can set up a round."</p>
}

view SetupFields(edit setup: Draft<Setup>) {
  <Field label="Title" value={edit @setup.title} placeholder="Harbor town, second pass" required/>
  <div>
    <label>
      "Note for everyone"
      <textarea
        value={edit @setup.brief}
        placeholder="Where the wall is, and when you plan to close the round"
      ></textarea>
    </label>
  </div>
  <RolesField roles={edit @setup.roles}/>
  <fieldset>
    <legend>"What the results flag"</legend>
    <div class="columns">
      <div class="hinted">
        <Field
          label="Mix-ups each way"
          type="number"
          value={edit @setup.thresholds.times}
          required
        />
        <small>
          "Two sketches are a confused pair when each was given the other's role at least this many times."
        </small>
      </div>
      <div class="hinted">
        <Field
          label="Other roles for a magnet"
          type="number"
          value={edit @setup.thresholds.magnet_roles}
          required
        />
        <small>
          "A role is a magnet when this many other roles were each taken for it that often."
        </small>
      </div>
    </div>
  </fieldset>
}

view RolesField(edit roles: Draft<RoleList>) {
  var search = ""
  live chosen = @roles.map(role => as_option(role.text()))
  live offered = suggestions(unicode.trim(@search), @chosen).map(role => as_option(role))

  <div class="hinted" form-part={edit @roles}>
    <label for="roles">"Roles to choose from"</label>
    <MultiSelect
      id="roles"
      allows_custom={true}
      no_options=""
      chosen={@chosen}
      options={@offered}
      on.search={@search = value}
      on.change={
        @roles.clear()
        for option in value { editing.enter(edit @roles.add(), option.value) }
      }
    />
    <small>
      "Artists and guessers both choose from these. Type any role and press Enter. Add a few that nobody is drawing, so that the last sketch can't be guessed by elimination."
    </small>
  </div>
}

// Enter picks the first suggestion that isn't chosen yet, so that has to be what was typed.
fn suggestions(typed: Str, chosen: [Option]) -> List<Text> {
  if typed.is_empty() { return common_roles }
  if chosen.any(role => unicode.equals_no_case(role.value, typed)) { return [] }

  first = common_roles.first_where(role => unicode.equals_no_case(role, typed)) else typed
  [Text(first)] + common_roles.filter(role => role != first and text_search.contains(role, typed))
}

fn as_option(role: Str) -> Option { Option { value: role, label: role } }
