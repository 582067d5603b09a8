// Where a colleague chooses a role for every number.
import calls { CallError }
import icons { Icon }
import ../../src/guessing { Answer }
import ../../src/rows { Remark, RoleList }
import ../../src/sketches { Card, Pin }
import ./paper { Paper }

pub view Questionnaire(roles: RoleList, cards: List<Card>, answers: List<Answer>) {
  <section>
    <hgroup>
      <h2>"Who is each of these?"</h2>
      <p>
        "Go with your first impression. A role may fit several sketches, or none. The results will show your reasons, but not your name."
      </p>
    </hgroup>
    <ol class="board questions">
      for card in cards key card.pin.id {
        <Question
          card={card}
          roles={roles}
          saved={answers.first_where(answer => answer.number == card.pin.number)}
        />
      }
    </ol>
    <AnswersSoFar numbers={cards.map(card => Int(card.pin.number))} answers={answers}/>
  </section>
}

// What's been typed as each sketch's reason and isn't saved yet, by the sketch's id.
var unsaved = Map<Text, Remark>()

// Closing a tab doesn't count as leaving its field, so a pause in the typing saves it too. This is
// at the top of the file so that it goes on after the questionnaire has gone.
action save_reason(pin: Pin, typed: Text, delay: Duration) {
  restart if running for pin

  reason = Remark.of(typed) else return
  @unsaved[pin.id] = reason
  await sleep(delay)
  await Server.guessing.explain(pin, reason) catch error {
    _ = @unsaved.swap_remove(pin.id)
    fail CallError { ..error, message: "{error.message} You had typed: “{reason}”" }
  }

  _ = @unsaved.swap_remove(pin.id)
}

view Question(card: Card, roles: RoleList, saved: Answer?) {
  live number = card.pin.number

  // A choice shows at once, and goes back if the server refuses it.
  live chosen = Server.guessing.choose.pending_for(card.pin).map(args => Text(args.role))
    else (saved?.role else "")
  live reason = @unsaved.get(card.pin.id).map(typed => Text(typed)) else (saved?.reason else "")

  <li class="card question" id="question-{@number}" tabindex="-1">
    <Paper card={card}/>
    <div class="answer">
      <fieldset>
        <legend><h3>"No. {@number}"</h3></legend>
        <div class="choices">
          for role in roles {
            <label class="choice">
              <input
                type="radio"
                name="role-{@number}"
                aria-label="Number {@number} is {role}"
                checked={role == @chosen}
                on.change={Server.guessing.choose(card.pin, role)}
              />
              {role}
            </label>
          }
        </div>
      </fieldset>
      <input
        aria-label="Why, for number {@number}"
        placeholder="What made you think so? (optional)"
        maxlength="200"
        disabled={@chosen == ""}
        value={@reason}
        on.input={save_reason(card.pin, value, 1s)}
        on.change={save_reason(card.pin, value, 0s)}
      />
    </div>
  </li>
}

// This counts only what the server has saved, so it never says "done" too early.
view AnswersSoFar(numbers: List<Int>, answers: List<Answer>) {
  live next = numbers.first_where(number => not answers.any(answer => answer.number == number))

  <div class="card panel progress" class.done={@next is none}>
    if @next is some(number) {
      <div class="so-far">
        <p role="status">
          <strong>"{answers.size} of {numbers.size} answered."</strong>
          " They only count once you've done them all."
        </p>
        <progress aria-label="Answered" value={answers.size} max={numbers.size}></progress>
      </div>
      <button
        on.click={
          Window.scroll_to("question-{number}")
          Window.focus("question-{number}")
        }
      >
        "Go to No. {number}"
      </button>
    } else {
      <p role="status">
        <Icon name={icons.circle_check}/>
        <strong>" All {numbers.size} answers are in."</strong>
        " You can change them until the round closes."
      </p>
      <a class="button" href="/">"Back to rounds"</a>
    }
  </div>
}
