// What someone sees before they've signed in, or before the studio has any rounds.
import icons { Icon }
import ./layout { app_name }
import ./sign_in { SignInForm }

pub view Welcome() {
  <main class="flow">
    <div class="welcome">
      <div class="pitch">
        <h1>"{app_name}?"</h1>
        <p>
          "Find out whether colleagues read your characters as you meant them, and which ones get mistaken for each other."
        </p>
        <div class="board line-up" aria-hidden="true">
          <Suspect icon={icons.heart_pulse} guess="Healer?"/>
          <Suspect icon={icons.wand_sparkles} guess="Mage?"/>
          <Suspect icon={icons.coins} guess="Merchant?"/>
        </div>
      </div>
      <SignInForm/>
    </div>
    <HowItWorks/>
  </main>
}

view Suspect(icon: icons.Drawing, guess: Str) {
  <div class="suspect"><Icon name={icon}/>{guess}</div>
}

pub view HowItWorks() {
  <ol class="how">
    <li class="card">
      <Icon name={icons.pin}/>
      <h2>"Artists pin"</h2>
      <p>
        "An art director sets up a round. Artists number their sketches, and say in secret which role each is meant to suggest."
      </p>
    </li>
    <li class="card">
      <Icon name={icons.eye}/>
      <h2>"Colleagues guess"</h2>
      <p>"People from other teams look at the wall, and choose a role for every number."</p>
    </li>
    <li class="card">
      <Icon name={icons.arrow_left_right}/>
      <h2>"Everyone finds out"</h2>
      <p>
        "Closing the round shows what read as intended, and which characters were mistaken for each other."
      </p>
    </li>
  </ol>
}
