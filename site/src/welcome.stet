// What a visitor sees in place of any screen that needs an account.
import router
import ./rules_screen { Example, Rules }
import ./sign_in { SignInForm }

pub view Welcome() {
  <main class="flow welcome">
    <hgroup>
      <h1>"Jam Roll Words"</h1>
      <p>"Roll your words into a cake with your friends, and slice new ones out of it."</p>
    </hgroup>
    <div class="halves">
      <div class="stack">
        if router.segments().first() == "join" {
          <p class="alert primary">
            "You've been invited to a game. Sign in or create an account to take your seat."
          </p>
        }
        <SignInForm/>
      </div>
      <Example/>
    </div>
    <details><summary>"How to play"</summary><Rules/></details>
  </main>
}
