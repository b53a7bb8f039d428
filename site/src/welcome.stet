// What a visitor sees: the sign-in form, and what the app is for.
import icons { Icon }
import ./rule_screen { Playground, RuleSteps }
import ./sign_in { SignInForm }

pub view Welcome() {
  <main class="flow">
    <div class="welcome">
      <div class="stack">
        <p class="wordmark"><Icon name={icons.scale}/>"Evenhand"</p>
        <h1>"Ask for what you need."</h1>
        <p class="muted">
          "When the factory runs short, every distributor's allotment rises evenly. If you're rationed, doubling your order won't get you one case more."
        </p>
      </div>
      <SignInForm/>
    </div>
    <RuleSteps/>
    <Playground/>
  </main>
}
