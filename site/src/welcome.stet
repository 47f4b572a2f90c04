// What a visitor sees in place of any screen that needs an account.
import ./example { ExamplePipe }
import ./sign_in { SignInForm }

pub view Welcome() {
  <main class="flow">
    <div class="with-aside">
      <div class="stack">
        <h1>"Whose Stretch of Sewer"</h1>
        <p class="muted">
          "The pipe from your house to the street is partly yours, and partly the county's. See what our camera found, which feet are yours, and what it costs to fix them while our trench is open."
        </p>
        <ExamplePipe gap={10} whose="Yours"/>
      </div>
      <SignInForm/>
    </div>
  </main>
}
