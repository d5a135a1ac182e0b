// What a visitor sees in place of any screen that needs an account.
import ./lobby { HowToPlay }
import ./sign_in { SignInForm }

pub view Welcome() {
  <main class="flow">
    <div class="hero">
      <hgroup>
        <h1>
          <span>"Biggest "</span><span>"Oldest "</span><span class="on-tape">"Longest Hunt"</span>
        </h1>
        <p>
          "A scavenger hunt of superlatives, where the points are only yours until someone beats your find."
        </p>
      </hgroup>
      <SignInForm/>
    </div>
    <HowToPlay/>
  </main>
}
