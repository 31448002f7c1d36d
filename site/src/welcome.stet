// What a visitor sees.
import ./sign_in { SignInForm }

pub view Welcome() {
  <main>
    <div class="lamplight">
      <h1>"Viewing Hours"</h1>
      <p class="subtitle">"for works returned to Benin City"</p>
      <p>
        "Every hour of light fades a delicate work a little. So each has a yearly allowance, with a portion kept for the community's custodians. Reserve a viewing, and see what it would use."
      </p>
    </div>
    <div class="entrance"><SignInForm/></div>
  </main>
}
