// What a visitor sees, beside the sign-in form.
import icons { Icon }
import ./sign_in { SignInForm }

pub view Welcome() {
  <main class="welcome">
    <div class="stack">
      <p class="name"><Icon name={icons.shield_check}/>"Proven Risk"</p>
      <p class="motto">"A promised fix lowers the score only once someone else has verified it."</p>
      <ol>
        <li><strong>"List"</strong>" the ways that your device could fail."</li>
        <li><strong>"Rate"</strong>" how serious and how likely each one is."</li>
        <li><strong>"Propose"</strong>" safeguards, and have a colleague test them."</li>
        <li><strong>"Compare"</strong>" what you've proven with what you've promised."</li>
      </ol>
    </div>
    <SignInForm/>
  </main>
}
