// What a visitor sees: the idea in one example, beside the form to sign in.
import icons { Icon }
import ./sign_in { SignInForm }

pub view Welcome() {
  <main class="welcome">
    <div class="pitch">
      <Icon name={icons.footprints} class="logo"/>
      <h1>"My Size in That"</h1>
      <p>
        "Tell the club which shoes fit you, and get your size in the ones that you haven't tried."
      </p>
      <div
        class="example"
        role="img"
        aria-label="If you wear a 9, and clubmates go up a half, try a 9½."
      >
        <div class="bib"><b>"9"</b>"Your pair"</div>
        <div class="step">"Clubmates go up ½"</div>
        <div class="bib"><b>"9½"</b>"Your next"</div>
      </div>
    </div>
    <SignInForm/>
  </main>
}
