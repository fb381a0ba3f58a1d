// What a visitor sees: the idea of the game, beside the form to sign in or join.
import icons { Icon }
import ./sign_in { SignInForm }

pub view Welcome() {
  <main class="welcome">
    <div class="stack">
      <Icon name={icons.feather} class="emblem"/>
      <h1>"Guess the Next Chapter"</h1>
      <p class="lede">"You've always said that you saw it coming. Now you can prove it."</p>
      <ol>
        <li>
          <strong>"Back your theory."</strong> " Every serial gives you free points to spend."
        </li>
        <li>
          <strong>"Move the odds."</strong>
          " The questions are linked, so one guess shifts the rest."
        </li>
        <li>
          <strong>"Read on."</strong>
          " Each chapter settles something, and the standings show who knew."
        </li>
      </ol>
    </div>
    <SignInForm/>
  </main>
}
