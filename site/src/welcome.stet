// What a visitor sees, and the three steps that a new trainee needs to know.
import icons { Icon }
import ./sign_in { SignInForm }

pub view Welcome() {
  <main class="welcome">
    <div class="stack">
      <Icon name={icons.barrel} class="emblem"/>
      <h1>"Find the Planted Error"</h1>
      <p class="muted">
        "Practice stock ledgers for trainee distillery clerks. No two copies have the same mistakes."
      </p>
      <p class="specimen" aria-hidden="true">
        <span>"From the still house"</span>
        <span><del>"2,936.00"</del> " " <ins>"2,396.00"</ins></span>
      </p>
    </div>
    <SignInForm/>
  </main>
}

pub view HowItWorks() {
  <section>
    <h2>"How it works"</h2>
    <ol class="steps">
      <li>
        <b>"Check each line"</b>
        "Compare its date, direction, name, cask, litres and strength with its slip. The slip is always right."
      </li>
      <li>
        <b>"Flag and correct"</b>
        "A catch takes both the right line and the right correction. The sums add up even when a line is wrong."
      </li>
      <li>
        <b>"Hand it in"</b>
        "Your marks are saved as you go. Once you hand in, you see what you caught, what you missed and any false alarms."
      </li>
    </ol>
  </section>
}
