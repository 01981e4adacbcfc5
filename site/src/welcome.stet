// What a visitor sees, which is the idea of the app beside the form to sign in.
import icons { Icon }
import ./sign_in { SignInForm }

pub view Welcome() {
  <main class="welcome">
    <div class="stack pitch">
      <p class="row name"><Icon name={icons.hand}/>"Working Week"</p>
      <h1>"See what a meeting means for interpreting, before you book it."</h1>
      <p>
        "Sign language interpreters charge for a minimum period, and work in pairs once a stretch runs long. This calendar works that out for every time that you propose."
      </p>
      <Example
        widths={[30, 25]}
        caption="Two short meetings, side by side, share one interpreter and one fee."
      />
      <Example
        widths={[30, 25, 40]}
        caption="One more, with no break, and all three need a pair."
        needs_pair={true}
      />
    </div>
    <div class="card"><SignInForm/></div>
  </main>
}

view Example(widths: [Int], caption: Str, needs_pair: Bool = false) {
  <figure>
    <div class="stretch" aria-hidden="true">
      for i, width in widths key i { <span style.width="{width * 2}px"></span> }
      <Icon name={if needs_pair { icons.users } else { icons.user }}/>
    </div>
    <figcaption>{caption}</figcaption>
  </figure>
}
