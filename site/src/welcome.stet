// What someone sees until they've signed in and been let in.
import icons { Icon }

pub view Welcome(children: view()) {
  <main class="welcome">
    <div class="stack">
      <p class="name"><Icon name={icons.puzzle}/>"Cover My Shift"</p>
      <p class="pitch">"Nobody has to take the whole shift."</p>
      <div class="example" aria-hidden="true">
        <span class="helper-1">"Sam"<small>"9 – 12"</small></span>
        <span class="helper-0">"You"<small>"12 – 2"</small></span>
        <span class="helper-2">"Priya"<small>"2 – 5"</small></span>
      </div>
      <p class="muted">
        "Post a shift you can't make. Coworkers each offer a few hours, the pieces join into a relay, and a manager approves it."
      </p>
    </div>
    children()
  </main>
}

pub view WaitingRoom() {
  task live { await Server.follow_changes() }

  <div class="card stack sign-in">
    <h1>"You're nearly in"</h1>
    <p>"Ask your manager to let you in. The board will appear here as soon as they have."</p>
    <button on.click={Server.sign_out("/")}>"Sign out"</button>
  </div>
}
