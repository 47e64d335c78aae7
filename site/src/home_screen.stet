// The first screen: a way into a new summit, and the user's own.
import icons { Icon }
import locale
import router
import ../../src/chamber
import ../../src/summits { Listing, Progress }
import ./how_to_play { HowToPlay }
import ./layout { Shell }
import ./wording { and_list }

view HomeScreen() at "/" in Shell {
  live listings = await Server.summits.mine()

  <header class="row">
    <h1>"Your summits"</h1>
    <JoinForm/>
    <a class="button primary" href="/convene"><Icon name={icons.gavel}/>"Host a summit"</a>
  </header>
  if @listings.is_empty() {
    <p class="empty">
      "Your diary is empty. Host a summit, or ask a friend for the code to theirs."
    </p>
  }
  <ul class="summits">
    for listing in @listings { <SummitCard listing={listing}/> }
  </ul>
  <h2>"How to play"</h2>
  <HowToPlay/>
}

view JoinForm() {
  action join(typed_code: Text) {
    skip if running

    code = typed_code.trim().upper_ascii().replace(" ", "")

    // Asking first keeps a mistyped code on the screen, beside the reason.
    _ = await Server.chamber.visit(code)
    router.push("/summits/{code}")
  }

  <form class="join row" on.submit={join(form)}>
    <input
      name="typed_code"
      aria-label="Summit code"
      placeholder="Summit code"
      autocomplete="off"
      autocapitalize="characters"
      required
    />
    <button>"Join"</button>
  </form>
}

view SummitCard(listing: Listing) {
  <li>
    <a class="card stack" href="/summits/{listing.code}">
      <span class="badge {badge(listing.progress).0}">{badge(listing.progress).1}</span>
      <h3>{listing.title}</h3>
      <p>{and_list(listing.delegates)}</p>
      <small class="muted">{locale.date_time(listing.convened_at)}</small>
    </a>
  </li>
}

// Gives its class and its text.
table badge(progress: Progress) -> (Literal, Str) {
  :your_move => ("danger", "Your move")
  :under_way => ("primary", "Under way")
  :gathering => ("primary", "Gathering")
  :won       => ("warning", "You won")
  :over      => ("muted", "Over")
}
