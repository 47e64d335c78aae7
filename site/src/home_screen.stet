// The first screen: a way into a new summit, and the user's own.
import icons { Icon }
import ../../src/summits { Listing }
import ./layout { Shell }

view HomeScreen() at "/" in Shell {
  live listings = await Server.summits.mine()

  <header class="row">
    <h1>"Your summits"</h1>
    <a class="button primary end" href="/convene"><Icon name={icons.gavel}/>"Host a summit"</a>
  </header>
  if @listings.is_empty() {
    <p class="empty">
      "Your diary is empty. Host a summit, or ask a friend for the code to theirs."
    </p>
  }
  <ul class="summits">
    for listing in @listings { <SummitCard listing={listing}/> }
  </ul>
}

view SummitCard(listing: Listing) {
  <li class="card">
    <h3>{listing.title}</h3>
    <small class="muted">
      "Hosted by {listing.host} · {listing.delegate_count.with_noun("delegate", "delegates")}"
    </small>
  </li>
}
