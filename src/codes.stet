// A summit's code is both its id and its invitation, so it has to be hard to guess and easy to read
// aloud.
import calls
import clock { random_id }
import server/rate

// There are no vowels, which could spell something, and no digits that look like letters.
const alphabet = "BCDFGHJKMNPQRSTVWXZ34679"
const code_size = 8

// Summits are kept for good, so one account mustn't be able to fill the server with them. This is
// enough for a game every five minutes, all day and all night.
const hosting = rate.Rate { name: "summits", n: 300, per: 24h }

// Every new summit needs a code, so this is where it's counted against its host's allowance.
pub fn draw(host_id: Str) -> Text {
  claim if succeeds { rate.spend(key: host_id, n: 1) returned true }

  if not rate.spend(hosting, host_id, 1) {
    fail calls.invalid("You've hosted {hosting.n} summits in a day. Try again tomorrow.")
  }

  var code = ""
  for _ in 0..code_size { code.push(alphabet[random_id(alphabet.size)]) }
  code
}
