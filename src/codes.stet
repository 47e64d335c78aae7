// A summit's code is both its id and its invitation, so it has to be hard to guess and easy to read
// aloud.
import clock { random_id }
import server/rate

// There are no vowels, which could spell something, and no digits that look like letters.
const alphabet = "BCDFGHJKMNPQRSTVWXZ34679"
const code_size = 8

// Every new summit needs a code, so this is where it's counted against its host's allowance.
pub fn draw(host_id: Str) -> Text {
  claim if succeeds { rate.spend(key: host_id, n: 1) returned true }

  var code = ""
  for _ in 0..code_size { code.push(alphabet[random_id(alphabet.size)]) }
  code
}
