import server/scenarios { served_routes }
import ./main { play }

// A proof covers only the calls that it makes. So if this fails for a new export, prove it in
// secrecy.stet or write_secrecy.stet before you list it. server_time needs no proof, since it isn't
// given the data.
test "the game has no route that the proofs of secrecy leave out" with scenarios {
  play(() => {
    // These are for accounts, apart from "live", by which Stet has a page run its queries again.
    others = ["account/", "people/", "reset/", "session", "sign_out", "live"]
    exports =
      served_routes().filter_map(route => route.1.strip_prefix("/_calls/").map(it => Text(it)))
    expect exports.filter(it => not others.any(start => it.starts_with(start))).sorted() == [
      "chamber/server_time", "chamber/visit", "floor/adjourn", "floor/put_out", "floor/respond",
      "floor/translate", "floor/walk_out", "lobby/begin", "lobby/cancel", "lobby/change_terms",
      "lobby/give_up_seat", "lobby/take_seat", "lobby/unseat", "rematch/call", "summits/convene",
      "summits/mine",
    ]
  })
}
