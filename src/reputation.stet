// The score, which is added up from the rulings and, at the end, any prizes.
import ./rulings { Ruling, Verdict }

pub const starting_reputation = 10
const prize_per_invention = 2

// What a speaker wins from each challenger.
table speakers_gain(verdict: Verdict) -> Int {
  :accepted => 0
  :upheld   => 1
  :exposed  => -1
}

pub fn change(ruling: Ruling, delegate_id: Str) -> Int {
  spec is_speaker = delegate_id == ruling.turn.speaker_id
  spec stakes = ruling.challenger_ids.size
  spec is_challenger = not is_speaker and ruling.challenger_ids.has(delegate_id)
  claim if is_speaker and ruling.verdict is :upheld { result == stakes }
  claim if is_speaker and ruling.verdict is :exposed { result == -stakes }
  claim if is_challenger and ruling.verdict is :upheld { result == -1 }
  claim if is_challenger and ruling.verdict is :exposed { result == 1 }

  claim result == points_won(ruling, delegate_id)

  // Nobody wins or loses a point that wasn't staked.
  claim if ruling.verdict is :accepted or not (is_speaker or is_challenger) { result == 0 }

  gain = speakers_gain(ruling.verdict)
  if delegate_id == ruling.turn.speaker_id { return gain * ruling.challenger_ids.size }
  if ruling.challenger_ids.has(delegate_id) { -gain } else { 0 }
}

pub fn of(rulings: [Ruling], delegate_id: Str) -> Int {
  claim result == score(rulings, delegate_id)

  starting_reputation + rulings.sum(ruling => change(ruling, delegate_id))
}

// `payee_ids` has an author once for each invention that they're paid for.
pub fn prize(payee_ids: [Text], delegate_id: Str) -> Int {
  prize_per_invention * payee_ids.count(id => id == delegate_id)
}

pub fn total(rulings: [Ruling], payee_ids: [Text], delegate_id: Str) -> Int {
  claim result == score(rulings, delegate_id) + 2 * payee_ids.count(id => id == delegate_id)

  of(rulings, delegate_id) + prize(payee_ids, delegate_id)
}

// Returns those of the contenders who have the best total.
pub fn leaders(rulings: [Ruling], payee_ids: [Text], contender_ids: [Text]) -> List<Text> {
  claim every id: Text {
    result.has(id)
      == (contender_ids.has(id) and every rival in contender_ids {
        total(rulings, payee_ids, rival) <= total(rulings, payee_ids, id)
      })
  }

  best = contender_ids.map(id => total(rulings, payee_ids, id)).max() else return []
  contender_ids.filter(id => total(rulings, payee_ids, id) == best)
}

// ## What the claims mean

// Each challenge moves one point between its challenger and the speaker.
pub spec fn points_won(ruling: Ruling, delegate_id: Str) -> Int {
  to_speaker = match ruling.verdict {
    :accepted => 0
    :upheld => 1
    :exposed => -1
  }

  if delegate_id == ruling.turn.speaker_id { return to_speaker * ruling.challenger_ids.size }
  if ruling.challenger_ids.has(delegate_id) { -to_speaker } else { 0 }
}

pub spec fn score(rulings: [Ruling], delegate_id: Str) -> Int {
  10 + rulings.sum(ruling => points_won(ruling, delegate_id))
}
