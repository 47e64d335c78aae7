# Notes

One game is called a *summit*.

## Open questions
The brief leaves these open. Each says what the app does today.

### To settle before a release
Each of these lets someone spoil a game.
- **May a host who is playing end the summit and still win?** Yes, at any moment. So they can stop while they lead, or drop their own bluff before it's ruled on. Instead, a summit that's ended early could have no winner, or its host could be unable to win it.
- **What if someone never answers or responds?** The summit waits, with no time limit, and nobody can move for them or put them out. They can walk out, or the host can end the summit. Walking out forfeits, so a losing host can stall until the leader leaves, and win with the worse reputation. Instead, the table could put out someone who has been silent for a set time.
- **Do letters that only look alike count as the same?** No. A speaker can have "soup" accepted with a Cyrillic "о", and whoever later answers with the ordinary "soup" is exposed if challenged. Instead, listeners could be told when an answer isn't on the list, or answers could be limited to the list.
- **Can a host keep someone out?** No. Someone whose seat was taken away can sit down again at once, so the host has to cancel and send a new code. Instead, a removal could be final.
- **May anyone join, and are summits kept for good?** Yes to both. One account can add only 300 summits a day, but someone with many accounts can still fill the server, which stops all play. Instead, joining could need an invitation, or old summits could expire.

### Others
- **Can a phrasebook entry be replaced?** Yes. If a word comes up again and a different answer goes unchallenged, that is its meaning from then on.
- **Does an answer that survives a challenge enter the phrasebook?** No, only one that nobody challenged does. The word already means that, so no later ruling differs.
- **Can someone with no reputation left still stake a point?** Yes. Reputation can fall below zero, so nobody sits out.
- **May the original meanings ever be shown?** Once the summit is over, its members see those of the words that were ruled on. Who was taught what is never shown.
- **What if the last listeners walk out instead of responding?** The answer is ruled on at once. If nobody had challenged it, it enters the phrasebook, even if nobody accepted it. The summit then ends and no point moves, so that shows only in the final phrasebook, minutes and count of inventions.

## Rules that always hold
### Who may see and do what
- A visitor can only sign in, create an account or reset a password.
- Anyone who is signed in can host a summit. With a summit's code, they see its title, its host and whether a seat is free, and can take one. They see nothing else of it. Staff and admins are no different.
- A summit's host and delegates see its list of meanings, who is seated, the word and the answer on the floor, who has responded, the rulings, the phrasebook and everyone's reputation.
- Only the host can change a summit's terms, begin it, end it early, cancel it or call a rematch. The host learns no more of the language than any delegate.
- Nobody is seated by someone else, or twice. Only the host can take someone else's seat away.

### Secrets
- Nobody ever sees the words that someone else was taught.
- Nobody sees an original meaning that they weren't taught until the summit is over, or which word a later turn will bring.
- Nobody sees how someone else responded until the ruling.

### Play
- Once a summit has begun, its terms, its seats, its language and what each delegate was taught don't change.
- What a delegate is taught agrees with the original meanings.
- Turns come as they were dealt. None is played twice, or skipped while its speaker is at the table.
- Unless its host ends it early, a summit goes on until nobody at the table has a turn left, or fewer than two remain.
- Only the delegate who was handed the word can translate it, and they can't take their answer back.
- Each other delegate responds once, for themselves, and can't take it back.
- A ruling waits for the response of every delegate who is still at the table, apart from the speaker, and no longer.
- An answer that nobody challenges enters the phrasebook, and is the word's meaning from then on.
- A challenge is judged against the phrasebook if the word is there, and against the original meaning otherwise.
- Each challenger wins a point from a speaker who was wrong, and loses one to a speaker who was right. Reputation moves in no other way.
- A ruling is never changed or removed, and a summit that's over stays over.
- Of those still at the table, the best reputation wins. A tie is shared.

## Other rules
- A summit has 2 to 8 delegates, 8 to 40 different meanings of up to 60 characters, and 1 to 5 rounds. Each delegate speaks once a round, in the order that they sat down.
- The host starts with a seat, and can give it up to watch. They can't begin while they're changing the terms.
- Everyone starts with 10 reputation, and is taught 4 words. Two delegates may be taught the same word.
- A speaker is as likely to be handed a word that they were taught as one that they weren't. After the first round, one turn in five brings back an earlier word instead. Words also come back, even in the first round, once those of the kind that was drawn have all been dealt.
- An answer is one of the listed meanings, or the speaker's own words. Capitals, invisible characters, curly or straight quotation marks, and the kind or number of spaces between words don't count when it's judged, but spelling does, so "ice cream" isn't "icecream".
- An answer, a listed meaning, a title or a name is saved without its invisible characters, apart from those that shape emoji and letters. One with nothing to see counts as blank.
- A challenge that succeeds doesn't reveal the right meaning.
- A delegate who walks out can watch, but can't come back or win, and their turns are skipped. An answer or a challenge that they've already made still counts. The summit ends when fewer than two are left, once any answer on the floor has been ruled on.
- If the host ends a summit early, the turn on the floor is dropped, and reputations stand.
- A summit can only be canceled before it begins.
- An account can host 300 summits in any 24 hours. Canceled ones count, and so does each press of a host's rematch button. A restart resets the count.
- The first screen lists up to 60 of someone's summits, with those that aren't over first. An older one still opens by its link.
- A rematch can only be called once a summit is over. It has the same terms and a new language. Only its host is seated until the others choose to join.
