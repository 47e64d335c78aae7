# Notes

One game is called a *summit*.

## Rules that always hold
### Who may see and do what
- A visitor can only sign in, create an account or reset a password.
- Anyone who is signed in can host a summit. With a summit's code, they see its title, its host and whether a seat is free, and can take one. They see nothing else of it. Staff and admins are no different.
- A summit's host and delegates see its list of meanings, who is seated, the word and the answer on the floor, who has responded, who holds a challenge card, the rulings, the phrasebook and everyone's reputation.
- Only the host can change a summit's terms, begin it, end it early, cancel it or call a rematch. The host learns no more of the language than any delegate.
- Nobody is seated by someone else, or twice. Only the host can take someone else's seat away.
- Someone whom the host has removed never has a seat in that summit again. Nobody else is barred, and the host never is.
- Nobody is put out unless the summit is waiting for their move, and has been for at least five minutes.
- Only the host or a delegate who is still at the table can put someone out, and not while they're being waited for themselves.

### Secrets
- Nobody ever sees the words that someone else was taught.
- Nobody sees an original meaning that they weren't taught until the summit is over, or which word a later turn will bring.
- Nobody sees how someone else responded until the ruling. It's all right that someone with no card is known to have accepted.
- Cards and prizes give none of those away. Others see a card as spent only once the ruling is made, and nothing is paid or shown as due before the end.
- Nor do the words beside the meanings. They show only what the user could look up in their own notes, the phrasebook and the minutes, where an upheld answer is already known to be right.

### Play
- Once a summit has begun, its terms, its seats, its language and what each delegate was taught don't change.
- What a delegate is taught agrees with the original meanings.
- Turns come as they were dealt. None is played twice, or skipped while its speaker is at the table.
- Unless its host ends it early, a summit goes on until nobody at the table has a turn left, or fewer than two remain.
- Only the delegate who was handed the word can translate it, and they can't take their answer back.
- Each other delegate responds once, for themselves, and can't take it back.
- No response comes from a press in the first second that its button is shown.
- A ruling waits for the response of every delegate who is still at the table, apart from the speaker, and no longer.
- A wait starts for a speaker when they're handed the word, and for listeners when the answer is given. Other people's responses and departures don't restart it, and nor does restarting the server.
- An answer that nobody challenges enters the phrasebook, and is the word's meaning from then on.
- A challenge is judged against the phrasebook if the word is there, and against the original meaning otherwise.
- A right answer is never exposed for its capitals, or for how its quotation marks curl.
- The mark, the judge, the prizes and the words beside the meanings always agree on which meanings are the same.
- A word is never shown beside a meaning that it doesn't have now.
- Showing words beside the meanings changes no answer, ruling or score.
- Each challenger wins a point from a speaker who was wrong, and loses one to a speaker who was right.
- In a high-stakes summit, nobody challenges twice without being handed a word in between.
- Reputation moves only by challenges and, once, at the end of a high-stakes summit, by 2 for each phrasebook entry that then differs from its word's original meaning. Those go to the entry's author, and nobody loses them.
- A ruling is never changed or removed, and a summit that's over stays over.
- Of those still at the table, the best reputation wins, counting what inventions earned. A tie is shared.
- No host wins a summit that they ended early, however long ago. Nobody moves up, so nobody wins with a worse reputation than someone still at the table.

## Other rules
- Anyone can create an account, and summits are kept for good.
- A summit has 2 to 8 delegates, 8 to 40 different meanings of up to 60 characters, and 1 to 5 rounds. Each delegate speaks once a round, in the order that they sat down.
- The host starts with a seat, and can give it up to watch. They can't begin while they're changing the terms.
- The host confirms a removal from the lobby. From then on that person's invitation says "The host has taken your seat away.", even once the summit is full or has begun. Someone who gave up their own seat can return, even if the host was just about to remove them.
- Everyone starts with 10 reputation, and is taught 4 words. Two delegates may be taught the same word.
- Reputation can fall below zero, so nobody sits out.
- A speaker is as likely to be handed a word that they were taught as one that they weren't. After the first round, one turn in five brings back an earlier word instead. Words also come back, even in the first round, once those of the kind that was drawn have all been dealt.
- An answer is one of the listed meanings, or the speaker's own words. Capitals, invisible characters, curly or straight quotation marks, and the kind or number of spaces between words don't count when it's judged, but spelling does, so "ice cream" isn't "icecream".
- "I", "i", "İ" and "ı" are one letter, with or without an accent on it. Accents count, so "ínek" isn't "inek".
- Every curly quotation mark, low or high, counts as the straight one of its kind, single or double. Angle marks, such as «, differ.
- The flags of England, Scotland and Wales and the plain black flag are four meanings. A black flag with any other tags is the plain one, and so is one whose tags are broken up by a joiner or a selector, which is how it's drawn.
- An older summit keeps its rulings and its list, even one with two meanings that are now the same, and so does its rematch. Either is right for the other's word, and both have the same words beside them. Its marks, authors and prizes go by today's comparison. A word for which it upheld the wrong flag is beside its meaning only for those who were taught it.
- An answer that the judge wouldn't take for any listed meaning is marked "not on the list" for everyone: on the floor, in the clue under the word, among the speaker's choices, in the phrasebook, in the minutes, and after the new meaning in a delegate's notes and in the final reveal. The mark is a badge with an icon, so nothing that's typed can pass for it.
- An answer, a listed meaning, a title or a name is saved without its invisible characters, apart from those that shape emoji and letters. One with nothing to see counts as blank.
- Accept and Challenge are dimmed for their first second on a screen, for each answer and after a reload. A press that begins then, or before they appear, does nothing, however late it ends. Time in a hidden tab doesn't count toward the second, and other people's responses don't restart it. The five minutes don't wait for it.
- A phrasebook entry is replaced if its word comes up again and a different answer goes unchallenged.
- An entry is "according to" its *author*, the speaker whose accepted answer put its present meaning there. Repeating that meaning, in any spelling that the judge takes for it, changes the entry's spelling but not its author.
- An answer that survives a challenge doesn't enter the phrasebook.
- When the last listeners leave, the answer is ruled on at once. If nobody had challenged it, it enters the phrasebook, even if nobody accepted it.
- A challenge that succeeds doesn't reveal the right meaning. Once the summit is over, its members see the original meanings of the words that were ruled on.
- A delegate who walks out can watch, but can't come back or win, and their turns are skipped. An answer or a challenge that they've already made still counts. The summit ends when fewer than two are left, once any answer on the floor has been ruled on.
- Being put out has all the effects of walking out, but placards and standings say "put out". If nobody is left, the final screen says "Everyone walked out" only if they all did. A host who is put out, or walks out, stays the host, and so can still put others out.
- Nobody is put out until someone presses the button and confirms, and until then a late move is accepted. Putting out someone who has just moved is refused.
- Everyone in the summit sees the last minute of a wait counted down, by the server's clock, and the button then appears by itself.
- A wait that began before waits were timed is counted from the first start of a server that times them.
- If the host ends a summit early, the turn on the floor is dropped, and reputations and places stand, once any inventions have been paid. If that leaves no winner, the final screen says so, and why.
- A summit can only be canceled before it begins.
- An account can host 300 summits in any 24 hours. Canceled ones count, and so does each press of a host's rematch button. A restart resets the count.
- The first screen lists up to 60 of someone's summits, with those that aren't over first. An older one still opens by its link.
- A rematch can only be called once a summit is over. It has the same terms, a new language and nobody barred. Only its host is seated until the others choose to join.

### Meanings that are spoken for
- In the list of meanings at the table, and among the speaker's choices, each meaning has beside it the words that have it now, once each and in alphabetical order. That goes for those who only watch too.
- The words that count are those in the user's own notes, and those for which an answer has been accepted or upheld in this summit. An answer on the floor, or one that was exposed, adds none and moves none. So a word whose answers have all been exposed is shown only to those who were taught it.
- A word's meaning now is the one that a challenge would be judged against, in any spelling that the judge takes for it.
- A word whose meaning isn't on the list is beside no listed meaning. When the speaker is offered that meaning, every word that has it is beside it, after the mark.
- Any meaning can still be chosen, and pressing one fills in the meaning alone.

### High stakes
- It's one of the terms, and starts on in the form for a new summit. The lobby and the table say whether it's on. A summit from before there was such a term has it off.
- With it off, there are no cards or prizes, and the standings count each accepted answer that changed a word's meaning as an invention.
- Each delegate starts with one challenge card. A challenge spends it, whatever the verdict, and it comes back when they're next handed a word. Nobody holds two, and someone who has left holds none.
- Someone without a card can only accept. Their challenge is refused, and isn't a response, so they're still awaited and can be put out. Their screen says when the card returns, or that they have no turn left to bring it back.
- During play, placards show who holds a card. A challenger's own screen shows theirs as spent at once.
- Inventions are paid however the summit ends. An entry that was replaced earns nothing, and nor does one that the judge would take for the original meaning. It makes no difference whether the meaning is listed, or whether the author was taught the word.
- Someone who left, and a host who ends the summit early, are paid, but still can't win.
- The standings show reputation from play, what inventions earned and the total, and count only the inventions that were paid. With none, they say "10 from play, and no inventions". The final reveal names the author beside each paid word.
