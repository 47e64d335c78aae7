# Notes

README.md explains the game, and the terms that are used here.

## Rules that always hold
### Who may see and do what
- A visitor can only sign in, create an account or reset a password.
- Anyone who is signed in can host a summit. With a summit's code, they see its title, its host and whether a seat is free, and can take one. They see nothing else of it. Staff and admins are no different.
- A summit's host and delegates see its list of meanings, the placards, the floor, who has responded, the minutes and the phrasebook.
- Only the host can change a summit's terms, begin it, end it early, cancel it or call a rematch.
- Nobody is seated by someone else, or twice. Only the host can take someone else's seat away, which bars them from that summit for good. Nobody else is barred, and the host never is.

### Secrets
- Nobody ever sees the words that someone else was taught.
- Nobody, not even the host, sees an original meaning that they weren't taught until the summit is over, or which word a later turn will bring.
- Nobody sees how someone else responded until the ruling. It's all right that someone with no card is known to have accepted.

### Play
- Once a summit has begun, its terms, its seats, its language and what each delegate was taught don't change. What's taught agrees with the original meanings.
- Turns come as they were dealt. None is played twice, or skipped while its speaker is at the table.
- Unless its host ends it early, a summit goes on until nobody at the table has a turn left, or fewer than two remain and any answer on the floor has been ruled on.
- Only the speaker answers, and each other delegate responds once, for themselves. Neither can be taken back.
- A ruling waits for the response of every listener who is still at the table, and no longer.
- An answer that nobody challenges enters the phrasebook, in place of any earlier entry, and is the word's meaning from then on. A challenge is judged against the phrasebook if the word is there, and against the original meaning otherwise.
- Each challenger wins a point from a speaker who was wrong, and loses one to a speaker who was right. Nothing else moves reputation, apart from prizes.
- A ruling is never changed or removed, and a summit that's over stays over.
- Of those still at the table, the best reputation wins, counting prizes, and a tie is shared. A host who ended the summit early doesn't win, however long ago that was, and nobody moves up in their place.

### Spellings
- The judge, the mark, the prizes and the words beside the meanings always agree on which spellings are the same meaning. Capitals, invisible characters and the kind or number of spaces between words don't count. Nor does how a quotation mark curls, low or high, though single, double and angle marks all differ. Accents and word breaks count, so "ínek" isn't "inek" and "ice cream" isn't "icecream". README.md's limits cover "ß", flags and the Turkish i's, which are one letter under an accent too. A flag whose tags are broken up by a joiner or a selector is the plain black flag, which is how it's drawn.

### The first second
- No response comes from a press that begins before its button has been shown for a second, however late the press ends. Accept and Challenge are dimmed for that second, for each answer and after a reload. Time in a hidden tab doesn't count toward it, and other people's responses don't restart it.

### Putting out
- Nobody is put out unless the summit is waiting for their move, and has been for five minutes. A speaker's wait starts when they're handed the word, and a listener's when the answer is given. Other people's responses and departures don't restart it, and nor does restarting the server.
- It takes a press and a confirmation, by the host or a delegate at the table, who isn't being waited for themselves. Until then, a late move is accepted.

### Cards and prizes
These are only for a high-stakes summit.
- Nobody challenges twice without being handed a word in between. Each delegate starts with one card, which a challenge spends whatever the verdict. Nobody holds two, and someone who has left holds none. A challenger's own screen shows their card as spent at once, and others' only after the ruling.
- Each invention earns its author 2, once, however the summit ends, and nobody loses those points. Nothing is paid or shown as due before the end. An entry's *author* is the speaker whose accepted answer put its present meaning there. They're paid even if they've left or ended the summit early, and whether or not the meaning is listed or they were taught the word.

### The words beside the meanings
- A word is only shown beside the meaning that it has now, and only to someone who could look that up in their own notes, the phrasebook or an upheld answer in the minutes. Showing it changes no answer, ruling or score.

## Other rules
### Hosting
- A summit has 8 to 40 different meanings and 1 to 5 rounds. A title, a meaning or an answer has up to 60 characters.
- An answer, a listed meaning, a title or a name is saved without its invisible characters, apart from those that shape emoji and letters. One with nothing to see counts as blank.
- High stakes is one of the terms, and starts on in the form for a new summit. The lobby and the table say whether it's on.
- The host starts with a seat, and can give it up to watch. They can't begin while they're changing the terms, and can only cancel before they've begun.
- Delegates speak in the order that they sat down, and each gets the first nation that's free.
- The host confirms a removal. From then on that person's invitation says "The host has taken your seat away.", even once the summit is full or has begun. Someone who gave up their own seat can return, even if the host was just about to remove them.
- A rematch can only be called once a summit is over. It has the same terms, a new language and nobody barred. Only its host is seated until the others choose to join.
- A host's 300 summits a day are counted over any 24 hours. Canceled ones count, and so does each press of the rematch button. A restart resets the count.
- The first screen lists up to 60 of someone's summits, with those that aren't over first. An older one still opens by its link.

### At the table
- A speaker is as likely to be handed a word that they were taught as one that they weren't. After the first round, one turn in five brings back an earlier word instead. Words also come back, even in the first round, once those of the kind that was drawn have all been dealt. Two delegates may be taught the same word.
- An answer is one of the listed meanings, or the speaker's own words. Pressing any of the offered meanings fills in that meaning alone.
- The mark is shown to everyone: on the floor, in the clue under the word, among the speaker's choices, in the phrasebook, in the minutes, and after the new meaning in a delegate's notes and in the final reveal. It has an icon, so nothing that's typed can pass for it.
- In the list of meanings at the table, and among the speaker's choices, each meaning has beside it the words that the user knows to have it, once each and in alphabetical order. That goes for those who only watch too. An answer that's on the floor or was exposed adds no word, and moves none. An unlisted meaning has its words beside it, after the mark, only when the speaker is offered it.
- An upheld answer doesn't enter the phrasebook, and exposing one doesn't reveal the right meaning.
- A phrasebook entry is "according to" its author. Repeating its meaning changes the entry's spelling, but not its author.
- Reputation can fall below zero.
- Placards show who holds a card. A challenge without one is refused, and isn't a response, so that delegate is still awaited. Their screen says when the card returns, or that they have no turn left to bring it back.

### Leaving and ending
- A delegate who leaves can't come back, and their turns are skipped. An answer or a challenge that they've already made still counts. A host who leaves stays the host.
- If the last listeners leave and nobody has challenged, the answer enters the phrasebook, even if nobody accepted it.
- Everyone in the summit sees the last minute of a wait counted down, by the server's clock, and the button to put someone out then appears by itself.
- Placards and standings say whether someone walked out or was put out. If nobody is left, the final screen says "Everyone walked out" only if they all did.
- When too few are left, the final screen says so only if a turn was still to be answered. Otherwise it says that the summit has concluded.
- If the host ends a summit early, the turn on the floor is dropped, and reputations and places stand. If that leaves no winner, the final screen says so, and why.
- The final screen reveals the original meanings of the words that were ruled on, and names the author beside each that was paid.
- At high stakes, the standings show reputation from play, the prizes and the total, and count only the inventions that were paid. With none, they say "10 from play, and no inventions". Otherwise they count as an invention each accepted answer that changed a word's meaning, even one that changed it back.

### Summits from earlier releases
- One from before there was a term for high stakes has it off.
- A wait that began before waits were timed is counted from the first start of a server that times them.
- One may have a list with two meanings that are now the same, and so may its rematch. Either is right for the other's word, both have the same words beside them, and the one that's pressed lights up. Its marks, authors and prizes go by today's comparison. A word for which it upheld the wrong flag is beside its meaning only for those who were taught it.
