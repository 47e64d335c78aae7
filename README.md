# The Interpreter Is Ill

A bluffing game for two to eight people, about a made-up language. A host lists everyday meanings, and the app gives each a nonsense word and teaches every delegate four. Delegates take turns translating words that they may not know. The others accept, or stake a point of reputation on a challenge. An answer that nobody challenges enters the public phrasebook, and is what the word means from then on. Beside each meaning, the table shows the words that you know to have it. At *high stakes*, a delegate has one challenge between their turns, and each invention that lasts to the end earns its author 2 points. NOTES.md has all the rules.

    stet run --watch    # serves it at http://127.0.0.1:8081, with no settings
    stet test           # needs Node 22.15 or later, and Chromium
    stet prove

Create an account, with the code that `stet run` prints in place of mail. Then host a *summit*, and send its link to the others. To try it alone, use a second browser. A built server also starts with no settings, but nobody can create an account until it has a mail relay, or `SMTP=log` to print the mail.

## Limits
- Look-alikes aren't refused. An answer that isn't a listed meaning is marked "not on the list", which gives away "soup" typed with a Cyrillic "о". But two inventions, or two listed meanings, that only look alike still differ, and nothing tells them apart.
- The game can't know a list's language, so "I", "i", "İ" and "ı" are one letter, and the Turkish "kır" and "kir" are the same meaning.
- "ß" counts as "ss", since that's how it's capitalized, so "Buße" and "Busse" are the same meaning.
- Of the flags that are made from a black flag and tags, only England's, Scotland's and Wales's are told from the plain one.
- Meanings are laid out from left to right, so in Hebrew or Arabic a leading number or a final "?" is at the wrong end.
- Anyone can join, and summits are kept for good. An account can host only 300 a day, but many accounts could fill the server, which stops all play.
- A list that's refused counts toward a host's 300.
- An outage counts toward a wait, so someone can be put out as soon as the server is back.
- Two delegates can have one name.
- A reload can empty the form for a new summit, whose text is then quoted in a notice.
- An invitation to create an account has to be sent again once it has expired, and its address can't join until then.

## What's proved
**For every change that the server saves,** including any kind that's added later (src/state.stet and the five src/*_rules.stet):
- Only the host changes the terms, begins a summit, ends it early, cancels it or calls a rematch. A rematch is a new summit on the terms of one that's over. Nobody is seated by someone else, and the terms and seats are fixed once play begins.
- Someone whom the host removes is barred from that summit for good, and can't be seated in it. Nobody else is barred, and a new summit starts with nobody barred.
- Unless its host ends it early, a summit ends only when nobody at the table has a turn left, or fewer than two remain.
- A summit begins with at least two delegates. Each meaning has a word of its own, and each delegate has a turn a round, in order of seating. Each delegate, and nobody else, is privately taught four words, with their original meanings. None of this *deal* changes afterward.
- The turn on the floor is the next one that was dealt to someone still at the table.
- Only the speaker answers, each other delegate responds only for themselves, and neither can be taken back.
- At high stakes, no challenge is saved unless its delegate holds a card.
- No ruling is made until everyone who is still at the table, apart from the speaker, has responded. It's made in the same change in which the last of them responds or leaves.
- Nobody is put out unless the summit is waiting for their move, and has been for five minutes. Only the host or a delegate at the table does it, and never while they're awaited themselves.
- A wait is timed from the change that hands out the word or gives the answer, and nothing restarts or backdates it.
- A ruling is the judge's verdict on the answer and the challenges that were really made. No ruling is ever changed, and nor is a summit that's over.

**For every summit on a server that has only run this build** (src/soundness.stet and src/sound_meanings.stet): a summit has at most eight seats, and nobody has two. Nobody who was removed has one, and its host is never barred. Only its delegates have points at stake. At high stakes, nobody has challenged twice without being handed a word in between. While it's under way, it's waiting for someone who is still at the table. What anyone was taught is the word's original meaning, and so is an upheld answer for a word that isn't in the phrasebook.

**For each move** (src/floor.stet): answering, responding, walking out, putting someone out and ending early are refused only if the caller may not do that now, or the answer is blank or too long. So a challenge is never refused for want of a card if high stakes is off, or if its delegate has been handed a word since their last. A response is saved as it was sent, and so is an answer, once it has been tidied. Someone who walks out or is put out is saved as having left.

**For the judge** (src/rulings.stet): an answer is accepted exactly when nobody challenges it. A challenge is judged against the word's latest accepted answer, or its original meaning if it has none. An answer counts as "not on the list" exactly when the judge wouldn't take it for any listed meaning. Drawing the mark is only tested. An entry's author is the speaker whose accepted answer put its present meaning there, whoever has repeated it since.

**For what a summit's screen is sent** (src/chamber.stet, src/screens.stet, src/phrasebook.stet, src/known_words.stet and src/prizes.stet):
- Its host and delegates get in, and nobody else does.
- It has the saved terms, and the word and the answer that will be judged. Its placards say truly which is the user's, who has walked out or been put out, who is awaited, and who holds a card. Until the ruling, others still see a challenger's card. That the challenger sees it go at once is only tested.
- The phrasebook has exactly the meanings that the judge goes by, each with its author.
- A delegate's notes are what they were taught, and one is overruled exactly when the phrasebook differs from it. Someone who was taught nothing has none.
- The words to put beside the meanings are exactly those that the user was taught, or for which an answer was accepted or upheld. Each is found under a meaning exactly when the judge would uphold that answer for it. Drawing them there, once each and in alphabetical order, is only tested, and so is leaving out a word for which an earlier release upheld the wrong flag.
- Each reputation from play is 10 plus what the rulings add up to. A challenger wins one point from a wrong speaker or loses one to a right speaker, so play never changes the table's total.
- Each total in the standings is that reputation and a prize. At the end of a high-stakes summit, the prize is 2 for each entry of which they're the author and which differs from its original meaning. In any other summit it's 0, and before the end there are no standings.
- Once it's over, the winners are exactly those still at the table who have the best total, apart from a host who ended it early. So nobody who left wins, and nobody moves up into such a host's place (src/summit.stet).

**For the secrets:**
- Three things are saved as secrets: what each delegate was taught, each response, and the original meanings with the turns to come.
- Neither a summit's screen nor the list of summits is made from anyone else's notes or saved response. Until the summit is over, they aren't made from the original meanings or the turns to come either (src/secrecy.stet). That includes cards, prizes and the words beside the meanings.
- None of the game's thirteen actions gives a saved secret away in its reply or refusal. Nor does it save one where others can see it, unless it ends a turn, which is meant to bring a ruling or the next word. Beginning a summit shows nothing of its deal but the first word (src/write_secrecy.stet).
- So a response stays hidden until the ruling. One part of that is only tested: that sending it leaves no other sign of whether it was a challenge.
- The compiler checks that only four functions, and what they call, can open a saved secret.

**For hosting** (src/codes.stet): a code for a new summit is only made if Stet's rate limiter allows it. That this stops a host at 300 a day is only tested.

### Where the proofs stop
- They take Stet's store and sign-in on trust, and are about calls that return. They don't rule out a panic, which would save nothing.
- The five minutes go by the server's clock, so setting that forward shortens a wait.
- Whether two spellings are the same meaning is only tested, and so is tidying one. Verdicts, marks, authors, prizes and the words beside the meanings all go by that one comparison.
- They don't say that a deal is random, which secrecy needs too. Nor do they rule out that a move which ends a turn saves a secret where others can see it.
- They take a summit that another release saved on trust, apart from checking that nobody has two seats. If it was saved wrongly, play could change the table's total, someone who left could win, or a word could be beside the wrong meaning.
- The proofs of secrecy name each route, and a test fails if the game gains one that it doesn't list. They leave out the routes for accounts, Stet's stream of changes, and timing. Players can still infer things from play, which is the game, and they know that someone with no card can only have accepted.

## What's checked as it runs
Each save is also checked against the rules for every change, and that nobody has two seats. That only staff can set someone else's name is checked there, and isn't proved.

## What's only tested
- That a summit comes to an end, with the same scores, cards, authors, words beside each meaning and winners as a plain model, over generated games.
- That each rule refuses a change that breaks it.
- That a fair call to convene, in the lobby or for a rematch is accepted and takes effect, and that seats stay in order of arrival.
- The odds of the deal, that it can't be worked out from its spellings or from one's own notes, the limits on a host's list, and the wording of refusals.
- That a wait which an earlier release saved is timed from this one's first start. That nobody can be put out until five minutes after it has been timed is proved.
- That high stakes starts on in the form, and is off in a summit that an earlier release saved.
- That capitals and curled quotation marks never change a meaning, over every cased letter and quotation mark in Unicode, and that the four flags differ.
- That a summit which was saved under an earlier comparison of meanings keeps its rulings, and plays to its end.
- That no press which begins in the first second of Accept or Challenge counts, by finger, mouse or keyboard. The page sees to that, and the server takes a response whenever it comes.
- That the buttons at the table keep their names whole, at widths from 320 pixels.
- What someone with no card is told about its return.
- That pressing a meaning with words beside it fills in the meaning alone, and that they fit on a phone. No mutation reads those words, so that's the only way that they could change an answer, a ruling or a score.
- The countdown, and that it follows the server's clock.
- The rest of what the screens are sent: the list of summits, names, who is offered the button to put someone out, the user's own response, the places and tallies in the standings, and the reveal of the original meanings and of who was paid for each.
- That an invitation gives away nothing of play, and that the routes for accounts give away no answer, response or address. That search skips a few writes, which `stet test` names.
- Races, stale screens, lost replies, crashes and restarts, and the largest summit on the built server.
- How the page draws what it's sent, and accounts.

## Finding your way
- src/ is the server. Start with rulings.stet and summit.stet. state.stet is what's saved, and access.stet says who may see it. The page calls summits, lobby, chamber, floor and rematch.
- site/ is the page, which starts in site/src/app.stet. It uses Stet's look, data table, dialogs, toasts, avatar and icons. It leaves out the combobox, since a bluffer needs to see every meaning at once, and tabs, since notes and the phrasebook are read side by side. Notes and standings are short lists in a fixed order, so they aren't data tables.
- After changing a saved type, run `stet accept`.
- Anyone can create an account, and the game needs no admin. If you add one, they can give roles and disable accounts, including another admin's, but can't see into a summit.

## Putting it online
Stet's pages are experimental, and `stet doc KNOWN.pages` lists their known bugs.

For a hosting service, run `stet release --verify --target x86_64-linux-gnu` and then `stet deploy docker`, which adds a Dockerfile and out/backup. Ship everything in out/, and give it these settings. `stet doc DEPLOY BACKUPS` has the rest.
- HOST=0.0.0.0 serves other machines, and PORT is 8080 by default. HOSTS lists the names that people call it by, separated by commas, such as notes.example.com or a router's nas.lan or nas.fritz.box. The server refuses any other, apart from an address or a local name such as localhost.
- STET_BEHIND_PROXY=https says that a proxy in front of it handles TLS. With no proxy, as on a local network, set it to `none`. Passwords and cookies then travel unencrypted.
- DATA is the folder that it saves in, which has to be on a disk that lasts. After the first start, set DATA_THERE=1, so that it won't start empty if that disk is missing. Back it up with `out/backup --from FOLDER --to NEW_FOLDER`, and never with cp.
- ADMIN_EMAIL and ADMIN_PASSWORD add an admin. Use an address that's yours, since its mail can reset the password. If no admin can sign in, a new address adds another.
- SMTP is the mail relay's HOST:PORT, and SMTP_LOGIN is user:password@HOST if it needs a login. MAIL_FROM is the sender's address, and SITE_URL is where a mail's links lead.
