# The Interpreter Is Ill

This is a web app for a bluffing game about a made-up language. Two to eight friends sign in and play it from their own browsers. They take turns translating words that they may not know, and a bluff that nobody challenges becomes what the word really means.

## Play a first summit
One game is a *summit*, and its players are *delegates*. With Stet installed, run this in the project's folder:

    stet run --watch

You can play both sides by yourself:

1. Open http://127.0.0.1:8081 and press **Create an account**. Enter ann@example.com, the name Ann and the password `a-password`, and press **Join**. No mail is sent, so copy the code from the line in your terminal that looks like `mail:   bfrc-kb9b-2dtc`, and press **Join** again.
2. Press **Host a summit**, and enter any title. Press **At home** for a ready-made list of meanings, set Rounds to "1 turn for each delegate", leave High stakes on, and press **Convene**.
3. Open that page's address in a second browser or a private window. Create an account for Bo in the same way, with bo@example.com, and press **Take a seat**.
4. As Ann, press **Begin the summit**. She's handed a nonsense word. Type "wombat", and press **Declare it**.
5. As Bo, press **Accept**. The word now means "wombat", and it's his turn. Type "yak", and press **Declare it**.
6. As Ann, press **Challenge**. Bo was wrong, so she wins a point from him.

Both screens now say "Ann wins". She has 13, with "11 from play, and 2 for 1 invention · 1 bluff caught", and Bo has 9.

## How the game goes
The host lists everyday meanings, and the app gives each a nonsense word. Each delegate starts with 10 points of *reputation*, and is taught four of the words, in private *notes*.

In turn, each delegate is the *speaker*, who is handed a word and says what it means. The others secretly accept or challenge that answer, and then the app makes a *ruling*. If nobody challenged, the answer is *accepted* into the public *phrasebook*, and overrules everyone's notes. Otherwise a right answer is *upheld*, and wins a point from each challenger, while a wrong one is *exposed*, and loses a point to each. The best reputation at the end wins.

At *high stakes*, a challenge spends a delegate's one *card*, which comes back with their next word. At the end, each *invention*, which is a phrasebook entry that differs from its word's original meaning, earns its author a *prize* of 2 points.

These names are used here and in the code:
- A *placard* shows one delegate's name, their reputation and what they're doing.
- The *floor* is the green panel that has the current word, and the answer once it's given.
- The *minutes* are the list of the rulings so far.
- The *mark* is the badge "not on the list". It follows an answer that isn't one of the host's meanings.
- A delegate can *walk out* of a summit. One who keeps it waiting for five minutes can be *put out* by the others. Either way, they're no longer *at the table*, and can only watch.

NOTES.md has the rest of the rules.

## What's proved
Stet's prover checks these for every possible input.

- **Only the host runs a summit.** Nobody else changes its terms, begins it, ends it early, cancels it or calls a rematch. Nobody is seated by someone else, and someone whom the host removes stays out. The terms and seats are fixed once play begins.
- **Turns follow the deal.** Each delegate is dealt a turn a round, and is taught four words with their original meanings. Turns come in that order, and a summit only ends by itself when it can't go on.
- **Each move is its maker's own, and is final.** Only the speaker answers, and the others each respond once. Neither is refused unless the rules forbid it. At high stakes, nobody challenges twice without being handed a word in between.
- **Rulings are fair.** A ruling waits for every listener who is still at the table, and no longer. A challenge is judged against the phrasebook if the word is there, and otherwise against the original meaning. No ruling is ever changed. An answer is due the mark exactly when it wouldn't pass for any listed meaning.
- **Nobody is put out unfairly.** The summit has to have waited five minutes for them, by the server's clock. Only the host or a delegate at the table does it, and never while they're awaited themselves.
- **The score is right.** Each challenge moves one point between two delegates. At the end of a high-stakes summit each invention pays its author once, and nothing else is paid. The winners are those at the table with the best total, apart from a host who ended it early.
- **A summit's screen is sent the truth,** and only its host and delegates get in. That covers the word and the answer, the cards, the reputations, the phrasebook, the user's notes and the words that they know for each meaning.
- **Secrets are kept.** Neither that screen nor the list of summits is made from anyone else's notes, or from their response before its ruling. Until the end, they aren't made from the secret list of original meanings or the turns to come either. No action in the game gives a saved secret away in its reply. Nor does one save it for others to see, unless it ends a turn, which is meant to bring a ruling or the next word.

The proofs take Stet's store and sign-in on trust, and also any summit that another release saved. They don't rule out a panic, which would save nothing. Those of secrecy leave out the routes for accounts, timing and the stream that tells a page to refresh.

The rules in src/*_rules.stet are also checked on every save. So is the rule that only staff can set someone else's name, which isn't proved.

## What's only tested
These are checked on examples, and aren't proved.

- Typed text is tidied, and two spellings count as the same meaning just when they should. Every ruling, mark and prize depends on that comparison.
- Generated summits come to an end, with the same scores, cards and winners as a plain model. Each rule that's checked on a save refuses a change that breaks it.
- The deal is random, with the right odds, and sending a response leaves no sign of whether it was a challenge. Secrecy needs both.
- Convening, the lobby and rematches accept a fair call, and the limits on lists and on hosting hold.
- The places and tallies in the final standings are right, and so is the rest of what the screens are sent, such as the user's own response and whether it has spent their card.
- The page draws what it's sent, keeps its buttons whole on a phone, and ignores a press in the first second of Accept and Challenge.
- Accounts work, summits from earlier releases play on, and play survives races, lost replies and crashes.

## Limits
- Look-alikes aren't refused. The mark gives away "soup" typed with a Cyrillic "о". But two inventions, or two listed meanings, that only look alike still differ, and nothing tells them apart.
- The game can't know a list's language, so "I", "i", "İ" and "ı" are one letter, and the Turkish "kır" and "kir" are the same meaning.
- "ß" counts as "ss", since that's how it's capitalized, so "Buße" and "Busse" are the same meaning.
- Of the flags that are made from a black flag and tags, only England's, Scotland's and Wales's are told from the plain one.
- Meanings are laid out from left to right, so in Hebrew or Arabic a leading number or a final "?" is at the wrong end.
- On a screen 320 pixels wide, "Translating…" overlaps "reputation" on the speaker's placard.
- Anyone can join, and summits are kept for good. An account can host only 300 a day, but many accounts could fill the server, which stops all play.
- A list that's refused counts toward a host's 300.
- An outage counts toward a wait, so someone can be put out as soon as the server is back.
- Two delegates can have one name.
- A reload can empty the form for a new summit, whose text is then quoted in a notice.
- An invitation to create an account has to be sent again once it has expired, and its address can't join until then.

## Working on it
`stet test` runs the tests, and needs Node 22.15 or later and Chromium. `stet prove` checks the proofs. The server is in src/, the page is in site/, and both use share/. AGENTS.md says where to start.

The page uses Stet's look, data table, dialogs, toasts, avatar and icons. It leaves out the combobox, since a bluffer needs to see every meaning at once, and tabs, since notes and the phrasebook are read side by side. Notes and standings are short lists in a fixed order, so they aren't data tables.

## Putting it online
Stet's pages are experimental, and `stet doc KNOWN.pages` lists their known bugs.

For a hosting service, run `stet release --verify --target x86_64-linux-gnu` and then `stet deploy docker`, which adds a Dockerfile and out/backup. Ship everything in out/, and give it these settings. `stet doc DEPLOY BACKUPS` has the rest.
- HOST=0.0.0.0 serves other machines, and PORT is 8080 by default. HOSTS lists the names that people call it by, separated by commas, such as notes.example.com or a router's nas.lan or nas.fritz.box. The server refuses any other, apart from an address or a local name such as localhost.
- STET_BEHIND_PROXY=https says that a proxy in front of it handles TLS. With no proxy, as on a local network, set it to `none`. Passwords and cookies then travel unencrypted.
- DATA is the folder that it saves in, which has to be on a disk that lasts. After the first start, set DATA_THERE=1, so that it won't start empty if that disk is missing. Back it up with `out/backup --from FOLDER --to NEW_FOLDER`, and never with cp.
- ADMIN_EMAIL and ADMIN_PASSWORD add an admin, though the game needs none. An admin can give roles and disable accounts, including another admin's, but can't see into a summit. Use an address that's yours, since its mail can reset the password. If no admin can sign in, a new address adds another.
- SMTP is the mail relay's HOST:PORT, and SMTP_LOGIN is user:password@HOST if it needs a login. MAIL_FROM is the sender's address, and SITE_URL is where a mail's links lead. A built server starts without these, but nobody can create an account until it has a relay, or `SMTP=log` to print the mail.
