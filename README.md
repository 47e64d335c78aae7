# The Interpreter Is Ill

A bluffing game for two to eight people, about a made-up language. A host lists everyday meanings, and the app gives each a nonsense word and teaches every delegate four. Delegates take turns translating words that they may not know. The others accept, or stake a point of reputation on a challenge. An answer that nobody challenges enters the public phrasebook, and is what the word means from then on. NOTES.md has all the rules.

    stet run --watch    # serves it at http://127.0.0.1:8081, with no settings
    stet test           # needs Node 22.15 or later, and Chromium
    stet prove

Create an account, with the code that `stet run` prints in place of mail. Then host a *summit*, and send its link to the others. To try it alone, use a second browser. A built server also starts with no settings, but nobody can create an account until it has a mail relay, or `SMTP=log` to print the mail.

## What's proved
**For every mutation** (src/summit_rules.stet, src/play_rules.stet and src/state.stet):
- No ruling is made until everyone who is still at the table, apart from the speaker, has responded.
- A ruling is the judge's verdict on the answer and the challenges that were really made.
- Only the speaker answers, each other delegate responds only for themselves, and neither can be taken back.
- No ruling, vocabulary or original meaning is ever changed, and nor is a summit that's over.
- Only the host changes the terms, begins, ends early, cancels or calls a rematch. Nobody is seated by someone else, and the terms and seats are fixed once play begins.

**For the judge and the score** (src/rulings.stet and src/reputation.stet):
- An answer is accepted exactly when nobody challenges it. A challenge is judged against the word's latest accepted answer, or its original meaning if it has none. Whether two spellings are the same meaning is only tested, and so is looking up the original.
- Each challenger wins one point from a wrong speaker or loses one to a right speaker, and a ruling changes nobody else's reputation.
- The leaders are exactly the contenders with the best reputation. Adding up the rulings, and leaving out those who walked out, are only tested.

**For the query behind a summit's screen** (src/secrecy.stet): its reply doesn't depend on what anyone else was taught, on how they responded before the ruling, or, until the summit is over, on the original dictionary and the turns to come. The compiler also checks that only four functions can look inside those tables. Players can still infer things from play, which is the game.

The proofs take Stet's store on trust, and are about calls that return. That nobody has two seats is checked on every save.

## What's only tested
- That a summit moves on and ends, with the same scores as a plain model, over generated games.
- The deal and its odds, the limits on a host's list, and the wording of refusals.
- That the other routes give away no response, and that a stranger sees only an invitation. That search skips a few writes, which `stet test` names.
- Races, stale screens, lost replies, crashes and restarts, and the largest summit on the built server.
- Everything that the page shows, and accounts.

## Finding your way
- src/ is the server. Start with rulings.stet and summit.stet. state.stet is what's saved, and access.stet says who may see it. The page calls summits, lobby, chamber, floor and rematch.
- site/ is the page, which starts in site/src/app.stet. It uses Stet's look, data table, dialogs, toasts, avatar and icons. It leaves out the combobox, since a bluffer needs to see every meaning at once, and tabs, since notes and the phrasebook are read side by side. Notes and standings are short lists in a fixed order, so they aren't data tables.
- After changing a saved type, run `stet accept`.
- Anyone can create an account, and the game needs no admin. If you add one, they can give roles and disable accounts, including another admin's, but can't see into a summit.

## Putting it online
Stet's pages are experimental, and `stet doc KNOWN.pages` lists their known bugs.

For a hosting service, run `stet release --verify --target x86_64-linux-gnu` and then `stet deploy docker`, which adds a Dockerfile and out/backup. Ship everything in out/, and give it these settings. `stet doc DEPLOY BACKUPS` has the rest.
- HOST=0.0.0.0 serves other machines, and PORT is 8080 by default. HOSTS lists the names that people call it by, separated by commas, such as notes.example.com or a router's nas.lan or nas.fritz.box. The server refuses any other, apart from an address or a local name such as localhost.
- STET_BEHIND_PROXY=https says that a proxy in front of it handles TLS. With no proxy, as on a local network, set it to `none`. Passwords and cookies then travel unencrypted.
- DATA is the folder that it saves in, which has to be on a disk that lasts. After the first start, set DATA_THERE=1, so that it won't start empty if that disk is missing. Back it up with `out/backup --from FOLDER --to NEW_FOLDER`, and never with cp.
- ADMIN_EMAIL and ADMIN_PASSWORD add an admin. Use an address that's yours, since its mail can reset the password. If no admin can sign in, a new address adds another.
- SMTP is the mail relay's HOST:PORT, and SMTP_LOGIN is user:password@HOST if it needs a login. MAIL_FROM is the sender's address, and SITE_URL is where a mail's links lead.
