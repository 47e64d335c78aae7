# Reviews
Every bug and question in the two reviews of 2027-01-08 has since been fixed, or settled by the owner as one of README.md's limits.

## 2027-01-08, at 5f7c98e
Four small bugs were found. Three are in which spellings count as the same meaning. Nothing that was tried gave away a secret, lost a saved move or caused a panic.

### Bugs, worst first
To try one of the first three, list the meaning with seven others, and begin summits of two until the first speaker is handed its word and was taught it.

1. **A Turkish capital makes a right answer wrong.**
   - Input: the word means "inek". The speaker types "İnek", as a Turkish phone capitalizes it, and is challenged.
   - Right answer: upheld, 11 to 9. NOTES.md says that capitals don't count.
   - What it did: exposed, 9 to 11, and the answer was marked "not on the list". "istanbul" for "İstanbul" and "ışık" for "Işık" were exposed too. Accepted at high stakes, "İnek" was paid 2 as an invention.
2. **Scotland's flag is judged to be England's.**
   - Input: the word means the emoji of England's flag (U+1F3F4, the tags "gbeng", U+E007F). The speaker answers with Scotland's (the tags "gbsct"), and is challenged.
   - Right answer: exposed, 9 to 11, and marked "not on the list". The page draws two plainly different flags.
   - What it did: upheld, 11 to 9. The answer has no mark, so nothing warns anyone. When it was accepted instead, the phrasebook showed Scotland's flag for the word, while the list showed the word beside England's. A list with both flags is refused, since one "is on the list twice".
3. **German curly quotation marks make a right answer wrong.**
   - Input: the word means `say "hi"`. The speaker types `say „hi“`, which opens with U+201E, and is challenged.
   - Right answer: upheld, 11 to 9. NOTES.md says that curly or straight quotation marks don't count.
   - What it did: exposed, 9 to 11, and marked "not on the list".
4. **A refused list counts as a hosted summit.** Few people would meet this.
   - Input: a new account convenes 300 times with one meaning, which is refused each time, and then once with eight.
   - Right answer: a summit. NOTES.md allows 300 a day, and counts only summits and presses of the rematch button.
   - What it did: "You've hosted 300 summits in a day. Try again tomorrow.", to an account that has none.

### For the owner to decide
README.md or NOTES.md names the first three gaps. Each case here was tried.
- **Should a server's outage count toward a wait?** It was stopped for six minutes just after Ann was handed her word. As soon as it was back, Bo put her out and won, though she'd had no chance to move.
- **Should look-alikes be refused?** The phrasebook had "wоmbat", with a Cyrillic "о". The next speaker typed "wombat", was challenged and lost a point. Both have the same mark, and only pressing the offered choice is safe. A host can also list both "soup" and "sоup". Neither is marked then, and choosing the wrong one is exposed.
- **Should anything limit what many accounts can save?** One account's 300 largest summits, begun with one other account, added about 9 MB of memory and 12 MB of disk. Nothing can remove a summit that has begun. The server wasn't filled.
- **Should two delegates be able to have one name?** With two called Sam, the final screen said both "Sam ended the summit early" and that Sam shared the win. The minutes, the phrasebook and the button to put someone out give only the name.
- **Should the form for a new summit survive a reload after a ready-made list is added?** It's emptied, and a notice quotes the text to copy. Without that press, everything comes back.

### A gap in the proofs
README.md said it was proved that nothing saved for others to see depends on how someone responded. That holds for earlier responses, but not for the one being sent. In a scratch copy, `respond` was made to rename each challenger "I challenged", and `stet prove` still passed. The test in src/access.tests caught it, and the program has no such leak.

### What else was tried, and held
- On the built server, 80 random summits (786 turns) were compared with a separate model of verdicts, cards, prizes, winners and each delegate's known words. Responses were sent twice and at once, among walkouts, a stranger's calls, early endings and `kill -9`.
- Summits that 4cc1414 left under way or ended were opened, played on or rematched by this build.
- Empty and huge codes, extreme turn numbers, and a list of 120,000 lines were refused cleanly.
- In scenes: lost replies to an answer, a rematch and a beginning; a long outage with a hidden tab; an old draft on a later turn; two tabs editing the terms; joining a rematch late; and inviting an address that has an account.
- The stream of changes looked the same to another delegate whether someone accepted or challenged. Timing wasn't measured.
- In Chromium, the mark agreed with the judge on ten odd spellings. Eight delegates, 40 meanings and very long names fit a screen 360 pixels wide.

## 2027-01-08, at 177f742
A second review of the same code, looking where the one above didn't. Two small bugs were found. The four above weren't tried again. Nothing that was tried gave away a secret, lost a saved move or caused a panic.

### Bugs, worst first
1. **A different German word is upheld, because "ß" is taken for "ss".**
   - Input: the word means "Buße" (penance). The speaker types "Busse" (buses), and is challenged. Set it up as for the first three bugs above.
   - Right answer: marked "not on the list" and exposed, 9 to 11. NOTES.md says that spelling counts, and these differ in more than capitals.
   - What it did: showed no mark, and upheld it, 11 to 9. "Masse" (mass) was upheld for "Maße" (measurements) too. A list with both words of either pair is refused, since one "is on the list twice".
2. **The Challenge button's label breaks in two on a small phone.** It still works.
   - Input: a listener's screen once an answer is given, in Chromium as a phone 360 pixels wide, with high stakes on or off. The font was Liberation Serif, so the width may differ with another.
   - Right answer: "Challenge" on one line, as it is at 375 pixels.
   - What it did: "Challeng", with "e" alone on the next line. It's on two lines at 320 and 344 pixels too.

### For the owner to decide
Each case here was tried.
- **Should a tap count on a button that has only just appeared?** On a phone 390 pixels wide, Accept and Challenge appear where a waiting listener's notes were. A tap on the notes, as to keep the screen awake, was saved as a challenge when it came 0.15 to 0.4 seconds after the answer, five times out of five. That stakes a point, spends the card and can't be taken back. A tap or click that was meant for "Put Ann out" was safely dropped.
- **Should an expired invitation stop someone from joining?** NOTES.md says that anyone can create an account. But nine days after an admin invited Zed, his link had expired, "Create an account" refused him even with the mailed code, and "Forgot your password?" mailed nothing. He's told to ask for another invitation, which he wouldn't have needed if he'd never had one.
- **Should meanings in Hebrew or Arabic be laid out from right to left?** A number at the start of one, or a "?" or "!" at its end, is drawn at the wrong end. So "2 cups of tea" in Hebrew reads as "cups of tea 2", among the choices and in the list. Words were still beside the right meanings.
- **Should a full server let summits that are under way finish?** README.md names this gap, and the review above didn't fill the server. With STET_MEMORY=64M, five accounts did it in 12 seconds, with 1,227 summits of the longest meanings. Two other people's summit was then stuck on "This site has no room to save that", and signing in was refused. After a restart they could sign in and make one move, and were stuck again. Nothing was lost.

### What else was tried, and held
- **Saved data:** a journal that had lost writes, was altered or was missing stopped the server with a clear message. So did a second server on the same folder, and a missing folder with DATA_THERE=1. A folder behind a link opened.
- **Accounts:** staff couldn't take over an admin's invitation or delete an account that's in use. An address couldn't join twice by changing its capitals, and a disabled delegate was shut out at once. Someone else's idempotency key didn't bring back their reply.
- **Sessions, in Chromium:** one that ended in the middle of a turn hid the notes, kept the typed answer, and followed the summit again after signing in. After a sign-out, neither Back nor the next user saw the notes or the typing.
- **Play, in Chromium:** pressing Challenge and then Accept while offline, eight summits in one browser's tabs, a summit canceled under its guests, and editing the terms while someone arrives.
- **Odd text:** HTML, scripts and "\_\_proto\_\_" in names, titles and meanings stayed text, through a whole summit and its rematch. The page agreed with the server on eight unusual pairs of capital and small letters. Forged lineups for beginning a summit were refused.
- **Timing:** over 240 summits, another delegate's screen took about as long to fetch after an acceptance as after a challenge (0.82 and 0.85 ms, well within the noise). The server's log doesn't say which was sent.
- **Size:** with 61 of the largest summits played out, the first screen took 0.2 seconds, and five such screens left open didn't slow another summit. One account's 96,000 saves of the longest terms didn't stop others' play at STET_MEMORY=128M.

Backups weren't tried. `stet release --verify` passed in a scratch copy, but couldn't verify, and `stet deploy docker` didn't run, since both need tools that this copy of Stet lacks.
