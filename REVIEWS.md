# Reviews

## 2027-01-08, at 5f7c98e
Four small bugs were found. Three are in which spellings count as the same meaning. Nothing that was tried gave away a secret, lost a saved move or caused a panic.

### Bugs, worst first
To try one of the first three, list the meaning with seven others, and begin summits of two until the first speaker is handed its word and was taught it.

1. **A Turkish capital makes a right answer wrong.**
   - Input: the word means "inek". The speaker types "İnek", as a Turkish phone capitalizes it, and is challenged.
   - Right answer: upheld, 11 to 9. NOTES.md says that capitals don't count.
   - What it did: exposed, 9 to 11, and the answer was marked "not on the list". "istanbul" for "İstanbul" and "ışık" for "Işık" were exposed too. Accepted at high stakes, "İnek" was paid 2 as an invention.
2. **Scotland's flag is judged to be England's.**
   - Input: the word means the emoji of England's flag (U+1F3F4, the tags "gbeng", U+E007F). The speaker answers with Scotland's (the tags "gbsct"), and is challenged.
   - Right answer: exposed, 9 to 11, and marked "not on the list". The page draws two plainly different flags.
   - What it did: upheld, 11 to 9. The answer has no mark, so nothing warns anyone. When it was accepted instead, the phrasebook showed Scotland's flag for the word, while the list showed the word beside England's. A list with both flags is refused, since one "is on the list twice".
3. **German curly quotation marks make a right answer wrong.**
   - Input: the word means `say "hi"`. The speaker types `say „hi“`, which opens with U+201E, and is challenged.
   - Right answer: upheld, 11 to 9. NOTES.md says that curly or straight quotation marks don't count.
   - What it did: exposed, 9 to 11, and marked "not on the list".
4. **A refused list counts as a hosted summit.** Few people would meet this.
   - Input: a new account convenes 300 times with one meaning, which is refused each time, and then once with eight.
   - Right answer: a summit. NOTES.md allows 300 a day, and counts only summits and presses of the rematch button.
   - What it did: "You've hosted 300 summits in a day. Try again tomorrow.", to an account that has none.

### For the owner to decide
README.md or NOTES.md names the first three gaps. Each case here was tried.
- **Should a server's outage count toward a wait?** It was stopped for six minutes just after Ann was handed her word. As soon as it was back, Bo put her out and won, though she'd had no chance to move.
- **Should look-alikes be refused?** The phrasebook had "wоmbat", with a Cyrillic "о". The next speaker typed "wombat", was challenged and lost a point. Both have the same mark, and only pressing the offered choice is safe. A host can also list both "soup" and "sоup". Neither is marked then, and choosing the wrong one is exposed.
- **Should anything limit what many accounts can save?** One account's 300 largest summits, begun with one other account, added about 9 MB of memory and 12 MB of disk. Nothing can remove a summit that has begun. The server wasn't filled.
- **Should two delegates be able to have one name?** With two called Sam, the final screen said both "Sam ended the summit early" and that Sam shared the win. The minutes, the phrasebook and the button to put someone out give only the name.
- **Should the form for a new summit survive a reload after a ready-made list is added?** It's emptied, and a notice quotes the text to copy. Without that press, everything comes back.

### A gap in the proofs
README.md said it was proved that nothing saved for others to see depends on how someone responded. That holds for earlier responses, but not for the one being sent. In a scratch copy, `respond` was made to rename each challenger "I challenged", and `stet prove` still passed. The test in src/access.tests caught it, and the program has no such leak.

### What else was tried, and held
- On the built server, 80 random summits (786 turns) were compared with a separate model of verdicts, cards, prizes, winners and each delegate's known words. Responses were sent twice and at once, among walkouts, a stranger's calls, early endings and `kill -9`.
- Summits that 4cc1414 left under way or ended were opened, played on or rematched by this build.
- Empty and huge codes, extreme turn numbers, and a list of 120,000 lines were refused cleanly.
- In scenes: lost replies to an answer, a rematch and a beginning; a long outage with a hidden tab; an old draft on a later turn; two tabs editing the terms; joining a rematch late; and inviting an address that has an account.
- The stream of changes looked the same to another delegate whether someone accepted or challenged. Timing wasn't measured.
- In Chromium, the mark agreed with the judge on ten odd spellings. Eight delegates, 40 meanings and very long names fit a screen 360 pixels wide.
