# Reviews

## 2027-01-09, at b855a8c
**I found no bug.**

### What I tried
- **In Chromium, on the built server:** 40 guesses on the example, half of them double-clicked, comparing the slip's payout and moves with the board and Trends after each. Drafting, a link, a new answer, publishing, clearing, bringing back and calling off, all through the desk. Going from one serial's desk to another's by the browser's history. A deadline that passes under an open slip, and one read in two time zones.
- **In scenes:** a colleague's change while the editor is confirming, a rival's guess under an open slip, lost replies to a chapter, a reload of the chapter form, declining to post or delete, odd stakes, and closing in the year 9999.
- **On the server:** a visitor and a reader asking for what's hidden, an editor inviting an address that's taken, 20 guesses at once, a guess repeated after a kill, odd text, and data saved by the first version.
- **At size:** 10,000 guesses with 600 chapters, eight strands of 2,000 combinations, and a stake of 31,000. No screen took a second to open.
- **The rounding,** searched with a copy of it in JavaScript. In about 600,000 boards played on the example, every question added up, and no guess lowered its own figure. The hardest board that I found for it opens its slip in 31 ms on the real page.

### For the owner to decide
I saw each of these. README.md or NOTES.md already names all but the last, and they look deliberate.

1. **A second account gets round "the editor can never play", and can feed a first.** An editor joined again with `+two` in their own address, and staked 1,000 in their own serial. On the example, 1,000 on "He survived" pays 1,314, or 2,220 once another account has thrown away 1,000 on "He drowned". Anyone can join, so the standings are only as honest as the readers.
2. **A refunded guess moves the odds for free.** On the example, Ann stakes 1,000 on "He survived", and a chapter says that the story never answers it. She gets the 1,000 back, but Cousin Julian stays at 5%, down from 21%. Her 100 on him then pays 967 in place of 385. A reader who expects a question to go unanswered can use that on purpose.
3. **New links can hand a reader a sure profit.** README.md's case works as it says, and brings back 187 or 228 for 130 staked.
4. **Whoever runs the server can see who guessed.** Its log has the account behind each guess, as it's made. That matters if the same person is the editor.
5. **A question can still add up to 99.** The case at the top of NOTES.md shows 33%, 33% and 33%. It's rare: in my copy of the rounding, one of about 300,000 random small boards with links didn't add up.
6. **"The readers' favorite" can come from a head start alone.** Publish two questions with answers A and B. Then add C to the first, and mark it as impossible with the second's B. Nobody has guessed, but the board says "The readers' favorite, at 33%", and names C with A. Readers may take that for other readers' opinion, or for a hint.

## 2027-01-09, at 0e9e5d9
**I found two small bugs.** In each, calling a question off lifts something that the editor isn't shown, though NOTES.md says that they are. Neither gives a wrong price or costs anyone points. I saw both in Chromium, on the built server.

### Bugs
1. **A drafted link is lifted without a word, and still publishes as if it held.**
   - *Input:* Publish three yes-or-no questions, A, B and C. Draft two links, "A's yes with B's no" and "B's yes with C's no", so that A requires C. Post a chapter that calls off B with "The story broke a link, or gave another answer". Then publish the draft.
   - *Right answer:* The editor is told that those links won't hold, before the chapter or before publishing. NOTES.md's rule is "No link is lifted unless the editor was shown it first". If B is called off as never answered, the same links hold up the draft.
   - *What it did:* The chapter's warning named no link. The draft went on listing both under "Marked as impossible", and publishing said "Readers will see it at once" and succeeded. Both links were saved for good, but readers see neither, and the board has all four endings of A and C.
2. **The editor isn't shown the clearings that a call-off lifts.**
   - *Input:* In the example, a chapter clears "By poison". The next calls off "How did Sir Giles die?" with "The story broke a link, or gave another answer".
   - *Right answer:* The warning names that clearing. NOTES.md says "Its links and clearings are lifted. The editor is first shown each of those". The ticket that added clearings didn't ask for this, so the owner may prefer to change that sentence.
   - *What it did:* The warning listed the one link, and said nothing of any clearing. Readers were then told that "Its links and clearings were lifted".

### What else I tried
- **In Chromium:** a held Enter, a double click and a double tap on Guess, with "Back it" opening under the pointer. Two editors rewording one question, removing answers in the form, and Back and a reload over unsaved forms. An editor demoted while confirming a chapter, a serial deleted under an open slip, and a guess sent while the server was down. Trends during publishing, sorting 70 guesses, the longest text on a 320-pixel phone, and about 1,000 random steps on the desk and the board.
- **Races,** 60 times each: a guess against deleting the serial, against settling its question, and against its reader becoming the serial's editor.
- **Accounts:** joining with an invited address, an editor re-inviting or withdrawing an invited admin, and restarts with another ADMIN_EMAIL.
- **Data:** 3,000 chapters with the longest recaps, then a kill. A second server on the same folder, and a log cut short, each of which is refused at startup.
- **Not tried:** `stet deploy docker`, out/backup and the verifying step of `stet release --verify`, whose tools weren't installed. The release itself passed.

### For the owner to decide
7. **An answer that's brought back can hand its first backer a fortune.** One question has three answers, and a chapter clears the first. Eight readers stake 500 each, on the second and the third by turns. Once the first is brought back it shows "<1%", although nobody could have backed it meanwhile. The first 10 points on it pay 1,512, and the next 10 pay 459. The editor's warning gives no figure. That's the pricing that the ticket asked for, but it's the same windfall that a new answer's even share is there to prevent.

## 2027-01-09, the owner's answers
Points 1 to 5 are accepted limits, and so is 7, which README.md now gives. Point 6 and the two bugs have been fixed.
