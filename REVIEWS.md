# Reviews

## 2027-01-09, at b855a8c
**I found no bug.**

### What I tried
- **In Chromium, on the built server:** 40 guesses on the example, half of them double-clicked, comparing the slip's payout and moves with the board and Trends after each. Drafting, a link, a new answer, publishing, clearing, bringing back and calling off, all through the desk. Going from one serial's desk to another's by the browser's history. A deadline that passes under an open slip, and one read in two time zones.
- **In scenes:** a colleague's change while the editor is confirming, a rival's guess under an open slip, lost replies to a chapter, a reload of the chapter form, declining to post or delete, odd stakes, and closing in the year 9999.
- **On the server:** a visitor and a reader asking for what's hidden, an editor inviting an address that's taken, 20 guesses at once, a guess repeated after a kill, odd text, and data saved by the first version.
- **At size:** 10,000 guesses with 600 chapters, eight strands of 2,000 combinations, and a stake of 31,000. No screen took a second to open.
- **The rounding,** searched with a copy of it in JavaScript. In about 600,000 boards played on the example, every question added up, and no guess lowered its own figure. The hardest board that I found for it opens its slip in 31 ms on the real page.

### For the owner to decide
I saw each of these. README.md or NOTES.md already names all but the last, and they look deliberate.

1. **A second account gets round "the editor can never play", and can feed a first.** An editor joined again with `+two` in their own address, and staked 1,000 in their own serial. On the example, 1,000 on "He survived" pays 1,314, or 2,220 once another account has thrown away 1,000 on "He drowned". Anyone can join, so the standings are only as honest as the readers.
2. **A refunded guess moves the odds for free.** On the example, Ann stakes 1,000 on "He survived", and a chapter says that the story never answers it. She gets the 1,000 back, but Cousin Julian stays at 5%, down from 21%. Her 100 on him then pays 967 in place of 385. A reader who expects a question to go unanswered can use that on purpose.
3. **New links can hand a reader a sure profit.** README.md's case works as it says, and brings back 187 or 228 for 130 staked.
4. **Whoever runs the server can see who guessed.** Its log has the account behind each guess, as it's made. That matters if the same person is the editor.
5. **A question can still add up to 99.** The case at the top of NOTES.md shows 33%, 33% and 33%. It's rare: in my copy of the rounding, one of about 300,000 random small boards with links didn't add up.
6. **"The readers' favorite" can come from a head start alone.** Publish two questions with answers A and B. Then add C to the first, and mark it as impossible with the second's B. Nobody has guessed, but the board says "The readers' favorite, at 33%", and names C with A. Readers may take that for other readers' opinion, or for a hint.
