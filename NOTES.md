# Notes

## Open questions
The brief leaves these open. Each has the answer that the app gives today.

- **Should links outlast a question that's called off?** They don't, and that can break the brief's rule as a reader would see it. Say A requires B, and B requires C. If B's question is called off, A can be shown at 83% and C at 50%, and the editor isn't warned. That's right if the story broke a link, but wrong if it just never answers B. The alternative is a second way to call a question off, which keeps its links.
- **May an editor play in someone else's serial?** No. Colleagues talk, so "the editor can never play" is read strictly, and covers every editor and admin.
- **What if the story does something that was marked impossible?** The editor can't settle it that way. They call the question off, which gives its stakes back and lifts the links that mention it.
- **Can a settlement be undone?** No, since the winnings may have been spent. The editor is asked to confirm it first.
- **Can an editor play from a second account?** Yes, since nothing can tell that two addresses are one person's. Turning off joining in share/joining.stet doesn't stop them, since an editor can invite readers. The alternative is to turn it off, and let only admins invite. A reader can likewise lose points from a second account to improve their own price.
- **Should the odds hold still when links are published, or a question is called off?** They don't, since every answer is priced from the endings as they now are. A reader who has already guessed may then be able to back the other side for a sure profit. It takes no points from anyone else, but it counts in the standings.
- **Should the charts share one time axis?** They don't. Each spreads its own question's moves across its width, so only their ends can be compared, and further left an answer's line may be above one that it requires. "Chance then" is likewise from each guess's own moment. A shared axis would need a time on each saved reading.
- **May whoever runs the server know who guessed?** They can. Its data has every guess, and its log says who made one and when.

## Rules that must always hold

### Who may see and do what
- A **visitor** can join or sign in, and sees nothing else.
- A **reader** sees each published serial's questions, links, odds, chapters and standings. They back answers, and see their own guesses.
- An **editor** starts serials. In their own, they draft and publish questions and links, close guessing, and post chapters. They can invite and disable readers.
- An **admin** is an editor who also gives out roles, and can join a serial as one of its editors.
- Only a serial's editors see its draft, and a serial with nothing published is hidden from everyone but them and the admins.
- Nobody sees who backed an answer until its question is settled, not even the editor. If it's called off, they never do.

### The odds
- An answer is never shown as likelier than another that it logically requires, by the links that still stand.
- The figures that Trends gives for "now" are today's prices, and so is the end of each chart, unless its question was called off.
- Every answer is priced from the endings that are still possible, and at least one always is.

### Guessing
- A guess is refused if its price has changed since the reader looked.
- A guess is refused if its question is settled or called off, or if guessing has closed.
- The editor can never play. Whoever has edited a serial can't guess in it, even after losing the role, and whoever has guessed in it can't become its editor.
- Nobody spends points that they don't have, or spends someone else's.
- A payout is the most that its stake can buy at its price.
- A guess is never changed or taken back, and a right one pays just what it promised, once.

### Editing
- Only a serial's editors change it, and only while they have the role.
- A published question, link or chapter is never reworded or removed, unless its whole serial is deleted before anyone has guessed.
- A question is only settled by a chapter that names it. It stays settled, and is never settled in a way that was marked impossible.
- Guessing only opens again when an editor asks for that, or posts a chapter.
- No two questions in a serial have the same id.
- Publishing more questions or links never rules out an answer that was still possible.

## Other rules
- A reader has 1,000 points in each serial, and 100 more for each chapter that's been posted, however late they come.
- A stake is at least 10 points. An answer that's ruled out can't be backed, and nor can one so likely that the stake would win nothing.
- Before any guess, every possible ending is equally likely. An answer's odds double for each 500 points that are promised to its backers, and a payout is rounded down.
- A price is compared to a millionth, so a guess can be refused although its percentage looks the same.
- Each percentage is rounded by itself, so a question's may not add up to 100.
- An answer that has become certain or impossible is only paid or lost when its own question is settled.
- The standings go by what came back from settled guesses, less their stakes. They list only readers who have a settled guess, and those who are level share a place.
- Guessing closes for a whole serial, at once or at a set time. Posting a chapter opens it again, and clears that time.
- A question has 2 to 6 answers. A serial has up to 40 questions and 80 links, and its open and drafted questions make up to 2,000 combinations.
- A click beside a dialog only closes the slip. An editor's forms stay open until Cancel or Escape.
- A draft can't be published if one of its answers could never be right. Removing a drafted answer removes its links.
- A chart shows up to 80 of a question's moves, evenly spaced. A settled question's has one more, to 100% or 0%, and a called-off one's just stops.
