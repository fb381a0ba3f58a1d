# Notes

## Open questions
There are none.

## Rules that must always hold

### Who may see and do what
- A **visitor** can join or sign in, and sees nothing else.
- A **reader** sees each published serial's questions, links, odds, chapters and standings. They back answers, and see their own guesses.
- An **editor** starts serials. In their own, they draft and publish questions and links, close guessing, and post chapters. They can invite and disable readers.
- An **admin** is an editor who also gives out roles, and can join a serial as one of its editors.
- Only a serial's editors see its draft, and a serial with nothing published is hidden from everyone but them and the admins.
- Nobody sees who backed an answer until its question is settled, not even the editor. If it's called off, for either reason, they never do. Whoever runs the server may know who guessed.

### The odds
- An answer is never shown as likelier than another that it logically requires, by the links that still stand, even by way of a question that the story never answers.
- Calling a question off as never answered changes no other answer's price, even if it had guesses.
- The figures that Trends gives for "now" are today's prices, and so is the end of each chart, unless its question was called off with its links lifted.
- Every answer is priced from the endings that are still possible, and at least one always is.

### Guessing
- A guess is refused if its price has changed since the reader looked.
- A guess is refused if its question is settled or called off, or if guessing has closed.
- No editor or admin plays in any serial. Whoever has edited a serial can't guess in it, even after losing the role, and whoever has guessed in it can't become its editor.
- Nobody spends points that they don't have, or spends someone else's.
- A payout is the most that its stake can buy at its price.
- A guess is never changed or taken back, and a right one pays just what it promised, once.

### Editing
- Only a serial's editors change it, and only while they have the role.
- A published question, link or chapter is never reworded or removed, unless its whole serial is deleted before anyone has guessed.
- A question is only settled or called off by a chapter that names it, and that's final.
- No chapter leaves the story without a possible ending, counting the links of questions that it never answers.
- No new link mentions a question that the story never answers.
- No link is lifted unless the editor was shown it first.
- Guessing only opens again when an editor asks for that, or posts a chapter.
- No two questions in a serial have the same id.
- Publishing more questions or links never rules out an answer that was still possible.

## Other rules
- A question is called off for one of two reasons, and the list of chapters says which. Both give its stakes back, and count for nothing in the standings. One chapter may use both, and settle other questions too.
  - **The story never answers it.** Its links still hold, and every ending still gives it an answer. While it's tied to an open question, the board shows the links that tie it, and includes it in the count of endings and in the favorite. A link to it that was already drafted holds up the draft until it's removed.
  - **The story broke one of its links, or gave an answer that wasn't offered.** Its links are lifted. The editor is first shown each of those, and each ruled-out answer that will be possible again. This is what to do if the story does the impossible, and it's the reason for any call-off that was saved without one.
- Odds may move when links are published or lifted.
- Editors may invite readers.
- A reader has 1,000 points in each serial, and 100 more for each chapter that's been posted, however late they come.
- A stake is at least 10 points. An answer that's ruled out can't be backed, and nor can one so likely that the stake would win nothing.
- Before any guess, every possible ending is equally likely. An answer's odds double for each 500 points that are promised to its backers, and a payout is rounded down.
- A price is compared to a millionth, so a guess can be refused although its percentage looks the same.
- Each percentage is rounded by itself, so a question's may not add up to 100.
- An answer that has become certain or impossible is only paid or lost when its own question is settled.
- The standings go by what came back from settled guesses, less their stakes. They list only readers who have a settled guess, and those who are level share a place.
- Guessing closes for a whole serial, at once or at a set time. Posting a chapter opens it again, and clears that time.
- A question has 2 to 6 answers. A serial has up to 40 questions and 80 links, and its open and drafted questions make up to 2,000 combinations. One that's never answered counts too, while links tie it to an open one, directly or through others like it. A link that's been lifted, or that a settlement has made impossible to break, ties nothing.
- A click beside a dialog only closes the slip. An editor's forms stay open until Cancel or Escape.
- A draft can't be published if one of its answers could never be right. Removing a drafted answer removes its links.
- Each chart has its own time axis, so only the charts' ends can be compared, and Trends says so.
- A chart shows up to 80 of a question's moves, evenly spaced. A settled question's has one more, to 100% or 0%, and one that's never answered goes on moving with the questions that it's tied to. If it's called off for the other reason, its chart just stops.
