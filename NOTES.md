# Notes

## Open questions
None.

## Rules that must always hold

### Who may see and do what
- A **visitor** can join or sign in, and sees nothing else.
- A **reader** sees each published serial's questions, links, odds, chapters and standings. They back answers, and see their own guesses.
- An **editor** starts serials. In their own, they draft and publish questions, links and new answers, close guessing, and post chapters. They can invite and disable readers.
- An **admin** is an editor who also gives out roles, and can join a serial as one of its editors.
- Only a serial's editors see its draft, and a serial with nothing published is hidden from everyone but them and the admins.
- Nobody sees who backed an answer until its question is settled, not even the editor, and not even if the answer is cleared. If it's called off, for either reason, they never do. Whoever runs the server may know who guessed.

### The odds
- An answer is never shown as likelier than another that it logically requires, by the links and clearings that still stand, even by way of a question that the story never answers.
- A figure is less than one point from its price. Only an impossible answer shows 0%, and only a certain one 100%.
- At any one moment, an answer has the same figure on the board, in the slip and in Trends.
- How the figures are rounded changes no price, payout or standing, or which guesses are accepted.
- Calling a question off as never answered changes no other answer's price, even if it had guesses.
- Each chart in Trends ends at today's prices, unless its question was called off with its links lifted.
- Every answer is priced from the endings that are still possible, and at least one always is.
- No ending has a cleared answer, so it shows 0% and can't be backed.
- Clearing an answer and bringing it back, with nothing between, restores every price exactly.
- A new answer opens within a tenth of a percentage point of an even share among its question's possible answers, however much has been staked.

### Guessing
- A guess is refused if its price has changed since the reader looked.
- A guess is refused if its question is settled or called off, or if guessing has closed.
- No editor or admin plays in any serial. Whoever has edited a serial can't guess in it, even after losing the role, and whoever has guessed in it can't become its editor.
- Nobody spends points that they don't have, or spends someone else's.
- A payout is the most that its stake can buy at its price.
- A guess is never changed or taken back, and a right one pays just what it promised, once.
- Clearing, bringing back or adding an answer changes nobody's guesses, points or standing, apart from a chapter's usual 100 points.

### Editing
- Only a serial's editors change it, and only while they have the role.
- A published question, answer, link or chapter is never reworded or removed, unless its whole serial is deleted before anyone has guessed. A question only gains an answer while it's open.
- A question is only settled or called off by a chapter that names it, and that's final.
- An answer is only cleared or brought back by a chapter that names it, and only if its question was open until then.
- No question is settled on an answer that's still cleared.
- No chapter leaves the story without a possible ending, counting the links and clearings of questions that it never answers.
- Every link holds at the moment that it's published, and no new link mentions a question that's been called off, for either reason.
- No link or clearing is lifted unless the editor was shown it first.
- Guessing only opens again when an editor asks for that, or posts a chapter.
- No two questions in a serial have the same id.
- No question is published with, or gains, an answer that differs from another of its own only in case or spacing.
- Publishing more questions, links or answers never rules out an answer that was still possible.

## Other rules
- A question is called off for one of two reasons, and the list of chapters says which. Both give its stakes back, and count for nothing in the standings. One chapter may use both, and settle other questions too.
  - **The story never answers it.** Its links and clearings hold for good, and every ending still gives it an answer. While it's tied to an open question, the board shows the links that tie it, and includes it in the count of endings and in the favorite.
  - **The story broke one of its links, or gave an answer that wasn't offered.** Its links and clearings are lifted. The editor is first shown each of those, and each ruled-out answer that will be possible again. The chapter's own clearings come first, so the list has an answer that it clears, and not one that it brings back. This is what to do if the story does the impossible, and it's the reason for any call-off that was saved without one.
- A chapter may clear any answers of open questions, and bring back any that earlier chapters cleared. It's refused if it clears one that's already cleared, brings back one that isn't, or names one twice. It may settle or call off the same question too, and its clearings then come first.
  - The endings that are left keep their weights. An answer that's brought back is priced as if it had never been cleared, so links may still rule it out.
  - A cleared answer's question stays open, even with one answer left, and guesses on it wait. The board and "Your guesses" show a waiting guess as ruled out while its answer is at 0%, for whatever reason.
  - The list of chapters says what each cleared and brought back. Beside a cleared answer, the board names the last chapter that cleared it.
- Before a chapter is posted, the editor is shown what it clears and brings back, every other answer that it makes possible again, and every other answer to a question still open that it rules out or makes certain. It's refused if those have changed since, as when a colleague has just published a link.
- When a question's answers are compared, case and any white space at the ends don't count, and any run of white space counts as one space, including tabs and non-breaking spaces. That goes for drafting a question, for adding a new answer, and for rewording either. An answer is saved as it was typed.
  - A saved question that was published with two such answers plays like any other, and can still gain a different one. In a saved draft, such a pair holds up the draft until one is reworded or removed.
- A draft may hold one new answer, to a published, open question. It has to differ from the question's other answers, cleared or not. If its question is settled or called off first, it holds up the draft until it's removed.
  - On publishing, it gets the head start that opens it at its even share. That's a whole number of points, perhaps below zero, which weighs its endings as if they'd been promised on it. It never changes, and nobody is paid it.
  - Guesses that were already made stand, and lose if it's right.
  - The board marks it as new until the next chapter.
- Before a draft is published, the editor is shown each published answer whose percentage would change, with both figures. That includes those of a question that's never answered, since its chart moves. Publishing is refused if that list has changed since, so in a very busy serial the editor may have to close the guessing first.
- Drafted links may mention the new answer, or a cleared one. If a chapter then calls off one of a link's questions, for either reason, the link holds up the draft until it's removed, and the message names that question. Settling the question doesn't by itself hold it up.
- Odds may move when links are published or lifted, and when answers are cleared, brought back or added.
- Editors may invite readers.
- A reader has 1,000 points in each serial, and 100 more for each chapter that's been posted, however late they come.
- A stake is at least 10 points. An answer that's ruled out can't be backed, and nor can one so likely that the stake would win nothing.
- Before any guess or new answer, every possible ending is equally likely. An answer's odds double for each 500 points that are promised to its backers, and a payout is rounded down.
- A price is compared to a millionth, so a guess can be refused although its percentage looks the same.
- A question's figures add up to 100, with "<1%" counting as 0 and ">99%" as 100. That goes for the board and its bars, the slip and the moves that it foretells, "now" in Trends, the draft, and the changes shown before publishing. A chart's lines and "Chance then" round each price by itself.
  - If the nearest whole percents add up, they stay. Otherwise as few as it takes are rounded the other way, starting with the price that was nearest to that. Between equals, the one that's listed first gets the higher figure.
  - No move may show an answer as likelier than one that it requires. Another answer is moved instead, or answers to several questions move together. Where no such moves would do, the question doesn't add up.
  - A question whose nearest percents add up is never moved for another's sake, so a linked one may show 99 or 101. Say that three suspects are even, and each requires the 33% answer to a question that shows 33% and 67%. Whichever got 34% would be shown as likelier than what it requires, so they show 33% each.
  - Linked questions are rounded together. As many add up as can, then with the fewest moves, then with the figures nearest to their prices in all, and then with the higher figure for whichever is listed first.
  - A question that's never answered has figures only in the changes shown before publishing. It's rounded like an open one, but gives way if it would keep an open one from adding up.
  - The favorite ending's figure is never above one of its answers'. If it's just as likely as one of them, as when only one question is open, it has the lowest of their figures.
- The board calls the favorite "The likeliest ending", whether or not anyone has guessed, since a head start alone can put an ending ahead. It names none while there's a tie.
- An answer that has become certain or impossible is only paid or lost when its own question is settled.
- The standings go by what came back from settled guesses, less their stakes. They list only readers who have a settled guess, and those who are level share a place.
- Guessing closes for a whole serial, at once or at a set time. Posting a chapter opens it again, and clears that time.
- A question has 2 to 6 answers. A serial has up to 40 questions and 80 links, and its open and drafted questions make up to 2,000 combinations. Cleared answers and a drafted new one count toward both. A question that's never answered counts too, while links tie it to an open one, directly or through others like it. A link that's been lifted, or that a settlement has made impossible to break, ties nothing.
- A click beside a dialog only closes the slip. An editor's forms stay open until Cancel or Escape.
- A draft can't be published if one of its answers could never be right. Removing a drafted answer removes its links.
- Each chart has its own time axis, so only the charts' ends can be compared, and Trends says so.
- A chart shows up to 80 of a question's moves, evenly spaced, and also the move at which each new answer was published. That answer's line begins there, with a dot. A settled question's has one more, to 100% or 0%, and one that's never answered goes on moving with the questions that it's tied to. If it's called off for the other reason, its chart just stops.
