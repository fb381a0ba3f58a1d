# Notes

## Rules that must always hold

### Who may see and do what
- A **visitor** can join or sign in, and sees nothing else.
- A **reader** sees each published serial's questions, links, odds, chapters and standings. They back answers, and see their own guesses.
- An **editor** starts serials, and can invite and disable readers. Only a serial's editors change it, and only while they have the role.
- An **admin** is an editor who also gives out roles, and can join a serial as one of its editors.
- No editor or admin plays in any serial. Whoever has edited a serial can't guess in it, even after losing the role, and whoever has guessed in it can't become its editor.
- Only a serial's editors see its draft, and a serial with nothing published is hidden from everyone but them and the admins.
- Nobody is shown who backed an answer until its question is settled, not even the editor, and not even if the answer is cleared. If the question is called off, they never are.

### The odds
- Every answer is priced from the endings that are still possible, and at least one always is. No ending has a cleared answer, so it shows 0%. A question that the story never answers keeps its links and clearings for good, and every ending still gives it an answer.
- An answer is never shown as likelier than another that it logically requires, by the links and clearings that still stand, even by way of a question that the story never answers.
- A figure, which is the percentage that readers see, is less than one point from its price. Only an impossible answer shows 0%, and only a certain one 100%. Nothing is priced, paid, accepted or refused by a figure.
- At any one moment, an answer has the same figure on the board, in the slip and in Trends.
- Each chart in Trends ends at today's prices, unless its question was contradicted.
- Calling a question off as never answered changes no other answer's price, even if it had guesses.
- Clearing an answer and bringing it back, with nothing between, restores every price exactly.
- A new answer opens within a tenth of a percentage point of an even share among its question's possible answers, however much has been staked.

### Guessing
- A guess is refused if its price has changed since the reader looked, if its question is settled or called off, if its answer is ruled out, or if guessing has closed.
- Guessing only opens again when an editor asks for that, or posts a chapter.
- Nobody spends points that they don't have, or spends someone else's.
- A payout is the most that its stake can buy at its price.
- A guess is never changed or taken back, and a right one pays just what it promised, once.
- Clearing, bringing back or adding an answer changes nobody's guesses, points or standing, apart from a chapter's usual 100 points.

### Publishing
- A published question, answer, link or chapter is never reworded or removed, unless its whole serial is deleted before anyone has guessed. A question only gains an answer while it's open.
- Publishing never rules out an answer that was still possible.
- No new link mentions a question that's been called off, so every link holds when it's published. One that was drafted earlier holds up the draft until it's removed, and the message names the question.
- No question is drafted with, is published with or gains a **twin**, which is an answer that differs from another of its own, cleared or not, only in case or spacing. White space at the ends doesn't count, and any run of it counts as one space, including tabs and non-breaking spaces. Twins that an earlier version saved hold up a draft until one is reworded or removed, but don't stop a published question from being played or gaining a different answer.
- No two questions in a serial have the same id.

### Chapters
- A question is only settled or called off by a chapter that names it, and that's final. It's never settled on an answer that's still cleared.
- An answer is only cleared or brought back by a chapter that names it, and only if its question was open until then.
- No link or clearing is lifted unless the editor was shown it first. A chapter's warning also lists what it clears and brings back, every other answer that it makes possible again, and every other answer to a question still open that it rules out or makes certain. The chapter is refused if its warning has changed since, as when a colleague has just published a link.

## Other rules

### Points and prices
- A reader has 1,000 points in each serial, and 100 more for each chapter that's been posted, however late they come.
- A stake is at least 10 points, and is refused if it would win nothing.
- Before any guess or new answer, every possible ending is equally likely. An answer's odds double for each 500 points that are promised to its backers, and a payout is rounded down.
- A price is compared to a millionth, so a guess can be refused although its percentage looks the same.
- A guess is only paid or lost when its own question is settled, even if its answer has become certain or impossible. While it waits at 0%, the board and "Your guesses" show it as ruled out.
- The standings go by what came back from settled guesses, less their stakes. They list only readers who have a settled guess, and those who are level share a place.
- Guessing closes for a whole serial, at once or at a set time. Posting a chapter clears that time.

### Drafts
- A question has 2 to 6 answers, each saved as it was typed. A serial has up to 40 questions and 80 links, and its open and drafted questions make up to 2,000 combinations. Cleared answers and a drafted new one count toward both. A question that's never answered counts too, while links tie it to an open one, directly or through others like it. A link that's been lifted, or that a settlement has made impossible to break, ties nothing.
- A draft can't be published if one of its answers could never be right.
- A drafted link may mention the draft's new answer or a cleared one, and can still be published once one of its questions is settled. Removing a drafted answer removes its links.
- A draft may hold one **new answer**, to a published, open question. If that question closes first, the answer holds up the draft until it's removed. On publishing, it gets the head start that opens it at its even share. That's a whole number of points, perhaps below zero, which weighs its endings as if they'd been promised on it. The head start never changes, and nobody is paid it. The board marks the answer as new until the next chapter.
- Before a draft is published, the editor is shown each published answer whose figure would change, with the old and the new. That includes those of a question that's never answered, since its chart moves. Publishing is refused if that list has changed since, so in a very busy serial the editor may have to close the guessing first.
- A click beside a dialog only closes the slip. An editor's forms stay open until Cancel or Escape.

### Calling off and clearing
- A question is **called off** for one of two reasons, and the list of chapters says which. Both give its stakes back, and count for nothing in the standings. One chapter may use both, and settle other questions too.
  - It's **never answered** if the story just leaves it. While it's tied to an open question, the board shows the links that tie it, and includes it in the count of endings and in the likeliest one.
  - It's **contradicted** if the story broke one of its links, or gave an answer that wasn't offered. Its links and clearings are lifted. This is what to do if the story does the impossible, and it's the reason for any call-off that was saved without one.
- A chapter may **clear** any answers of open questions, and bring back any that earlier chapters cleared. It's refused if it clears one that's already cleared, brings back one that isn't, or names one twice.
  - Its clearings come before its verdicts. So it can bring an answer back and settle on it, and if it contradicts a question, the clearings that it lifts include its own, and not one that it brings back.
  - The endings that are left keep their weights, and the question stays open, even with one answer left. Links may still rule out an answer that's brought back.
  - The list of chapters says what each cleared and brought back. Beside a cleared answer, the board names the last chapter that cleared it.

### Figures and charts
- A question's figures add up to 100, with "<1%" counting as 0 and ">99%" as 100. That goes for the board and its bars, the slip and the moves that it foretells, "now" in Trends, the draft, and the changes shown before publishing. A chart's lines and "Chance then" round each price by itself.
  - If the nearest whole percents add up, they stay, even if a linked question then can't. Otherwise as few as it takes are rounded the other way, starting with the price that was nearest to that. Between equals, the one that's listed first gets the higher figure.
  - No move may show an answer as likelier than one that it requires. Another answer is moved instead, or answers to several questions move together. Where no such moves would do, the question doesn't add up.
  - Linked questions are rounded together. As many add up as can, then with the fewest moves, then with the figures nearest to their prices in all, and then with the higher figure for whichever is listed first.
  - A question that's never answered has figures only in the changes shown before publishing. It's rounded like an open one, but gives way if it would keep an open one from adding up.
- The board names "The likeliest ending" whether or not anyone has guessed, since a head start alone can put one ahead, and names none while there's a tie. Its figure is never above one of its answers'. If it's just as likely as one of them, as when only one question is open, it has the lowest of their figures.
- Each chart has its own time axis, so only the charts' ends can be compared, and Trends says so.
- A chart shows up to 80 of a question's moves, evenly spaced, and also the move at which each new answer was published. That answer's line begins there, with a dot. A settled question's chart has one more move, to 100% or 0%, and a contradicted one's just stops. One that's never answered goes on moving with the questions that it's tied to.
