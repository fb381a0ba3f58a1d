# Notes

## Open questions
The brief leaves these open. Each has the answer that the app gives today.

- **May an editor play in someone else's serial?** No. Colleagues talk, so "the editor can never play" is read strictly, and covers every editor and admin.
- **What if the story does something that was marked impossible?** The editor can't settle it that way. They call the question off, which gives its stakes back and lifts the links that mention it.
- **Can a settlement be undone?** No, since the winnings may have been spent. The editor is asked to confirm it first.
- **Can an editor play from a second account?** Nothing can tell that two addresses are one person's. If that matters, turn off joining in share/joining.stet, and invite the readers.

## Rules that must always hold

### Who may see and do what
- A **visitor** can join or sign in, and sees nothing else.
- A **reader** sees each published serial's questions, links, odds, chapters and standings. They back answers, and see their own guesses.
- An **editor** starts serials. In their own, they draft and publish questions and links, close guessing, and post chapters. They can invite and disable readers.
- An **admin** is an editor who also gives out roles, and can join a serial as one of its editors.
- Only a serial's editors see its draft, and a serial with nothing published is hidden from readers.
- Nobody sees who backed an answer until its question is settled, not even the editor.

### The odds
- An answer is never shown as likelier than another that it logically requires.
- Every answer is priced from the endings that are still possible, and at least one always is.

### Guessing
- A guess is refused if its price has changed since the reader looked.
- A guess is refused if its question is settled or called off, or if guessing has closed.
- The editor can never play. Whoever has edited a serial can't guess in it, even after losing the role, and whoever has guessed in it can't become its editor.
- Nobody spends points that they don't have, or spends someone else's.
- A guess is never changed or taken back, and a right one pays just what it promised, once.

### Editing
- Only a serial's editors change it.
- A published question, link or chapter is never reworded or removed, unless its whole serial is deleted before anyone has guessed.
- A settled question stays settled, and never in a way that was marked impossible.
- Publishing more questions or links never rules out an answer that was still possible.
