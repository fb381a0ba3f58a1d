# Guess the Next Chapter

This is a prediction game for the readers of a serial story. The story's editor asks a few questions, such as who sent the letter and who inherits, and adds *links*, which mark the answers that can't be true together. Readers back answers with free points. Every answer is priced from the endings that are still possible, so backing one theory moves the related ones.

As chapters come out, the editor settles questions, and the standings show who saw it coming. The editor can also clear a suspect, bring one back, add a new answer, or call a question off and refund its stakes. NOTES.md has the full rules.

## Trying it
You need Stet, and Node 22.15 or later. Start the server from this folder:

    ADMIN_EMAIL=you@example.com ADMIN_PASSWORD=a-long-password stet run --watch

Those two settings add the first admin. Without one, nobody can start a serial.

1. **Publish the example.** Open http://127.0.0.1:8081, and sign in with that address and password. Press "Start from an example", then "Publish the draft", and then "Publish".
2. **Join as a reader.** Editors can't play, so open the same address in a private window, and press "Create an account". Join as Ann, with ann@example.com and a password. No mail is sent, so copy the code that it asks for from the server's terminal.
3. **Read the odds.** Open "The Letter at Harrow End". Ann has 1,000 points, and the four people who may have sent the letter show 32%, 21%, 16% and 31%.
4. **Make a guess.** Under "Who sent the letter?", press "Guess" beside Edmund, and choose a stake of 100. The slip says that Ann gets back 478 if she's right. It lists five moves in the odds, beginning with "16% → 27%", and ends with "And 2 other answers." Press "Back it", and the senders show 28%, 18%, 27% and 27%.
5. **Post a chapter.** In the editor's window, type a chapter title, and choose Edmund under "Who sent the letter?". Press "Post the chapter", read what will follow from it, and press "Post it".
6. **See who was right.** Ann now has 1,478 points, which includes the 100 that each chapter gives every reader. "He survived" shows 100%, since the dead don't write letters. Under "Standings", she leads with +378.

To run a serial of your own, press "New serial", and draft its questions and links at the "Editor's desk". Close the guessing there before each chapter comes out, or its first readers can bet on what they know. Admins make other editors on the People screen, and can demote or disable each other. Anyone can join as a reader, unless you change that in share/joining.stet.

## Limits that you should know
- **A published question, answer or link can't be reworded or removed,** so read a draft with care. Two answers that differ only in case or spacing are refused, but answers can still look alike in other ways, as with a Cyrillic "о" for a Latin "o", an invisible character, or two names for one person.
- **A second account can't be detected.** An editor could play with one, and a reader could throw away its points to improve their own odds. So the standings are only as honest as the people who play.
- **Whoever runs the server can tell who guessed,** from its data and its log. That matters if they're also the editor.
- **The odds can move a reader's way for free,** which can give them a sure profit if they then back the other side. That happens when someone else guesses, when links are published or lifted, and when answers are cleared, brought back or added. Say that a reader stakes 100 on the first of two answers, and the editor then publishes a six-answer question, five of whose answers are impossible with the second. Another 30 on the second brings back 187 or 228 for the 130 staked.
- **A refunded guess can still move the odds.** If the story never answers a question, its stakes come back, but the moves that they made stay. A reader who expects that can use it on purpose.
- **An answer that's brought back can pay its first backer very well.** It's priced as if it had never been cleared, so after busy play on its rivals it returns near nothing. After eight stakes of 500 on the other two answers of three, the first 10 points on it pay 1,512.
- **A question's percentages may add up to 99 or 101,** though that's rare. Say that three suspects are even, and each requires the 33% answer to a question that shows 33% and 67%. Whichever got 34% would look likelier than what it requires, so they show 33% each.

## What's proved, and what's only tested
`stet prove` shows that a rule holds for every input, while `stet test` only tries some. The proofs take the code of the store, of signing in and of the page's runtime on trust. They say nothing of a call that panics or never ends. They cover the changes that this version makes, and not what an earlier one saved.

### The brief's rules
The four rules in SPEC.md are all proved.
1. **An answer is never shown as likelier than another that it logically requires.** That holds for its exact price and for its rounded percentage, by the links and clearings that still stand. It's about one moment, so it doesn't compare two old guesses, or earlier points on two charts.
2. **A guess is refused if its price has changed since the reader looked.**
3. **A guess is refused if its question is settled.** So is one on a question that's been called off, or one that comes after guessing has closed.
4. **The editor can never play.** No editor's or admin's account can guess, and nor can one that used to edit that serial.

These proofs stop short of the screen. It's only tested that the page draws each percentage beside the right answer, and sends back the price that it showed.

### What else is proved
- **The odds.** Only an impossible answer shows 0%, and only a certain one 100%. Every percentage is less than a point from its price. Calling a question off as never answered moves no price, and clearing an answer and bringing it straight back restores every price. Each chart ends at today's prices, unless its question was called off with its links lifted.
- **Guesses.** A guess costs just its stake, nobody spends points that they don't have, and no guess is ever changed or removed.
- **Points and standings.** A reader's points are their free ones, less their stakes, plus the payouts of their right guesses and any refunds. The standings rank readers by what they've won on settled guesses.
- **Chapters.** A chapter settles, calls off, clears and brings back just what the editor chose, and always leaves a possible ending. Its warning lists exactly the links and clearings that it lifts, and the other answers that it makes possible again. For questions that stay open, it also lists exactly the other answers that it rules out or makes certain. The chapter is refused unless it comes with that warning.
- **Publishing.** It adds just the draft that the editor saw, and is refused unless it comes with the list of the percentages that it changes. It never rules out an answer that was possible, or adds a link to a question that's been called off. It adds no answer that counts as the same as another, though which answers count as the same is only tested.
- **Editing.** Only a serial's editors can change it, though an admin who hasn't played it can become one. No published question, answer, link or chapter is reworded or removed, unless the serial is deleted before anyone has guessed, and a settlement is final. Guessing only opens again when an editor asks for that, or posts a chapter.
- **Secrets.** A draft makes no difference to what the eight queries about serials tell anyone but its editors. "Your guesses" is sent only the reader's own.

### What's checked on every change
These three rules aren't proved, but the server refuses any change that would break one.
- A payout is the most that its stake can buy at its price.
- A new answer opens within a tenth of a percentage point of an even share.
- No two questions in a serial have the same id. Several of the proofs above rest on that.

### What's only tested
- **How far a guess, a clearing or a new answer moves the odds** is only tested. Generated games are played on the server, beside a separate model of the prices, payouts, points and standings.
- **That percentages add up to 100** wherever they can is tested against a model that tries every rounding.
- **That a lone reader can't make a sure profit** is tested through guesses, settlements and new unlinked questions. The limits above say where that stops.
- **That no reply gives away who made an unsettled guess,** or an unpublished serial, is only tested. So is keeping a draft out of the replies to changes.
- **Everything else** is only tested too. That includes what each screen shows and sends, accounts and roles, drafting and its limits, readers acting at once, crashes, the largest serials, and data that an earlier version saved.

`stet prove --list-claims` prints every claim just as it's proved, including those that this leaves out.

## Finding your way in the code
- share/ is the game itself, which the page and the server both run.
  - Read plot, endings, strands, odds and bets, in that order, for how an answer is priced and a guess is paid.
  - percentage turns one price into the figure that readers see. figures does that for a whole plot, and rounding chooses which to round the other way.
  - publishing says what a draft may add. settling and clearing say what a chapter does, and warning what its editor is shown first.
  - odds_proofs and strand_proofs have only proofs.
- src/ is the server. state.stet has what it saves, rules.stet what no change may do, and access.stet who may see what. The tests' shared helpers are in helpers.tests, and example.tests plays the six steps above.
- site/src/ is the page, with a file for each screen. It uses Stet's dialogs, toasts, avatars and data tables. It leaves out widgets/tabs, since a serial's sections are links with their own addresses, and the combobox and menus, since a question has at most six answers to choose from.

## Putting it online
Stet's pages are experimental.

For a hosting service, run `stet release --verify --target x86_64-linux-gnu` and then `stet deploy docker`, which adds a Dockerfile and out/backup. Ship everything in out/, and give it these settings. `stet doc DEPLOY BACKUPS` has the rest.
- HOST=0.0.0.0 serves other machines, and PORT is 8080 by default. HOSTS lists the names that people call it by, separated by commas, such as notes.example.com or a router's nas.lan or nas.fritz.box. The server refuses any other, apart from an address or a local name such as localhost.
- STET_BEHIND_PROXY=https says that a proxy in front of it handles TLS. With no proxy, as on a local network, set it to `none`. Passwords and cookies then travel unencrypted.
- DATA is the folder that it saves in, which has to be on a disk that lasts. After the first start, set DATA_THERE=1, so that it won't start empty if that disk is missing. Back it up with `out/backup --from FOLDER --to NEW_FOLDER`, and never with cp.
- ADMIN_EMAIL and ADMIN_PASSWORD add an admin. Use an address that's yours, since its mail can reset the password. If no admin can sign in, a new address adds another.
- SMTP is the mail relay's HOST:PORT, and SMTP_LOGIN is user:password@HOST if it needs a login. MAIL_FROM is the sender's address, and SITE_URL is where a mail's links lead.
