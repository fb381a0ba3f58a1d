# Guess the Next Chapter

A prediction game for the readers of a serial story. Its editor asks a few questions, and marks the combinations of answers that can't happen. Readers back answers with free points. Every answer is priced from the endings that are still possible, so backing one theory moves the related ones. As chapters come out, the editor clears suspects, brings them back, adds new ones and settles questions, and the standings show who saw it coming.

## Starting it

    ADMIN_EMAIL=you@example.com ADMIN_PASSWORD=a-long-password stet run --watch

Open http://127.0.0.1:8081, sign in with those, and press "Start from an example". Publish its draft. Editors can't play, so to guess, join as a reader in a private window. `stet run` prints the code that it would mail you. The server also starts with no settings, but then nobody can start a serial.

Anyone can join as a reader, unless share/joining.stet says otherwise. Admins make editors on the People screen, and can demote or disable each other. No editor or admin can play, but editors may invite readers, and **a second account can't be detected**. Whoever runs the server can tell who guessed, from its data and its log. `stet test` and `stet run --watch` need Node 22.15 or later.

A question can't be given two answers that differ only in case or spacing, but **answers can still look alike in other ways,** as with a Cyrillic "о" for a Latin "o", an invisible character, or two names for one person. A published answer can't be removed, so read a draft with care.

An answer that's brought back is priced as if it had never been cleared. **After busy play on its rivals it can return near nothing, and pay its first backer very well.** After eight stakes of 500 on the other two answers of three, for instance, the first 10 points on it pay 1,512.

## Finding your way
- NOTES.md has the rules, including the two reasons for calling a question off, clearing an answer, and a new answer's head start.
- share/ is the game itself, which the page and the server both run. Read plot, endings, strands, odds, bets, rounding and figures, in that order. The prices come from a logarithmic market maker, which weighs each strand of linked questions by itself. The percentages on the screens come from figures.stet, and nothing is priced from them. strand_proofs.stet is only a proof.
- src/ is the server. state.stet has what it saves, rules.stet what no change may do, and access.stet who may see what. privacy.stet is only a proof.
- site/src/ is the page, with a file for each screen. It uses Stet's dialogs, toasts, avatars and data tables. It leaves out widgets/tabs, since a serial's sections are links with their own addresses, and the combobox and menus, since a question has at most six answers to choose from.

## What's proved
`stet prove` shows these for every input. Here an answer's *price* is its chance, to a millionth, and its *figure* is the whole percentage that readers see.

The proofs share these limits:
- How far a guess moves the prices, and what it pays, aren't proved. The next two sections cover those.
- That the page shows these figures and warnings, and sends back the price, draft or warning that was on the screen, is only tested.
- They take the code of the store, of signing in and of the page's runtime on trust, and say nothing of a call that panics or never ends. A rule about changes covers those that this build makes, and not rows that were saved before it.

**The odds**
- The endings that are priced are exactly those that fit the settled questions, have no cleared answer and break no link. Each gives an answer to any question that the story never answers.
- An answer's price, bar and figure are never above those of an answer that it requires, however the figures are rounded to add up. Nor is the favorite ending's price or figure above its answers'. "Requires" goes by the links and clearings that haven't been lifted, even through a question that the story never answers. This is about one moment, so it doesn't cover the "Chance then" of two guesses, or earlier points on two charts.
- A figure is less than one point from its price, and "Chance then" is within half a point. Only an impossible answer is priced at nothing or shown as 0%, and only an inevitable one as certain or 100%. That the figures add up to 100 is only tested.
- Calling a question off as never answered leaves every price just as if it had stayed open. A figure may still be rounded the other way.
- A cleared answer is priced at nothing. Clearing answers in one chapter and bringing them back in the next, with nothing between, restores every price exactly.
- Every chart in Trends ends at today's prices, however long its history, unless its question was called off with its links lifted. A line rounds its price by itself, so it may end a point away from the figure for "now".

**Guessing and editing**
- A guess is accepted exactly when all of these hold. It's then saved as it was asked for, and costs just its stake.
  - It comes from a reader who has never edited the serial.
  - It backs an answer to an open question, before guessing closes, at the price that the answer has now.
  - It stakes at least 10 points, which the reader has, and would win something.
- A chapter is accepted exactly when all of these hold. It then settles, clears and brings back just what the editor chose, and opens the guessing again.
  - It comes from one of the serial's editors, who has seen all the earlier chapters, and something has been published.
  - It only clears answers that aren't cleared, and only brings back ones that are. Each belongs to an open question, and is named once.
  - It only settles or calls off open questions, each once, and only settles a question on one of its own answers.
  - It leaves some ending possible, and does just what the editor's warning says.
- The warning before a chapter lists exactly the links and clearings that it would lift, and the other answers that it would make possible again. For questions that stay open, it also lists exactly the other answers that it would rule out or make certain.
- The warning before publishing lists exactly the published answers whose figures would change, with the old and the new.
- Publishing adds just the draft that the editor saw, and only if every answer in it could be right and the warning still holds. A new answer has to differ from the others of an open question that has room for it.
- Closing the guessing saves the time that was asked for.
- The page asks before it posts a chapter, publishes a draft or deletes a serial.
- No mutation, including any that's added later, can:
  - take a guess from an editor, in someone else's name, on a question that isn't open, or after guessing has closed;
  - take a guess at any but the going price, for more points than the reader has, or with nothing to win;
  - change or remove a guess, or delete a serial that has one;
  - change what's promised on an answer, except by a guess's payout;
  - change a serial or its draft for anyone but its editors, except that an admin who hasn't played it can make themselves one;
  - open or close the guessing, except by an editor's asking (`closing.set`) or by a chapter (`chapters.post`);
  - add to an existing serial a link that mentions a question that's been called off, for either reason;
  - add to an existing serial an answer that's a *twin* of another to the same question, though it's only tested that twins are just the answers that differ only in case or spacing;
  - reword or remove a published question, answer, link or chapter, short of deleting a serial that nobody has played;
  - change a new answer's head start, alter a question that's no longer open, or leave no ending possible;
  - rule out an answer without a chapter, or slip a question, an answer or a link in with one;
  - settle a question, or clear or bring back an answer, without a chapter that names it.
- Those rules rely on adding up a reader's points, gathering what's promised, looking up who edits or has played a serial, and finding the answers that a draft rules out. Each of those is proved too.

**Points and standings**
- A reader has 1,000 points and 100 for each chapter, less their stakes, plus what has come back. A right guess returns its payout, one that's called off for either reason its stake, and any other nothing. A chapter never lowers a reader's points.
- A chapter that closes no question gives each reader just 100 points, and publishing changes nobody's points. Neither changes a guess or anyone's winnings. For publishing, that rests on drafted questions being open, which is only tested.
- The standings list each reader who has a settled guess, once, with the winnings and counts of just those guesses. The most winnings come first, and a place is one more than the number of readers ahead.

**Secrets**
- Only a serial's editors can read its draft, and any admin who hasn't played it can become one. For everyone else, a draft makes no difference to any reply or refusal from the eight queries in src/privacy.stet. A new query has to be added there.
- A serial with no published question is refused to all but its editors and the admins. That every route makes this check (`access.serial`) is only tested.
- "Your guesses" is sent all of a reader's own guesses, and nobody else's. That no other reply gives away who made an open guess is only tested.

## What's checked at run time
The store refuses a change that breaks any of these, but none is proved. The proofs above that a guess or a chapter is accepted stop short of them.
- A payout is the most that its stake can buy at its price. The check works back from the payout to the stake, and shares no code with `bets.payout`.
- A new answer opens within a tenth of a percentage point of its even share, and no other answer is given a head start. The check goes by the prices, and not by how the head start was found. That a fair draft always passes it is only tested, with up to a thousand trillion points promised on an answer.
- No two questions in a serial have the same id. The proofs about charts, about what's cleared or added, and about when a guess or a chapter is accepted, rest on that.

## What's only tested
- The weights of the endings, head starts included, and so how far a guess or a clearing moves a price, and that weighing each strand by itself gives the same prices as weighing whole endings. src/model.tests plays generated games on the server, beside a model of the prices, payouts, points, standings and winners that shares no code with it.
- That a question's figures add up to 100, and which of them move. **They don't add up if every way of moving them would show an answer above one that it requires,** and NOTES.md has an example. share/figures.tests compares them with a model that tries every rounding.
- That a reader who plays alone can't make a sure profit, through any guesses, settlements and new unlinked questions. **That stops when links are published, an answer is brought back, a linked question is called off, or someone else guesses.** Each can move the odds a reader's way for free, and they can then back the other side. A clearing or a new answer moves the odds for free too, and isn't covered. A question that's never answered moves no price, but its guesses are refunded while the moves that they made stay. Stake 100 on the first of two answers, for instance. The editor publishes a six-answer question, five of whose answers are impossible with the second, and 30 on the second then brings back 187 or 228 for the 130 staked. share/bets.tests has a case of each.
- Who is named as a question's winners, the order of readers who are level, and the shelf.
- Which links the board shows, its count of endings, and which ending is the favorite, which it calls the likeliest. Which answer it marks as new, which chapter it names beside a cleared one, and where a new answer's line begins in Trends.
- That a serial or a draft that was saved with twin answers still opens, and that the serial plays as before. src/earlier_data.tests opens data that an earlier build saved.
- Drafting, the limits on a serial's size, including which unanswered questions count toward them, and that any fair request other than a guess or a chapter succeeds.
- That no mutation's reply gives away a draft, and that no reply gives away an unpublished serial, or who made a guess that's open, cleared or called off.
- Accounts, and who may give out roles.
- That each screen draws the right figure beside the right answer, and so that the board, the slip and Trends agree. That each fits a phone. That the slip shows the terms of any stake that it sends, and stops a press if the price has moved since it opened.
- Readers acting at once, stale screens, lost replies, crashes and restarts. test/largest.mjs tries the largest serials on the built server.

## Putting it online
Stet's pages are experimental.

For a hosting service, run `stet release --verify --target x86_64-linux-gnu` and then `stet deploy docker`, which adds a Dockerfile and out/backup. Ship everything in out/, and give it these settings. `stet doc DEPLOY BACKUPS` has the rest.
- HOST=0.0.0.0 serves other machines, and PORT is 8080 by default. HOSTS lists the names that people call it by, separated by commas, such as notes.example.com or a router's nas.lan or nas.fritz.box. The server refuses any other, apart from an address or a local name such as localhost.
- STET_BEHIND_PROXY=https says that a proxy in front of it handles TLS. With no proxy, as on a local network, set it to `none`. Passwords and cookies then travel unencrypted.
- DATA is the folder that it saves in, which has to be on a disk that lasts. After the first start, set DATA_THERE=1, so that it won't start empty if that disk is missing. Back it up with `out/backup --from FOLDER --to NEW_FOLDER`, and never with cp.
- ADMIN_EMAIL and ADMIN_PASSWORD add an admin. Use an address that's yours, since its mail can reset the password. If no admin can sign in, a new address adds another.
- SMTP is the mail relay's HOST:PORT, and SMTP_LOGIN is user:password@HOST if it needs a login. MAIL_FROM is the sender's address, and SITE_URL is where a mail's links lead.
