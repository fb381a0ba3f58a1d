# Guess the Next Chapter

A prediction game for the readers of a serial story. Its editor asks a few questions, and marks the combinations of answers that can't happen. Readers back answers with free points. Every answer is priced from the endings that are still possible, so backing one theory moves the related ones. As chapters come out, the editor settles questions, and the standings show who saw it coming.

## Starting it

    ADMIN_EMAIL=you@example.com ADMIN_PASSWORD=a-long-password stet run --watch

Open http://127.0.0.1:8081, sign in with those, and press "Start from an example". Publish its draft. Editors can't play, so to guess, join as a reader in a private window. `stet run` prints the code that it would mail you. The server also starts with no settings, but then nobody can start a serial.

Anyone can join as a reader, unless share/joining.stet says otherwise. Admins make editors on the People screen, and can demote or disable each other. `stet test` and `stet run --watch` need Node 22.15 or later.

## Finding your way
- NOTES.md has the rules, and the choices that were made where SPEC.md is silent.
- share/ is the game itself, which the page and the server both run. Read plot, endings, odds and bets, in that order. The prices come from a logarithmic market maker.
- src/ is the server. state.stet has what it saves, rules.stet what no change may do, and access.stet who may see what.
- site/src/ is the page, with a file for each screen. It uses Stet's dialogs, toasts, avatars and data tables. It leaves out widgets/tabs, since a serial's sections are links with their own addresses, and the combobox and menus, since a question has at most six answers to choose from.

## What's proved
`stet prove` shows these for every input. It takes the store's own code on trust.

- The endings that are priced are exactly those that fit the settled questions and break no link.
- An answer's price, and its rounded percentage, are never above those of an answer that it requires. Only an impossible answer is priced at nothing, and only an inevitable one as certain.
- A guess only succeeds if the price that the reader sent is still the price.
- No mutation, including any that's added later, can:
  - take a guess from an editor, in someone else's name, on a question that isn't open, or after guessing has closed;
  - take a guess at any but the going price, or for more points than the reader has;
  - change or remove a guess, or delete a serial that has one;
  - change a serial or its draft for anyone but its editors, or add someone who has played it to them;
  - alter a published question, link or chapter, undo a settlement, leave no ending possible, or rule out an answer without a chapter.
- A right guess returns its payout, a called-off one its stake, and any other nothing. A chapter never lowers a reader's points.
- Only `access.draft` looks inside a saved draft, and it refuses all but that serial's editors.

## What's only tested
- The arithmetic of the weights and payouts.
- That a reader who plays alone can't make a sure profit, through any guesses, settlements and new unlinked questions. **That stops when links are published, a linked question is called off, or someone else guesses.** Each can move the odds a reader's way for free, and they can then back the other side. Stake 100 on the first of two answers, for instance. The editor publishes a six-answer question, five of whose answers are impossible with the second, and 30 on the second then brings back 187 or 228 for the 130 staked. share/bets.tests has a case of each.
- The code that the rules above share with the mutations. It adds up a reader's points, gathers a serial's guesses for its prices, looks up who edits or has played a serial, and finds the answers that a draft would rule out.
- That fair requests succeed, and that a chapter settles what the editor chose.
- That no reply gives away a draft, or who made an open guess.
- Everything that the screens show, including "<1%" and ">99%", the standings and the charts.
- Readers acting at once, stale screens, lost replies, crashes and restarts. test/largest.mjs tries the largest serial on the built server.

## Putting it online
Stet's pages are experimental.

For a hosting service, run `stet release --verify --target x86_64-linux-gnu` and then `stet deploy docker`, which adds a Dockerfile and out/backup. Ship everything in out/, and give it these settings. `stet doc DEPLOY BACKUPS` has the rest.
- HOST=0.0.0.0 serves other machines, and PORT is 8080 by default. HOSTS lists the names that people call it by, separated by commas, such as notes.example.com or a router's nas.lan or nas.fritz.box. The server refuses any other, apart from an address or a local name such as localhost.
- STET_BEHIND_PROXY=https says that a proxy in front of it handles TLS. With no proxy, as on a local network, set it to `none`. Passwords and cookies then travel unencrypted.
- DATA is the folder that it saves in, which has to be on a disk that lasts. After the first start, set DATA_THERE=1, so that it won't start empty if that disk is missing. Back it up with `out/backup --from FOLDER --to NEW_FOLDER`, and never with cp.
- ADMIN_EMAIL and ADMIN_PASSWORD add an admin. Use an address that's yours, since its mail can reset the password. If no admin can sign in, a new address adds another.
- SMTP is the mail relay's HOST:PORT, and SMTP_LOGIN is user:password@HOST if it needs a login. MAIL_FROM is the sender's address, and SITE_URL is where a mail's links lead.
