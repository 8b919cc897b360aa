# Kind Words Before Port

This web app is an end-of-voyage appreciation book for sail trainees. An officer puts the trainees in their watches, and each trainee writes about what their shipmates did well. The app steers them toward whoever has the fewest notes, so that nobody goes ashore with an empty page. An officer approves each note, and opens the book once every page has notes from three shipmates, including one in its trainee's watch and one outside it. Each trainee can then read and print their own page.

## Try it with four trainees
You need Stet, and Node 22.15 or later. In this folder, start a server:

    ADMIN_EMAIL=you@example.com ADMIN_PASSWORD='a long password' stet run --watch

1. Open http://127.0.0.1:8081, and sign in with that address and password.
2. Press "New voyage", fill in the four fields, and press "Start the book".
3. Under Fore Watch, press "Add trainees" and tick "They have no email address". Type `Ann` and `Bo` on a line each, and press "Add them". Add `Cy` and `Di` to Main Watch in the same way.
4. Press "Make passes for everyone". Leave the four boarding passes on the screen, since their codes are shown just once.
5. Open the same address in a private window, and press "I have a boarding pass". Type Ann's code, choose a password of at least eight characters, and press "Come aboard".
6. Press "Write a note", type a few words, and press "Send". Do that three times, and Ann has written about everyone.
7. Choose "Sign out" in the menu under her name, and repeat steps 5 and 6 as Bo, Cy and Di. Leave Di signed in.
8. In the first window, go to "Notes", and press "Approve" on all twelve.
9. Go to "Book", press "Open the book", and then "Open it". Di can now press "Read your page", which has her three notes.

With no mail settings, an officer's invitation is printed in the terminal. Add SMTP=log to have the trainees' printed there too.

## Running it for a voyage
Run `stet release --verify --target x86_64-linux-gnu`, and then `stet deploy docker`, which adds a Dockerfile and out/backup. Ship everything in out/, and give it these settings. `stet doc DEPLOY BACKUPS` has the rest.

- HOST=0.0.0.0 serves other machines, and PORT is 8080 by default. HOSTS lists the names that people call it by, separated by commas. It refuses any other, apart from an address or a local name such as localhost.
- STET_BEHIND_PROXY=https says that a proxy handles TLS. With no proxy, set it to `none`, and passwords and cookies then travel unencrypted.
- DATA is the folder that it saves in. After the first start, set DATA_THERE=1, so that it won't start empty if that disk is missing. Back it up with `out/backup --from FOLDER --to NEW_FOLDER`, and never with cp.
- ADMIN_EMAIL and ADMIN_PASSWORD add an admin, and nobody can sign in until there is one. Use your own address, since its mail can reset the password. Any admin can demote or disable the others, and starting with a new address adds another.
- SMTP is the mail relay's HOST:PORT, and SMTP_LOGIN is user:password@HOST if it needs one. MAIL_FROM is the sender, and SITE_URL is the address that links and passes give.

**On a ship with no mail,** leave out SMTP and MAIL_FROM, and set SITE_URL to what trainees will type, such as http://192.168.1.10:8080. Officers are only invited by mail, so do that before you sail. Trainees come aboard by passes, as in the example, within 30 days. If the sheets are lost, make them again and tick "Replace those too". If someone forgets their password, choose "Make a boarding pass" in their menu on the crew screen, which also shows what they sign in as.

## Limits
**Those in charge are trusted.** Whoever runs the server can read the notes in its data folder, and an admin can invite a second address of their own as an officer. An officer could use a pass themselves, and so write as that trainee. The trainee can see who made each pass, but not who used it, and every admin added by ADMIN_EMAIL is called Admin there. A pass outlasts its maker being disabled or demoted, so replace any that you don't trust. Someone who was taken off a shut book can be promoted, and can then disable or enable their old shipmates.

**Check each address,** since whoever gets an invitation can read that trainee's page. Correcting an address isn't recorded, and can't be done once a password has been chosen. If a stranger has signed in by then, disable the account and print the page, since their mailbox could reset any new password. A trainee who chooses a password while they have no address can never be promoted, or added to another voyage.

**An address is one account.** Adding it under another name asks whether that's the same person, on each new voyage, but namesakes who share an address get one account with no question. Correcting a name changes it only on that voyage, and asks nothing, so don't use it to give one trainee's place to another. Inviting an officer at the address of a trainee who has no password renames and promotes that account without asking, unless they're aboard a shut book.

**A pasted list has one name column and one address column.** Join first names to surnames beforehand, and put a name that has a comma in double quotes.

**The fewest notes come first,** even when another page is all that holds the book shut. The number of pages left on the Write screen leaves out the reader's own, so two trainees who compare screens can work out that one of their pages still needs notes.

**The trays have two gaps.** Renaming a watch shows its notes twice in an open tray, and the old cards take no decision. A note that was sent back can come again unchanged, and looks new.

**Take care when printing.** Only a printed page's first sheet has its trainee's name, and leaving the sheet of passes doesn't ask first.

## What's proved
`stet prove` proves these promises about the server, for every input.

**Nobody is left out.** The book only opens when it has trainees and every page has approved notes from three different shipmates, including one in its own watch and one outside it. An officer can always open a book that's ready, and it then stays open, with the same crew. A note only leaves an open page when an officer sends it back, and if that leaves the page short, they have agreed to what it will lack. Each trainee gets a page with just the approved notes about them from shipmates who are aboard, each once, in its writer's words and with their name and watch. The printed pages have the same notes, and leave out nobody. A voyage that has notes is never deleted.

**Writers are sent to the overlooked.** The Write screen only suggests shipmates whom the writer hasn't written about, and always suggests one if there are any. The first has the fewest notes that are waiting or approved. While the book is shut, the number of shipmates who still need notes goes by the rule for opening it, with waiting notes counted too.

**A note is its writer's.** Only they can write, change or withdraw it, and it's about another trainee who is aboard. Only an officer approves it or sends it back, and only if it still has the words that their screen sent. Only an officer or its writer can undo that, and new words have to be approved again. Acting on one note changes no other.

**Notes stay private.** A note is only read by the voyage's officers, by its writer, and by the trainee that it's about once it's approved and the book is open. Those two have to be aboard. A note that a trainee may not read makes no difference to their page, their list of voyages, the answers about their own notes, or how an officer's call about notes or the book refuses them. Their Write screen takes nothing from a note about them. From a note about a shipmate it takes only whether that counts, so a watchful trainee can sometimes tell that a shipmate has gained or lost one.

**Nobody is in charge of their own book.** Only officers change a voyage or its crew, and never one that they were a trainee on. An officer's account is never brought aboard, and nobody's role is raised while they're aboard a shut book or have no address.

**An account stays its owner's.** Adding trainees never brings one aboard under another name unless the officer's request agrees to that. An address never changes if its account has ever had a password, is disabled or is an officer's, nor at an old shipmate's request, and correcting it changes no name, watch or note. An account is never removed if it has ever had a password, is aboard or has notes about it.

**A pass opens one account, and can't be hidden.** It works once, within 30 days, and never for an officer or a disabled account. Inviting, disabling or promoting its trainee ends it, and so does correcting their address. Making one only ends that trainee's password, and only if the officer has agreed, and making them for everyone ends none. Making or using one changes no note. Each is recorded for good, with its maker, its time and whether it ended a password, and its trainee can always get that record. Only an officer who has never been a trainee with them can make their pass, or use the officers' call for that record.

### Where the proofs stop
The proofs end at the server's replies, so all that the screens show and send is only tested. They take Stet's store and accounts on trust, and say nothing of a call that panics, or of how long one takes. The rules on open pages are about each change, and aren't checked on data that another release saved.

They know a person by their account, and can't tell whose mailbox an address is. Shipmates on a voyage that has been deleted no longer count. The wording of the question about another name, and which names read the same, are only tested.

They say nothing of a pass's code itself, whose safety rests on its 80 random bits. The proof about ending a password starts from the trainee and the answer that it's handed, and it's only tested that those are the ones in the officer's request.

That a hidden note makes no difference isn't proved of the calls about crews, watches, accounts, passes or a voyage's details. Nor is it of a promoted trainee's list of voyages, or their calls as an officer of another voyage. Tests compare those replies with a note and without one, though not a promoted trainee's use of a pass. It also isn't proved that the Write screen hides who wrote about a shipmate, or how many did.

That only an officer sets someone else's name is checked at each change, and isn't proved. The proofs also need each note to be saved under its writer's id, which is proved of each change, and checked on all the notes when a new release starts.

## What's only tested
`stet test --scripts` runs the tests, and its scripts need Python 3 and Chromium.

**Fair requests are accepted, and refusals say why.** One plain model plays made-up voyages against the server, and another plays made-up histories of passes and links. Tests also check that every export refuses those who may not use it.

**Suggestions are spread out.** The order of a tie, and of the two who follow the first, is only tested. Three dozen crews, of 4 to 67 trainees who all write at once, each fill the book within six rounds.

**Codes and links are safe.** Tests check that a wrong or ended code doesn't work, that no code is saved or logged, and that a pass or a corrected address ends every earlier link. They also check that ending a password signs its trainee out, that no reply tells an old shipmate of a pass, and that someone with no address is never mailed.

**The screens work.** Tests cover each screen, the example above, pasted lists, the trays and their counts, lost replies, a restart, and eight races in a few orders each. On the built server, a crew of 48 all write about each other, and 48 passes are printed on A4 and Letter, though only in Chromium.

## Finding your way
NOTES.md has the rules, and AGENTS.md says how to change the code safely. Start with src/state.stet for the data, src/rules.stet and src/readiness.stet for what every change must keep, and src/access.stet for who may see what. The screens are in site/src/, and call the files that src/routes.stet lists. The tests' voyages are in src/sailing.tests.

The page uses Stet's look, data tables, dialogs, menus, tabs, toasts, avatars and icons. It leaves out extra/sortable for the watches, since a watch has no order, and a menu moves a trainee instead.
