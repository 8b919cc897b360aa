# Kind Words Before Port

An end-of-voyage appreciation book for sail trainees. An officer puts the trainees in their watches, and each trainee writes about what their shipmates did well. The app steers them toward whoever has the fewest notes, and says how many of their shipmates' pages still need some. An officer approves each note, and opens the book once nobody's page is short. Each trainee then has a page of their own to read and print.

NOTES.md has the rules.

## Running it
It needs Stet, and Node 22.15 or later.

    ADMIN_EMAIL=you@example.com ADMIN_PASSWORD='a long password' stet run --watch

Sign in at http://127.0.0.1:8081, start a voyage, and add at least two trainees to each of two watches. With no mail settings, trainees sign in by boarding passes, and an officer's invitation is printed in the terminal. Add SMTP=log to have the trainees' printed there too. The server also starts with no settings at all, but then nobody can sign in.

    stet prove                # proves the claims
    stet test --scripts       # runs the tests, and the scripts in test/, which need Python 3 and Chromium

## Sailing with no mail
1. Run the server on the ship's network, with the settings under "Putting it online", but no SMTP or MAIL_FROM. Set SITE_URL to the address that trainees will type, such as http://192.168.1.10:8080. Without it, a pass shows the address in its maker's browser, and 127.0.0.1 is no use to anyone else.
2. Officers are only invited by mail, so do that before you sail. At sea, starting the server with a new ADMIN_EMAIL adds another admin.
3. Add the trainees. For any who have no address, or share one, tick "They have no email address" and give just their names. The app chooses their sign-in names.
4. On the crew screen, press "Make passes for everyone", and print at once, since codes are shown just once. If the sheets or the server's reply are lost, make them again and tick "Replace those too".
5. Within 30 days, each trainee presses "I have a boarding pass" on the sign-in screen, types their code and chooses a password.
6. If someone forgets their password, choose "Make a boarding pass" in their menu. The crew screen also shows what each trainee signs in as.

## Limits
- **An officer could use a pass themselves,** and so write as that trainee. They can't hide having made it: the trainee's account screen and the crew screen list every pass, with who made it, when, and whether it ended a password. That list doesn't say who used a pass, and every admin added by ADMIN_EMAIL is called Admin there. A pass goes on working if its maker is disabled or demoted, so replace any that you don't trust.
- **A trainee who has no address can only be given one until they first choose a password.** After that their account can't be promoted, or added to another voyage.
- **An admin is trusted.** They can invite a second address of their own as an officer, and read every note. That's why nobody can be promoted while they're aboard a shut book, but anyone who already was keeps their role.
- **Officers are trusted to enter the right address,** since whoever gets an invitation can read that trainee's page. They can correct it from the crew screen until a password has been chosen. If a stranger has already signed in, a pass signs them out, but their mailbox could reset the next password. So disable the account and print the page.
- **A shared address is only noticed by its name.** If an address already has an account under another name, the officer is asked whether it's the same person. Two people who have the same name and address get one account, with no question, and so does anyone whom the officer wrongly agrees to. A nickname is asked about on each new voyage, and so is a corrected name, since neither changes the name under People. Nothing is asked when a name is corrected, so don't use that to give one trainee's place to another.
- **The number on the Write screen leaves out the reader's own page,** so that it tells them nothing about their own notes. Two trainees can therefore see numbers that differ by one, and if they compare screens, the one with the lower number can work out that their page still needs notes. Only the officers' book screen says whether the book can open.
- **A pasted list has one name column and one address column.** A line with more is refused, even if that's a first name and a surname, so join those first. Put a name that has a comma in double quotes. A list with no addresses has just the name column. Whatever shares the name's column is part of the name that shipmates see.

## What's proved
These rules are about the server. "Where the proofs stop", below, has the gaps that they share.

**What's saved.** These hold for every change that the server can make, and are also checked as each is saved:
- The book only opens when it has trainees, and each has approved notes from three different shipmates, including one in their own watch and one outside it.
- An open book stays open, with the same crew. A note only leaves one of its pages when an officer sends it back, and that's the only way for a page to fall short.
- Only its writer can write, change or withdraw a note, and it's about another trainee who is aboard.
- Only an officer approves a note or sends it back, and only an officer or its writer can undo that. A note whose words change has to be approved again.
- Only officers change a voyage or its crew, and never one that they were a trainee on.
- An officer's or admin's account is never added to a voyage, or put back aboard one.
- Every pass is saved with a new record of who made it and when. That record is never changed or removed.
- Only an officer makes a pass, and never for someone whom they've been a trainee with.

**Who reads a note.** Only these people get a note's words, or an officer's advice on it:
- Its writer, while they're aboard.
- The trainee that it's about, while they're aboard, once it's approved and the book is open.
- The voyage's officers. Someone who has been its trainee is never one, even if they were taken off and then promoted.

**What a trainee can tell.** Take any note that a trainee may not read:
- It makes no difference to their page, their list of voyages, or what they're told when they read, send or withdraw a note of their own.
- If it's about them, it makes no difference to their Write screen either.
- If it's about a shipmate, their Write screen can depend on just one thing: whether it counts, by being waiting or approved. The suggestions and the number of pages left need that, so a watchful trainee can sometimes tell that a shipmate has gained or lost a note. That the screen gives away no more, such as who wrote it or how many a shipmate has, isn't proved.
- If they try an officer's call about notes or the book, they're refused in words that don't depend on it.

**Pages and suggestions.**
- Once the book is open, each trainee gets their own page. It has each approved note about them from a shipmate who is aboard, once, in its writer's words and with their name and watch, and no other note. The pages that an officer prints have the same notes, and leave out nobody.
- The Write screen only suggests shipmates whom the writer hasn't written about, and always suggests one if there are any. Of those, the first has the fewest notes that are waiting or approved.
- While the book is shut, it says how many of the writer's shipmates still need notes. That goes by the rule for opening the book, except that waiting notes count too, so it's 0 whenever the book is ready. There's no number once the book is open, or for someone who has no shipmates.

**What officers do.**
- A decision on a note is only saved if the note still has the words that the officer's screen sent with it. Deciding on a note, like sending or withdrawing one, changes no other.
- Sending a note back only leaves an open page short if the officer has agreed to what the page will lack.
- Adding trainees never brings an account aboard under a name that reads differently from the one that it had, unless the officer's request agrees to the question about it. That the question gives the address and both names, and which names read the same, are only tested.
- An officer can always open a book that's ready, and can't delete a voyage that has notes.
- Nobody's role is raised while they're aboard a voyage whose book is shut, or if they have no address.
- An address is never changed if its account has ever had a password, is disabled or is an officer's, nor by someone who has been a trainee with its owner. Correcting one changes no name, watch or note.
- An account is never removed if it has ever had a password, is aboard a voyage or has notes about it.

**Boarding passes.**
- A pass only sets the password of the account that it was made for, once, within 30 days. It's never made or used for an officer, an admin or a disabled account.
- Making a pass ends nobody's password but its trainee's, and its record says whether it did. Making passes for everyone never ends one.
- Making one pass only ends a password if the officer has agreed. The proof starts from the trainee and the answer that it's handed. That those are the ones in the officer's request is only tested.
- Making or using a pass changes no note.
- Inviting, disabling or promoting someone, or correcting their address, leaves them with no working pass.
- A trainee can always get their whole record. The officers' call for it refuses anyone who isn't an officer, or who has been a trainee with them.

**Where the proofs stop.**
- They end at the server's replies. That the screens show those, send back what the officer read, and only agree to a short page, another name or ending a password once the officer has, is only tested.
- They know a person by their account, and can't tell whose mailbox an address is. So an admin who invites a second address of their own counts as two people, and two trainees who are added by one address count as one, if their names are the same or an officer agrees.
- They say nothing of a pass's code itself. That a wrong or ended code doesn't match a working one is only tested, and that codes are hard to guess rests on their 80 random bits.
- "Has been a trainee with" leaves out any voyage that has been deleted.
- They take Stet's store and accounts on trust, and say nothing of a call that panics, or of how long one takes.
- The rules on open pages are about each change. They aren't checked on data that another release has saved, and an agreement to a short page isn't saved.
- "What a trainee can tell" leaves out the calls about crews, watches, accounts, passes and a voyage's details. For a trainee who has been promoted, it also leaves out their list of voyages, and their calls as an officer of another voyage. Tests compare those replies with a note and without one, though not a promoted trainee's use of a pass.

## What's checked as it runs
- Only an officer sets someone else's name. That's checked at each change, and isn't proved.
- Each note is saved under its writer's id. That's proved of every change, and checked on all the notes when a new release starts, since the proofs that a reader gets their notes rest on it.

## What's only tested
- That a fair note, decision, or change of crew or role is accepted, and that a refusal says why. A plain model plays made-up steps on two voyages with the same trainees, from a blank book to an open one.
- That an officer who agrees can send back any note of an open book, and is told rightly what its page will lack. The model checks both.
- How a tie between suggestions is broken. Three dozen crews, of 4 to 67 trainees who all write at once about their first suggestions, each fill the book within six rounds.
- That the two who follow the first suggestion are those whom the writer's note would help, and then those with the fewest notes.
- That the Write screen's line has that number and no name, keeps up without a reload, and fits on a phone with the "Write a note" button.
- What's in an officer's trays, and the counts that they're shown. In Chromium, made-up changes check that no card moves under a press.
- That a fair correction of an address is accepted, that the new address gets a link, and that every earlier link stops working, on made-up histories.
- That a fair pass is made, is accepted and signs in its own trainee, who gets one when they're made for everyone, and that every other code gets the same refusal. A second model plays made-up histories of passes and links.
- That every pass that's asked for reaches the sheet, whatever is pressed while the connection is slow or down.
- That a pass goes on working once its maker is disabled or demoted.
- That a code's case, spaces and hyphens don't matter, and that no code is logged or saved.
- That making a pass ends every earlier link, even one that's waiting to be mailed, and that ending a password signs its trainee out.
- That the record has its maker's name, and that no other call tells a trainee of a shipmate's passes. That includes a shipmate who has become an officer or an admin, and has them aboard another voyage. All their replies are compared with a pass and without one.
- That someone who has no address is never mailed, and gets a sign-in name of their own.
- That 48 passes print in order, whole, and with nothing else, on A4 and on Letter. That's only tried in Chromium.
- That an officer is asked about just the addresses that have another name, and only when nothing else refuses the list.
- That a pasted name comes from just one column, on made-up rows.
- That the officers' screens name the short pages, and that no printout or trainee's screen does.
- That no two trainees or watches have names that read the same.
- That every export refuses a visitor or a trainee who may not use it, and who may change an account.
- Every screen, accounts and invitations, lost replies, a restart, and eight races in a few orders each.
- A crew of 48 who all write about each other, on the built server.

Whoever runs the server can read the notes in its data folder.

## Finding your way
Start with src/state.stet for the data, src/rules.stet and src/readiness.stet for the rules, and src/access.stet for who may see what. src/privacy.stet proves that secrets are kept, with the lemmas in src/proofs/. src/passes.stet makes boarding passes, and src/gangway.stet takes them. The other files in src/ export what the screens in site/src/ call. The tests' voyage is in src/sailing.tests.

The page uses Stet's look, data tables, dialogs, menus, tabs, toasts, avatars and icons. It leaves out extra/sortable for the watches, since that's for putting rows in order, and a watch has no order. A menu moves a trainee instead.

## Putting it online
For a hosting service, run `stet release --verify --target x86_64-linux-gnu` and then `stet deploy docker`, which adds a Dockerfile and out/backup. Ship everything in out/, and give it these settings. `stet doc DEPLOY BACKUPS` has the rest.
- HOST=0.0.0.0 serves other machines, and PORT is 8080 by default. HOSTS lists the names that people call it by, separated by commas, such as notes.example.com or a router's nas.lan or nas.fritz.box. The server refuses any other, apart from an address or a local name such as localhost.
- STET_BEHIND_PROXY=https says that a proxy in front of it handles TLS. With no proxy, as on a local network, set it to `none`. Passwords and cookies then travel unencrypted.
- DATA is the folder that it saves in, which has to be on a disk that lasts. After the first start, set DATA_THERE=1, so that it won't start empty if that disk is missing. Back it up with `out/backup --from FOLDER --to NEW_FOLDER`, and never with cp.
- ADMIN_EMAIL and ADMIN_PASSWORD add an admin. Use an address that's yours, since its mail can reset the password. Any admin can demote or disable the others. If no admin can sign in, a new address adds another.
- SMTP is the mail relay's HOST:PORT, and SMTP_LOGIN is user:password@HOST if it needs a login. MAIL_FROM is the sender's address, and SITE_URL is where a mail's links lead. Invitations and forgotten passwords go by mail, so if the ship has no connection at sea, see "Sailing with no mail".
