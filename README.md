# Kind Words Before Port

An end-of-voyage appreciation book for sail trainees. An officer puts the trainees in their watches, and each trainee writes about what their shipmates did well. The app steers them toward whoever has the fewest notes. An officer approves each note, and opens the book once nobody's page is short. Each trainee then has a page of their own to read and print.

NOTES.md has the rules, and the questions that the brief left open.

## Running it
It needs Stet, and Node 22.15 or later.

    ADMIN_EMAIL=you@example.com ADMIN_PASSWORD='a long password' stet run --watch

Sign in at http://127.0.0.1:8081, start a voyage, and add at least two trainees to each of two watches. With no mail settings, each invitation's link is printed in the terminal. The server also starts with no settings at all, but then nobody can sign in.

    stet prove                # proves the claims
    stet test --scripts       # runs the tests, and the scripts in test/, which need Python 3 and Chromium

## What's proved
These hold for every change that the server can make, and are also checked as each is saved:
- The book only opens when it has trainees, and each has approved notes from three different shipmates, including one in their own watch and one outside it.
- An open book stays open with the same crew, and none of its pages ever falls short of that.
- Only its writer can write, change or withdraw a note, and it's about another trainee who is aboard.
- Only an officer approves a note or sends it back, and a note whose words change is waiting again.
- Only officers change a voyage or its crew, and never one that they were a trainee on.

Only one function can look inside a saved note, and for that function it's proved that:
- Nobody gets a note about themselves before the book opens, or one that isn't approved.
- A voyage's trainee gets only the notes about them and the ones that they wrote, even if they've since become an officer.
- Nobody gets anything unless they're an officer or are aboard.

The function that picks the first suggestion is proved to take a shipmate with the lowest count. Listing the shipmates, counting their notes and showing that pick first are only tested.

The proofs take Stet's store and accounts on trust.

## What's only tested
- That what's allowed works, and that a page shows all of its approved notes.
- That a trainee can't tell whether anyone has written about them. Who wrote about whom isn't stored as private, so tests compare every reply with a note and without one.
- That an officer's decision is refused if the note has changed since they read it.
- Every screen, accounts and invitations, races, lost replies and a restart.
- A crew of 48 who all write about each other, on the built server.

Whoever runs the server can read the notes in its data folder.

## Finding your way
Start with src/state.stet for the data, src/rules.stet and src/readiness.stet for the rules, and src/access.stet for who may see what. The other files in src/ export what the screens in site/src/ call. The tests' voyage is in src/sailing.tests.

The page uses Stet's look, data tables, dialogs, menus, tabs, toasts, avatars and icons. It leaves out extra/sortable for the watches, since that's for putting rows in order, and a watch has no order. A menu moves a trainee instead.

## Putting it online
For a hosting service, run `stet release --verify --target x86_64-linux-gnu` and then `stet deploy docker`, which adds a Dockerfile and out/backup. Ship everything in out/, and give it these settings. `stet doc DEPLOY BACKUPS` has the rest.
- HOST=0.0.0.0 serves other machines, and PORT is 8080 by default. HOSTS lists the names that people call it by, separated by commas, such as notes.example.com or a router's nas.lan or nas.fritz.box. The server refuses any other, apart from an address or a local name such as localhost.
- STET_BEHIND_PROXY=https says that a proxy in front of it handles TLS. With no proxy, as on a local network, set it to `none`. Passwords and cookies then travel unencrypted.
- DATA is the folder that it saves in, which has to be on a disk that lasts. After the first start, set DATA_THERE=1, so that it won't start empty if that disk is missing. Back it up with `out/backup --from FOLDER --to NEW_FOLDER`, and never with cp.
- ADMIN_EMAIL and ADMIN_PASSWORD add an admin. Use an address that's yours, since its mail can reset the password. Any admin can demote or disable the others. If no admin can sign in, a new address adds another.
- SMTP is the mail relay's HOST:PORT, and SMTP_LOGIN is user:password@HOST if it needs a login. MAIL_FROM is the sender's address, and SITE_URL is where a mail's links lead. Invitations and forgotten passwords go by mail, so if the ship has no connection at sea, add the crew and have them sign in before it sails.
