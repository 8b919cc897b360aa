# Notes

## Open questions
There are none.

## Rules that must always hold

### Who may see and do what
- **A visitor** can sign in, use a boarding pass or reset their password, and nothing else. Only an officer or an admin makes an account.
- **A trainee** sees the voyages that they're aboard, their shipmates' names and watches, the notes that they wrote, and the record of their own passes. Once the book is open, they see their own page.
- **An officer** sets up voyages, watches and trainees, makes boarding passes, reads every note, approves it or sends it back, and opens the book.
- **An admin** is an officer who also decides who the officers are.
- Nobody's role is raised, by any route, while they're aboard a shut book. An officer's or admin's account is never added to a voyage, or put back aboard one.
- Someone who has been a trainee on a voyage is never its officer, even if they're promoted later. Nor may they make an old shipmate's pass, or correct their address, from any voyage.
- Nothing that an old shipmate is shown or told reveals a trainee's passes. They may know whether that trainee has ever had a password, and nothing more.

### Accounts
- Nobody is added to a voyage on an account that has another name, unless an officer agreed to that.
- A trainee who has no address is never mailed or promoted.
- An account is never removed if it has ever had a password, is aboard a voyage or has notes about it.
- An address never changes once its account has had a password. Correcting one never loses a note or shows it to a shipmate.

### Boarding passes
- A pass opens only the account that it was made for, once, within 30 days, and never an officer's or admin's.
- A pass ends for good if a newer pass or invitation is made, or its account is disabled, promoted, withdrawn or has its address corrected. Nothing else ends it early.
- Making a pass or correcting an address ends every earlier link, even one that's waiting to be mailed.
- A pass only ends a password if the officer has agreed to that. Making or using one changes no note.
- Every pass is recorded as it's made, and nothing changes or removes that record while the account exists. Its trainee and their officers see it.
- A code is shown once, and is never saved or logged.

### The book
- The book can't open until it has trainees, and each has approved notes from three different shipmates, including one in their own watch and one outside it.
- Once the book is open it stays open, and nobody joins, leaves or changes watch.
- A page of an open book only falls short when one of its officers takes a note off it, having agreed to leave it short. A trainee is never told that their page is short.

### Notes
- Nobody can read a note about themselves before the book opens, or tell whether there is one. So neither a suggestion nor the number of pages left depends on a note about its reader.
- A trainee never sees anyone else's page, any note about someone else but the one that they wrote, or how many notes anyone has. The line that says how many pages are left never names anyone.
- A page shows only approved notes, and all of those that count toward opening the book.
- Only its writer can write, change or withdraw a note, and it's always about one of their shipmates. An officer never changes its words.
- Only an officer approves a note, and only the words that they read. A note that's changed has to be approved again, and nobody but its writer or an officer can cost it its approval.
- The shipmate who is suggested first has the fewest notes, of those that the writer hasn't written about.

## Other rules

### Voyages and watches
- A new voyage has Fore, Main and Mizzen watches, and only an empty watch can be removed. The arrival date is only a countdown.
- A watch of one, or a crew of three, keeps the book shut, and the officer is told why. A trainee needs a page whether or not they ever sign in.
- No two trainees aboard have the same name, and no two watches do. Case, extra spaces and characters that can't be seen don't make a name different. Names can still be corrected once the book is open.
- A trainee who is taken off a voyage can't see it, even if they're promoted later, and the book no longer waits for their page. The officer is warned first. Notes by and about them are set aside, and count again if they're put back.
- A refusal to raise a role names the voyage, or the earliest started if there are several. Someone who is already both promoted and aboard keeps their role and their watch, and can be moved or lowered.

### Adding trainees
- Up to 100 can be pasted in at once, and if any line is refused, nobody is added or mailed.
- Tabs, commas and semicolons outside double quotes divide a line into columns, and a line whose name would come from more than one is refused. Blank columns don't count, and a quote that's never closed encloses nothing.
- With "They have no email address" ticked, each line is a name alone, and one with an @ is refused. Each gets a new account, even if they've sailed before, and a sign-in name such as sam4821, which stays if their name is corrected.
- Adding someone who has no password invites them, and so does correcting their address. If the mail settings are missing or incomplete, nobody is invited, then or later, and the officer is told to print passes.
- Whether an account has another name goes by its name on this voyage if they were taken off it, or else under People. Names are compared as for those aboard, and agreeing doesn't change the one under People.
- The officer is asked once for the list, with each such address and both its names, and only if nothing else would refuse it. They're told that it's one account, and to add a different person by name alone. They're asked again if a name changes meanwhile, and cancelling keeps what was typed.

### Addresses and invitations
- An officer can correct an address, or give a trainee their first, whether the book is shut or open, and even if they've been taken off. The old address or sign-in name then has no account.
- A correction is refused if the address is invalid or has an account, even the trainee's own.
- An invitation can be sent again, and disabling the account ends its link. An old shipmate can't withdraw it.
- Once a pass has been made, "Forgot your password?" mails its trainee nothing until they have a password or are invited again.

### Boarding passes
- With the book shut or open, an officer makes a pass for one trainee aboard, or for everyone aboard who has no password. For everyone, working passes are only replaced if the officer chooses that, and those who can't have one are skipped, and named with the reason on screen only.
- Every pass that an officer asks for stays on the sheet until they leave it. While a request is unanswered, the buttons for another are off, and they're asked before they leave the crew screen.
- A pass for a trainee who has a password ends it, and signs them out everywhere. The warning goes by the account as it is then, and not by what the officer's screen showed.
- To an old shipmate, a trainee never seems to hold a pass, and seems to have a password if they've ever had one. That goes for the crew screen, for inviting them again, and for who is named as skipped.
- A pass shows the trainee's name, watch and voyage, the site's address, what they sign in as, its code, and when it expires. Without SITE_URL, the address is the one in its maker's browser. Passes print in the crew screen's order of watches, and then by name.
- A code's case, spaces and hyphens don't matter. Wrong, used and ended codes get the same refusal, and a password that's refused doesn't use up the pass.
- The record gives each pass's maker by the name that they had then.

### Writing
- A trainee writes one note about each shipmate, of up to 1,000 characters. Officers don't write notes.
- For suggestions and the number of pages left, only trainees who are aboard have pages or notes that count, and a note that was sent back doesn't.
- A tie between suggestions goes to the page that lacks a note from the writer's side (their own watch, or another). After that, writers are spread over those who are tied, going by their places in the crew. Looking again doesn't change a suggestion, though a shipmate's note can.
- Two more shipmates are offered after the first. Pages that the writer's note would help come first, and then those with the fewest notes, with ties broken as for the first. A note helps a page if it lowers the least number of further notes that the page needs.
- The number of pages left is one line of the Write screen, with no total or percentage. It keeps up without a reload, and stays once they've written about everyone. There's no line once the book is open, or if they have no shipmates.
- When no page is left, that line says that enough has been written for now, and that more notes are welcome. It doesn't promise that the book will open.
- Notes that are waiting don't hold the book shut. Trainees can still write after it opens, and a late note joins the page once it's approved. A writer can't change or withdraw a note that's in the open book.

### Approving
- An officer who sends a note back says why, in up to 300 characters, and only its writer and the officers see that. The writer can send it again, and an officer can still approve it.
- An officer can send back any note in an open book. If its page would then be short, even one that already is, they're told whose it is and what it will lack. If it would lack something else by the time that they agree, they're asked again.
- While pages of an open book are short, the officers' book screen and both print screens name them all. That isn't printed.
- An open page with no notes says "Your shipmates are still writing your page.", on paper too.
- No card moves while an officer has a tray on their screen. New or changed words get a card at the end, and a note that leaves the tray keeps its place, without its buttons, until they next open that tray.
