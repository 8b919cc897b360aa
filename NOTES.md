# Notes

## Open questions
There are none.

## Rules that must always hold

### Who may see and do what
- **A visitor** can sign in, use a boarding pass or reset their password, and nothing else. Only an officer or an admin makes an account.
- **A trainee** sees the voyages that they're aboard, their shipmates' names and watches, the notes that they wrote, and the record of their own passes. Once the book is open, they see their own page.
- **An officer** sets up voyages, watches and trainees, makes boarding passes, reads every note, approves it or sends it back, and opens the book.
- **An admin** is an officer who also decides who the officers are.
- Someone who has been a trainee on a voyage is never its officer, even if they're promoted later.
- Nobody's role is raised, by any route, while they're aboard a voyage whose book is shut. An officer's or admin's account is never added to a voyage, or put back aboard one.
- Nobody is added to a voyage on an account that has another name, unless an officer agreed to that.
- A trainee who has no address is never mailed or promoted.
- An account that has ever had a password is never withdrawn, and its address never changes. Correcting an address never loses a note or shows it to a shipmate. Nobody who has been a trainee on any of a trainee's voyages may correct theirs.

### Boarding passes
- A pass opens only the account that it was made for, once, within 30 days, and never an officer's or admin's.
- A pass ends for good if a newer pass or invitation is made, or its account is disabled, promoted or has its address corrected.
- Making a pass ends every earlier link, even one that's waiting to be mailed. It only ends a password if the officer has agreed to that.
- Every pass is recorded as it's made, and nothing changes or removes that record while the account exists. Its trainee and their officers see it, and their shipmates never do, even once promoted.
- Nobody who has been a trainee with someone can make their pass.
- Nothing that a former shipmate is shown or told reveals a trainee's passes. They may know whether that trainee has ever had a password, and nothing more.
- Making or using a pass changes no note.
- A code is shown once, and is never saved or logged.

### The book
- The book can't open until every trainee has approved notes from three different people, including someone in their own watch and someone outside it.
- A book with no trainees can't open.
- Once the book is open it stays open, and nobody joins, leaves or changes watch.
- A page of an open book only falls short when one of its officers takes a note off it, having agreed to leave it short.
- A trainee is never told that their page is short.

### Notes
- Nobody can read a note about themselves before the book opens, or tell whether there is one.
- A trainee never sees anyone else's page, or any note about someone else but the one that they wrote.
- An account is never removed while it's aboard a voyage or has notes about it.
- A page shows only approved notes, and all of those that count toward opening the book.
- Only its writer can write, change or withdraw a note. An officer never changes its words.
- Nobody writes about themselves, or about someone who isn't their shipmate.
- Only an officer approves a note, and only the words that they read. A note that's changed has to be approved again, and nobody but its writer or an officer can cost it its approval.

### Suggestions
- The shipmate who is suggested first has the fewest notes, of those that the writer hasn't written about.
- No suggestion depends on a note about its reader.

### The line that says how much is left
- It never names anyone, or says how many notes a page has.
- It changes nothing about who is suggested, or when the book can open.
- It never counts the reader's own page.

## Other rules
- Officers don't write notes. The "three different people" are trainees on the same voyage.
- A watch of one, or a crew of three, keeps the book shut. The officer is told why, and can move people between watches.
- A trainee writes one note about each shipmate, of up to 1,000 characters. It's signed with their name and watch.
- For suggestions, a note that's waiting counts, and one that was sent back doesn't. A tie goes to the page that lacks a note from the writer's side (their own watch, or another). After that, writers are spread over those who are tied, going by their places in the crew, so that a watch that writes together isn't sent to one person. Looking again doesn't change a suggestion, though a shipmate's note can.
- Two more shipmates are offered after the first. Pages that the writer's note would help come first, and then those with the fewest notes, with ties broken as for the first. A note helps a page if it lowers the least number of further notes that the page needs.
- Trainees are never shown how many notes anyone has.
- While the book is shut, a trainee's Write screen has one line that says how many of their shipmates' pages still need notes, with no total or percentage. It keeps up without a reload, and stays once they've written about everyone. There's no line once the book is open, or if they have no shipmates.
- For that line, a page needs notes until it has them from three different shipmates, including one in its own watch and one outside it. Notes count as they do for suggestions. Only trainees who are aboard have pages or notes that count, whether or not they've signed in.
- When none of those pages needs notes, the line says that enough has been written about their shipmates for now, and that more notes are welcome. It doesn't promise that the book will open.
- An officer who sends a note back says why, in up to 300 characters, and only its writer and the officers see that. The writer can send it again, and an officer can still approve it.
- An officer can send back any note in an open book. If its page would then be short, even one that already is, they're told whose it is and what it will lack, and have to agree. If it would lack something else by the time that they do, nothing changes, and they're asked again.
- While pages of an open book are short, the officers' book screen and both print screens name them all. That isn't printed.
- An open page with no notes says "Your shipmates are still writing your page.", on paper too.
- No card moves while an officer has a tray on their screen. New or changed words get a card at the end, and a note that leaves the tray keeps its place, without its buttons, until they next open that tray.
- Notes that are waiting don't hold the book shut. Trainees can still write after it opens, and a late note joins the page once it's approved. A writer can't change or withdraw a note that's in the open book.
- An officer adds a trainee by name and email address, which invites them if they have no password and the site can send mail. Up to 100 can be pasted in at once, and if any line is refused, nobody is added. A trainee needs a page whether or not they ever sign in.
- If a line's address has an account under another name, nobody is added or mailed until the officer agrees that it's the same person. That goes by their name on this voyage if they were taken off it, or else under People, and names are compared as for those aboard. Agreeing doesn't change the name under People.
- The officer is asked once for the list, with each such address and both its names, and only if nothing else would refuse it. They're told that it's one account, with all its pages and notes, and to add a different person by name alone. Agreeing covers only those lines, so they're asked again if a name has changed meanwhile. Cancelling keeps what was typed.
- With "They have no email address" ticked, each line is a name alone, and one with an @ is refused. Each gets a new account, even if they've sailed before, and a sign-in name such as sam4821. That stays the same if their name is corrected.
- If the mail settings are missing or incomplete, adding a trainee or correcting an address invites nobody, then or later. The officer is told that nothing was mailed, and to print passes.
- A refusal to raise a role names the voyage, or the earliest started if there are several. Someone who is already both promoted and aboard keeps their role and their watch, and can be moved or lowered. Once they're taken off, they can't be put back until they're a trainee again.
- Tabs, commas and semicolons outside double quotes divide a pasted line into columns, and a line whose name would come from more than one is refused. Blank columns don't count, and a quote that's never closed encloses nothing.
- From the crew screen, an officer can correct the address of a trainee who has never had a password, or give them their first, whether the book is shut or open, and even if they've been taken off. They keep their name, watch and notes on every voyage. A new invitation goes to the new address if the site can send mail, every earlier link and pass stops working, and the old address or sign-in name no longer has an account.
- A correction is refused, with the reason, if the address is invalid or has an account, even the trainee's own, or if their account is disabled, has ever had a password or is an officer's.
- An invitation can't be withdrawn while its trainee is aboard a voyage or has notes about them, nor by someone who was their shipmate. It can be sent again, and disabling the account ends its link.
- From the crew screen, with the book shut or open, an officer makes a pass for one trainee aboard, or for everyone aboard who has no password. For everyone, working passes are only replaced if the officer chooses that.
- Every pass that an officer asks for stays on the sheet until they leave it. While one request for passes is unanswered, the buttons for another are off, and they're asked before they leave the crew screen.
- A pass is refused, with the reason, if the account is disabled or an officer's, or its maker has been a trainee with them. Making passes for everyone skips those, and names them on screen only. A voyage that has been deleted no longer counts.
- To an officer who has been a trainee with someone, they never seem to hold a pass, and they seem to have a password if they've ever had one. That goes for the crew screen, for inviting them again, and for whether making passes for everyone names them as skipped.
- A pass for a trainee who has a password ends it, and signs them out everywhere. The officer is warned first, going by the account as it is then, and not by what their screen showed.
- A pass shows the trainee's name, watch and voyage, the site's address, what they sign in as, its code, and when it expires. Passes print in the crew screen's order of watches, and then by name.
- A code's case, spaces and hyphens don't matter. Wrong, used and ended codes get the same refusal, and a password that's refused doesn't use up the pass.
- A pass also ends if its account is withdrawn. Being taken off a voyage doesn't end it, and being added to another only does if that mails an invitation.
- A pass goes on working if the officer who made it is disabled or demoted.
- Once a pass has been made, "Forgot your password?" mails its trainee nothing until they have a password or are invited again.
- The record gives each pass's maker by the name that they had then, when it was made, and whether it ended a password.
- No two trainees aboard have the same name, and no two watches do. Case, extra spaces and characters that can't be seen don't make a name different.
- A trainee who is taken off a voyage can't see it, even if they're promoted later, and the book no longer waits for their page. The officer is warned first. Notes by and about them are set aside, and count again if they're put back. Once the book is open, they stay off.
- A new voyage has Fore, Main and Mizzen watches. Names can still be corrected once the book is open.
- Only an empty watch can be removed, and only a voyage with no notes can be deleted.
- The arrival date is only a countdown. Nothing opens or locks when it passes.
