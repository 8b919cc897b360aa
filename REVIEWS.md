# Reviews

## 2027-01-09, of 99c2be6
Two bugs, both small and both about boarding passes. I found no way to lose a note or open the book early, and no way for a trainee to read a hidden note without an officer's help.

### What I tried
I ran the built server, with and without a mail relay, and used it by its calls and in Chromium. Apart from what's listed below, all of this behaved:
- **Callers:** a visitor and a trainee at officers' calls, eight people with one pass at once, double presses, and a pass after 15 wrong passwords.
- **Text:** 50 awkward crew lists, notes with markup, line breaks, emoji and a NUL, and arrival years from 0 to 9999.
- **Screens:** words that change under Approve, a note being typed as its shipmate leaves or the book opens, a shared tablet, plain HTTP as on a ship's network, and printing pages and passes. A note about a trainee sent nothing to their open Write screen.
- **Restarts:** a kill just before Send, a log cut short (it warns), and ADMIN_EMAIL set to a trainee's address.
- **Size:** 1,006 accounts, and 100 trainees with 9,900 notes of 1,000 characters. That tray loads in 5 s, and an approval takes 0.8 s.

### Bugs
**1. Passes are made but never shown, if another is asked for before they arrive.**
- Input: Ann, Bo and Cy are aboard with no passwords. With the crew screen open, the officer's connection drops. They press "Make passes for everyone", and then choose "Make a boarding pass" in Bo's menu. The connection comes back, and both calls succeed.
- Right answer: the officer sees the code of every working pass that they made, or the second press is held off, or they're told what was lost. NOTES.md says that a code is shown once, and there's no other way to get it.
- What it did: the sheet had only Bo's pass, with no warning. The crew then had Ann and Cy as holding working passes, whose codes nobody could read. The officer has to notice, and replace them.
- It's the same for Ann's pass and then Bo's. A slow link is enough: with replies taking 2 s, Ann's pass showed for a second or two before Bo's took its place.

**2. A promoted shipmate can see that someone was made a pass, and that it ended their password.**
- Input: Ann and Ed are trainees on a voyage whose book is open. The admin makes Ann a pass, agreeing to end her password, and makes Ed an officer. Ed starts a voyage of his own, adds `Ann ann@example.com` to it, and opens its crew screen. The site has no mail.
- Right answer: Ed learns nothing of Ann's passes. NOTES.md says of the record that "their shipmates never do [see it], even once promoted".
- What it did: he's refused the record itself, but Ann's row says "Has a working pass" and "Has no password". The second is only shown when a pass has ended a password. He doesn't see who made it, or when.

### For the owner to decide
I saw each of these happen. The first three aren't under README.md's Limits.
1. **A family's address gives one child the other's page.** Ann sailed as ann@example.com. On a later voyage an officer adds `Mia, ann@example.com`, and nothing says that it's Ann's account. With no mail they're told to print passes, and then asked "End Mia's password?". That signs Ann out, and by the pass Mia reads Ann's page. README.md says to give names alone for a shared address, but this officer may not know that it's shared. Should the app ask when an address is already someone's under another name?
2. **An officer can write as a trainee and leave no record.** They correct the address of someone who has no password to one of their own, and use the invitation. The trainee's list of passes stays empty. You accepted officers using passes "so long as it can't be hidden". Should corrections be recorded too?
3. **"Correct their name" only changes it on that voyage.** After Di was corrected to Dee, People and her own account screen still said Di. Once she was an officer, the passes that she made were recorded for good as Di's. Nothing can change that name once she has a password. Should the correction reach her account?
4. **A wrong address is for ever, once its link is used.** After a pass had given the account back to its trainee, correcting the address was still refused, and the wrong mailbox reset her password. Should an admin be able to remove an address?
5. **A trainee can still get at their own shut book, with an admin's help.** Ann was taken off and made an admin. She invited a second address as an admin, used it to lower her role and put herself back aboard, and read the waiting notes. Should being taken off a shut book block promotion too?
6. **A pass's record can't tell admins apart.** Two who were added by ADMIN_EMAIL both appear as "Admin", and at sea that's the only way to add one. Should it show their address?
7. **Two trainees who compare Write screens learn about their own pages.** With only Ann's page complete, she saw 4 and the others 3. This is the open question in NOTES.md.

A disabled officer's pass still worked, as you've decided that it should.

## 2027-01-09, of a4b2b1a
A second look at the same code, where the review above didn't go. Three bugs: two in whom the app suggests, and a small one in the officers' trays. None loses a note or shows one to the wrong person.

### What I tried
I used the built server by its calls and in Chromium. Apart from what's listed below, all of this behaved:
- **Suggestions:** crews of 12 and 24 who follow them until the book is ready, one at a time and all together.
- **Unsent words:** a reload, a closed tab, Send while offline, two devices on one note, one shipmate on two voyages, and someone else signing in over a draft.
- **Losing access:** being demoted or disabled with a screen open, signing out offline or in another tab, and the Back button afterwards.
- **Mail:** a relay that refuses, defers or stalls on 10 of 100 invitations, a kill with mail waiting, incomplete settings, and mail that's only set up later.
- **Accounts:** 100 passes used at once, an officer acting on other officers, 27 awkward names, and a restart with a disabled admin's ADMIN_EMAIL.
- **An upgrade** from 5bfbdbd, before passes, with its notes, sessions and an unused invitation.
- **Screens:** the officers' at 360 pixels wide, printing in dark mode, a note of 90 lines, and time zones a day apart.

I didn't try backups or `stet deploy`.

### Bugs
**1. When shipmates are tied, a whole watch is sent to the same person.**
- Input: Ann, Bo and Cy are in Fore Watch, and Di, Ed and Flo are in Main Watch. Ann writes about Bo, Bo about Cy, and Cy about Ann. The three then look at their Write screens.
- Right answer: they aren't all sent to one person, since Di, Ed and Flo each have no notes. NOTES.md says of such a tie that "it's different for each writer, so that they don't all pick the same person".
- What it did: all three were told to write next about Di, and then Ed or Flo.
- It comes about by itself when a crew sits down together. With three watches of eight, I had all 24 look, and then all write about their first suggestion. The first round went to 24 different people, but every later one went to just three. After two rounds, three trainees had nine notes and the rest had one. After three notes each, 6 of the 24 pages were ready, against 23 when they took turns. The book took nine rounds.

**2. "Or write about" leaves out a page that the writer would complete, for two that they can't bring any nearer.**
- Input: Ann, Bo, Cy, Di and Ed are in Fore Watch, and Flo, Gus and Hal are in Main Watch. Di and Ed each write about Bo and Cy. Flo and Gus write about Hal. Flo, Gus and Hal write about Di. Ann writes about Ed, Flo and Gus. All are approved, and Ann opens her Write screen.
- Right answer: Hal, and then Di. The officer's screen says that Di needs "1 note from their own watch", which Ann's would be. Bo and Cy each need "1 note from another watch", and still would after Ann's. NOTES.md says that "a page that the writer could help to complete comes before one that they couldn't".
- What it did: Hal, and then "Or write about Bo or Cy". Di wasn't offered.

**3. Renaming a watch makes a tray say that its notes have left, and show them twice.**
- Input: three notes are waiting, and two are by or about someone in Fore Watch. An officer presses Send back on Ann's note for Bo, and types their advice. Meanwhile Fore Watch is renamed Port Watch. They press Send it back.
- Right answer: each note keeps its one card, and isn't said to have left. In NOTES.md, it's new or changed words that get a card at the end, and these notes are still waiting with the same words.
- What it did: both cards said "No longer in this tray" and lost their buttons, and both notes came again at the end. The dialog said "This note is no longer in the tray", and sending it back was refused. The officer has to find the second card, and enter their advice again.

### For the owner to decide
I saw each of these happen, and none is under README.md's Limits.
1. **A sibling can inherit a whole page, and the book opens on it.** Al was taken off, and `Mia al@example.com` was added to the same voyage. With no warning, Al vanished from "Taken off the voyage", the notes about him became Mia's page, and his own were signed Mia. The book opened, though nobody had written about her. This is the first question above, within one voyage. Should adding someone who was taken off, under another name, ask first?
2. **The one page that holds the book shut isn't put first.** A crew of 24 took turns to write about their first suggestion. After 72 notes, one page lacked only a note from its own watch. It was offered in the small "Or write about" line, but the book wasn't ready until note 226. That's the rule of fewest notes first. Should a page that the writer can complete come before pages that are complete already?
3. **A note that was sent back can come again unchanged, and look new.** Its writer just pressed Send. The waiting card had no sign of the refusal, and the advice was gone, so another officer could approve it unaware. Should the card say so?
4. **Only the first sheet of a printed page has its trainee's name.** Seven notes of two lines each already take two sheets. "Print them all" gave 24 sheets for eight trainees, and 16 didn't say whose they were. If the pile is shuffled, someone is handed a shipmate's notes. Should every sheet have the name?
5. **One tap throws away unprinted passes.** On a tablet 820 pixels wide, "Back to the crew" appears just where "Make passes for everyone" was. A quick double tap is ignored, but a second tap after 0.7 s closed the sheet, and the passes had to be replaced. Should leaving it ask first?
6. **A promoted trainee can disable or enable their old shipmates.** Pa was taken off a shut book and made an officer. He ended Tia's pass by disabling and enabling her, and let Qu back in after the admin had disabled him. Neither the crew screen nor the book screen shows that a trainee is disabled. Should this be refused, as making a shipmate's pass is?
