# Reviews

## 2027-01-09, of 99c2be6
Two bugs, both small and both about boarding passes. I found no way to lose a note or open the book early, and no way for a trainee to read a hidden note without an officer's help.

### What I tried
I ran the built server, with and without a mail relay, and used it by its calls and in Chromium. Apart from what's listed below, all of this behaved:
- **Callers:** a visitor and a trainee at officers' calls, eight people with one pass at once, double presses, and a pass after 15 wrong passwords.
- **Text:** 50 awkward crew lists, notes with markup, line breaks, emoji and a NUL, and arrival years from 0 to 9999.
- **Screens:** words that change under Approve, a note being typed as its shipmate leaves or the book opens, a shared tablet, plain HTTP as on a ship's network, and printing pages and passes. A note about a trainee sent nothing to their open Write screen.
- **Restarts:** a kill just before Send, a log cut short (it warns), and ADMIN_EMAIL set to a trainee's address.
- **Size:** 1,006 accounts, and 100 trainees with 9,900 notes of 1,000 characters. That tray loads in 5 s, and an approval takes 0.8 s.

### Bugs
**1. Passes are made but never shown, if another is asked for before they arrive.**
- Input: Ann, Bo and Cy are aboard with no passwords. With the crew screen open, the officer's connection drops. They press "Make passes for everyone", and then choose "Make a boarding pass" in Bo's menu. The connection comes back, and both calls succeed.
- Right answer: the officer sees the code of every working pass that they made, or the second press is held off, or they're told what was lost. NOTES.md says that a code is shown once, and there's no other way to get it.
- What it did: the sheet had only Bo's pass, with no warning. The crew then had Ann and Cy as holding working passes, whose codes nobody could read. The officer has to notice, and replace them.
- It's the same for Ann's pass and then Bo's. A slow link is enough: with replies taking 2 s, Ann's pass showed for a second or two before Bo's took its place.

**2. A promoted shipmate can see that someone was made a pass, and that it ended their password.**
- Input: Ann and Ed are trainees on a voyage whose book is open. The admin makes Ann a pass, agreeing to end her password, and makes Ed an officer. Ed starts a voyage of his own, adds `Ann ann@example.com` to it, and opens its crew screen. The site has no mail.
- Right answer: Ed learns nothing of Ann's passes. NOTES.md says of the record that "their shipmates never do [see it], even once promoted".
- What it did: he's refused the record itself, but Ann's row says "Has a working pass" and "Has no password". The second is only shown when a pass has ended a password. He doesn't see who made it, or when.

### For the owner to decide
I saw each of these happen. The first three aren't under README.md's Limits.
1. **A family's address gives one child the other's page.** Ann sailed as ann@example.com. On a later voyage an officer adds `Mia, ann@example.com`, and nothing says that it's Ann's account. With no mail they're told to print passes, and then asked "End Mia's password?". That signs Ann out, and by the pass Mia reads Ann's page. README.md says to give names alone for a shared address, but this officer may not know that it's shared. Should the app ask when an address is already someone's under another name?
2. **An officer can write as a trainee and leave no record.** They correct the address of someone who has no password to one of their own, and use the invitation. The trainee's list of passes stays empty. You accepted officers using passes "so long as it can't be hidden". Should corrections be recorded too?
3. **"Correct their name" only changes it on that voyage.** After Di was corrected to Dee, People and her own account screen still said Di. Once she was an officer, the passes that she made were recorded for good as Di's. Nothing can change that name once she has a password. Should the correction reach her account?
4. **A wrong address is for ever, once its link is used.** After a pass had given the account back to its trainee, correcting the address was still refused, and the wrong mailbox reset her password. Should an admin be able to remove an address?
5. **A trainee can still get at their own shut book, with an admin's help.** Ann was taken off and made an admin. She invited a second address as an admin, used it to lower her role and put herself back aboard, and read the waiting notes. Should being taken off a shut book block promotion too?
6. **A pass's record can't tell admins apart.** Two who were added by ADMIN_EMAIL both appear as "Admin", and at sea that's the only way to add one. Should it show their address?
7. **Two trainees who compare Write screens learn about their own pages.** With only Ann's page complete, she saw 4 and the others 3. This is the open question in NOTES.md.

A disabled officer's pass still worked, as you've decided that it should.
