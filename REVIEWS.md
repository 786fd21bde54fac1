# Reviews

Of the bugs below, the first review's 1 to 3 and the second's 1 and 3 have since been fixed, and a job that's cut short now shows when that was done. The rest are open.

## January 9, 2027, at d9c7d49

I found no wrong mark, rating or place, and no lost data. There are four bugs, in names, the search and an order. "The club" is the one in src/club.tests, on March 1, 2027.

### What I tried
- **The built server,** against a model in Python: 300 products with up to 20 partners, and eight people at once, who wrote 2,000 reviews of the longest length and 118 ties, many on an anniversary. Then 62 last days, a `kill -9` and a restart. Every rating agreed, as did every refusal of a last day. No query that I timed took over 25 ms. A visitor and a member were refused the moderators' lists.
- **The page:** a review written from two devices, or taken down during an edit; a session that ends while typing; reloads and Back; dialogs left open while their rows change; two moderators changing a partner; a lost reply and an outage while ending a tie; odd dates, addresses and time zones; random steps; and pictures at a desktop's size and a phone's.
- **Accounts:** odd names, joining twice, an invitee who resets their password, and an ADMIN_EMAIL that a member or an invitee already has.

### Bugs, worst first
1. **A stranger can join under another member's name, or the admin's.**
   - Input: in the club, join as "Ann" or "Admin" followed by U+2800, the blank Braille cell, and declare a tie to Acme. U+FFFC and U+FFF9 after "Admin" do the same.
   - Right: "Someone already has that name", as with U+3164. NOTES.md says that nobody can join under another account's name, whatever "any invisible characters".
   - Seen: each joins. In Chromium, the list of ties shows a plain "Ann" or "Admin", which can't be told from the real one. So anyone can put a gift on the public record in Ann's name, and nobody can rename the account. A moderator can also list "Acme" a second time, with U+2800 or U+FFFC after it.
2. **A member can have no name at all.**
   - Input: join with a name that's just U+202E, or just U+2800, and declare a tie to Acme.
   - Right: "Enter a name", as for a name of just a space, U+00A0 or U+200B. The public record is there to say who got what.
   - Seen: both join, and their Member cell in the list of ties is empty. For U+202E the server sends the name "", and once the tie is removed the log says "Admin removed 's tie to Acme".
3. **The search of ties misses what its When column shows.**
   - Input: in the club, Bo declares paid work for Bolt from January 1, 2025, as still going. A visitor opens /ties, and searches for "still going", for "Bolt 2026", or for "Jun 1, 2025 to Mar 1, 2026", which is all of Cy's cell.
   - Right: Bo's job for the first, and Cy's for the other two. The search does cover that column, since "Jan 15" finds Ann's sample.
   - Seen: "No results" for all three. Someone who looks for current jobs is told that there are none.
4. **A name that begins with an accent is put after Z.**
   - Input: list the makers Zeal, Élan and Ångström, and add each as a vendor of Red.
   - Right: Ångström, Élan, Zeal. NOTES.md says "in alphabetical order", and the list of makers gives that order once its Maker heading is clicked.
   - Seen: Zeal, Ångström, Élan, on Red's screen and in the list of makers as it opens. Products that share a place do the same, with Élan after Zeal.

### For the owner to decide
None of these breaks a rule in NOTES.md. I saw each one.
- **A member can undo a job before they review, unlogged.** Di has worked for Bolt since 2020, still going, and her form for Blue warns her. She ends the job with its first day, and gives Blue 5 stars, which count as independent. The log is empty, and no screen shows that the job was ever longer. It also works for a company that's only added as a partner afterward. SPEC.md lets only a moderator remove a tie, and this has much the same effect. Should an early last day be logged, or the day of ending be shown?
- **A second tie gets around the refusal of an early last day.** Bo's job with Bolt, from January 1, 2025, marks his review of Blue. He declares a made-up sample from Bolt, ends the job with its first day, and asks for the sample to be removed as a mistake. Once a moderator agrees, his review is independent. The log has only the sample, and nothing tells the moderator that the job was cut short.
- **A moderator can clear their own mark, unlogged,** if theirs is a product's only review. Once the tie's year is over, they delete the review, remove the product, list it again and post again.
- **Names that only look the same are allowed.** "Аdmin" with a Cyrillic А joins, and looks just like the admin. So does a plain "Admin" who joins before the server has one.
- **An abusive name stays for good.** Someone joins as "Ann is a crook". Disabling them leaves their reviews and ties up, and removing their tie puts that name in the log. Nobody can rename them.
- **A takedown can be undone at once,** by posting the same words again, though its form says that the review leaves "for good".
- **East of UTC, a job that begins today can be refused** until the day has begun in UTC too. The form says "A tie that's still going has to have begun", and doesn't mention UTC.

## January 9, 2027, a second look, at 698bfc8

The code is as it was, so the bugs above still stand. Again I found no wrong mark, rating or place, no lost data and no leak. There are four more bugs, all small: three in how a screen is drawn, and a tie that's taken twice.

### What I tried
All of it was on the built server, with its page in Chromium.
- **Forms, by real keys and clicks:** half-typed dates and February 31 for a partner, a review with no stars, declaring a tie in the middle of a review, changing a tie's kind and length, and a takedown while the author edits.
- **Privacy:** a visitor's open page is sent nothing when a member asks to remove a tie. A demoted moderator's open tabs lose People and the requests. After a sign-out, neither Back nor the next member's form shows anything private.
- **Accounts and mail:** two admins who demote each other at once, 150 times, and one was always left; an invitee who joins by the form; a moderator who invites an invited admin again; odd addresses; and a relay that refuses, defers or hangs on some addresses, which held up no others.
- **The data folder:** the server refuses a journal that has lost writes, and a second server waits for the first.
- **Size:** with 5,000 products, 20,040 reviews and 1,800 ties, the slowest query that I timed took 0.16 s, and no screen that I opened stalled for over 0.3 s.
- **Looks:** the dark theme, narrow phones, dialogs with the longest names, five other browser languages, right-to-left names, stacked accents, and products that share a name.

### Bugs, worst first
1. **A review of blank lines buries its own mark, and every earlier review.**
   - Input: a member with a tie to Acme gives Caps 5 stars, with "Great.", 3,990 line breaks and a full stop.
   - Right: a card of a size that can be read, or a refusal. src/screens.tests says that what one person types mustn't spoil a screen for everyone else.
   - Seen: the card is 80,105 pixels high, or a hundred windows. A visitor sees the stars and "Great.", in an orange border. The words that say it's tied, the other reviews and a moderator's Take down button all come after the blank.
2. **A maker's name in Hebrew scrambles the words beside it.**
   - Input: list the maker "מקלדת", and its keycaps Harbor, with the summary "140 keys, 1.5 mm walls". Review them.
   - Right: "Keycaps by", the maker, and then "140 keys". README.md says that no name turns a screen's words backward.
   - Seen: from left to right, Harbor's screen has "Keycaps by 140 ·", the maker, and then "keys, 1.5 mm walls". In a browser that's set to British English, the reviewer's screen splits the review's date too, as "9 ·", the maker, and "Jan 2027". Only a picture shows this, since the page's text is in the right order.
3. **The same tie can be declared twice, with a stray space.**
   - Input: in the form, declare a gift from Acme on December 1, 2026, with the note "Base kit". Declare it again with a space after "kit", as a phone's keyboard often leaves.
   - Right: "You've already declared that tie", as without the space. NOTES.md says that the same tie can't be declared twice.
   - Seen: both are saved and listed, and only a moderator can remove one. No note, a note of one space and a note of just U+202E make three rows that are exactly alike. A member also gets twins by declaring a job that's still going again with its dates, and then ending the first with the same last day.
4. **Long names are cut off in dialogs, and the first screen is too wide for a narrow phone.**
   - Input: a member named with 100 W's has a tie that's still going to a maker named with 60. Open Remove or Keep on /ties, or End or Mistake? on the member's screen, in a window 1,280 wide. Or remove a product with such a name from the catalog. Separately, open the rankings 320 or 344 wide.
   - Right: they fit. README.md says that the longest of each name fits a desktop's window and a phone's, and the dialog for a takedown does wrap them.
   - Seen: the title runs off the dialog, which is 430 wide and holds up to 1,601. Remove and Keep do it at 390 too. The buttons stay in view. The rankings are 352 wide, with the Marked total sticking out.

The first review's bug 2 reaches reasons too. A moderator can remove a tie with a reason of just U+202E or U+3164, and the log shows empty quotes, though U+200B is refused.

### For the owner to decide
None of these breaks a rule in NOTES.md. I saw each one.
- **Products that share a name can't be told apart, even in the log.** Acme and Bolt each make a Red, as many real makers do. Taking down Bo's review of either is logged as "Admin took down Bo's 3-star review of Red", with no maker or link, for good. The entries for renames and partners do name the maker. The chart and the cards of biggest drops also say just "Red".
- **An abusive note can only go with its tie.** A member declares a real sample with the note "Ann is a crook", which is then shown in the mark on their review. A moderator can't hide the note or declare the tie again. Removing the tie makes the review independent, so a member can force that choice.
- **Five small ties hide a job from a mark.** Bo declares five discounts from a maker, and then paid work for it since 2024, still going. His mark lists the discounts and "And 1 more tie". The job is a click away, on his screen. Should a mark name jobs first?
- **A moderator can take a product out of a ranking, unlogged,** by changing its kind. Silent, made into keycaps, left the ranking of switches, and the log had no new entry.
- **Someone whose invitation is lost can't join like anyone else.** The form takes their code, and then tells them to ask to be invited again. The site gives them no way to ask.
