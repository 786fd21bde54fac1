# Reviews

## January 9, 2027, at d9c7d49

I found no wrong mark, rating or place, and no lost data. There are four bugs, in names, the search and an order. "The club" is the one in src/club.tests, on March 1, 2027.

### What I tried
- **The built server,** against a model in Python: 300 products with up to 20 partners, and eight people at once, who wrote 2,000 reviews of the longest length and 118 ties, many on an anniversary. Then 62 last days, a `kill -9` and a restart. Every rating agreed, as did every refusal of a last day. No query that I timed took over 25 ms. A visitor and a member were refused the moderators' lists.
- **The page:** a review written from two devices, or taken down during an edit; a session that ends while typing; reloads and Back; dialogs left open while their rows change; two moderators changing a partner; a lost reply and an outage while ending a tie; odd dates, addresses and time zones; random steps; and pictures at a desktop's size and a phone's.
- **Accounts:** odd names, joining twice, an invitee who resets their password, and an ADMIN_EMAIL that a member or an invitee already has.

### Bugs, worst first
1. **A stranger can join under another member's name, or the admin's.**
   - Input: in the club, join as "Ann" or "Admin" followed by U+2800, the blank Braille cell, and declare a tie to Acme. U+FFFC and U+FFF9 after "Admin" do the same.
   - Right: "Someone already has that name", as with U+3164. NOTES.md says that nobody can join under another account's name, whatever "any invisible characters".
   - Seen: each joins. In Chromium, the list of ties shows a plain "Ann" or "Admin", which can't be told from the real one. So anyone can put a gift on the public record in Ann's name, and nobody can rename the account. A moderator can also list "Acme" a second time, with U+2800 or U+FFFC after it.
2. **A member can have no name at all.**
   - Input: join with a name that's just U+202E, or just U+2800, and declare a tie to Acme.
   - Right: "Enter a name", as for a name of just a space, U+00A0 or U+200B. The public record is there to say who got what.
   - Seen: both join, and their Member cell in the list of ties is empty. For U+202E the server sends the name "", and once the tie is removed the log says "Admin removed 's tie to Acme".
3. **The search of ties misses what its When column shows.**
   - Input: in the club, Bo declares paid work for Bolt from January 1, 2025, as still going. A visitor opens /ties, and searches for "still going", for "Bolt 2026", or for "Jun 1, 2025 to Mar 1, 2026", which is all of Cy's cell.
   - Right: Bo's job for the first, and Cy's for the other two. The search does cover that column, since "Jan 15" finds Ann's sample.
   - Seen: "No results" for all three. Someone who looks for current jobs is told that there are none.
4. **A name that begins with an accent is put after Z.**
   - Input: list the makers Zeal, Élan and Ångström, and add each as a vendor of Red.
   - Right: Ångström, Élan, Zeal. NOTES.md says "in alphabetical order", and the list of makers gives that order once its Maker heading is clicked.
   - Seen: Zeal, Ångström, Élan, on Red's screen and in the list of makers as it opens. Products that share a place do the same, with Élan after Zeal.

### For the owner to decide
None of these breaks a rule in NOTES.md. I saw each one.
- **A member can undo a job before they review, unlogged.** Di has worked for Bolt since 2020, still going, and her form for Blue warns her. She ends the job with its first day, and gives Blue 5 stars, which count as independent. The log is empty, and no screen shows that the job was ever longer. It also works for a company that's only added as a partner afterward. SPEC.md lets only a moderator remove a tie, and this has much the same effect. Should an early last day be logged, or the day of ending be shown?
- **A second tie gets around the refusal of an early last day.** Bo's job with Bolt, from January 1, 2025, marks his review of Blue. He declares a made-up sample from Bolt, ends the job with its first day, and asks for the sample to be removed as a mistake. Once a moderator agrees, his review is independent. The log has only the sample, and nothing tells the moderator that the job was cut short.
- **A moderator can clear their own mark, unlogged,** if theirs is a product's only review. Once the tie's year is over, they delete the review, remove the product, list it again and post again.
- **Names that only look the same are allowed.** "Аdmin" with a Cyrillic А joins, and looks just like the admin. So does a plain "Admin" who joins before the server has one.
- **An abusive name stays for good.** Someone joins as "Ann is a crook". Disabling them leaves their reviews and ties up, and removing their tie puts that name in the log. Nobody can rename them.
- **A takedown can be undone at once,** by posting the same words again, though its form says that the review leaves "for good".
- **East of UTC, a job that begins today can be refused** until the day has begun in UTC too. The form says "A tie that's still going has to have begun", and doesn't mention UTC.
