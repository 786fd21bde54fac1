# Who Got It Free

A keyboard club's reviews of switches and keycaps. Members declare their gifts and jobs from makers, including those that are still going, and any review within a year of such a tie is marked, even if the tie is declared later. Visitors see each product's rating with and without the marked reviews, and which products drop most in the ranking.

A member ends a tie that's still going by giving its last day, which may be in the past. A day so early that it would clear one of their marks is refused. **The site can't tell whether a last day is true,** and an early one can leave a later review independent. So the lists of ties say when it was given, as in "Last day given on Mar 1, 2027". Ties that were ended before that day was kept show only their dates.

A product can also have partners: its vendors, factory and designers, each with optional dates. A tie to one marks reviews of just that product, within a year of those dates.

A review that's deleted or taken down leaves only its days, which its author's next review of that product takes over, so posting it again doesn't clear a mark. Reviews that were removed before this rule came in (saved/0004) left nothing, and their authors start afresh.

Only a moderator can remove a tie. A member who declared one by mistake can ask them to, in private, and each removal goes in a public log, as does each rename of a maker or a product, and each change to a product's partners. NOTES.md has all the rules.

## Names
Nobody can join under another member's name, and no maker or product can be listed twice, whatever the capitals or invisible characters. A name or a reason with nothing else in it is refused. These count as invisible:
- Unicode's white space and its default ignorable characters, such as U+200B, U+202E and U+3164;
- control characters, and code points that Unicode 17 hasn't assigned;
- U+2800 (the blank Braille cell), U+FFF9 to U+FFFC, U+13430 to U+13442, U+16FE4 and U+1D159.

A plain space between two words does count, so "Ann A" isn't "Anna".

**Look-alike letters from another alphabet are allowed,** so "Аnn" with a Cyrillic А can join beside Ann. Names that an earlier release saved stay too, even if they'd now be refused. A moderator can rename such a maker or product, but not a member.

## Starting it

    ADMIN_EMAIL=you@example.com ADMIN_PASSWORD=… stet run --watch

Open http://127.0.0.1:8081, sign in, and list some makers and products under Catalog. Add a product's partners on its own screen. It also starts with no settings, but then has no moderator. Anyone can join, with a code that's mailed to them, and `stet run` prints the mail. This needs Node 22.15 or later.

The admin is the first moderator, and names others under People. Moderators can invite and disable members. Admins can also demote or disable each other.

## What's proved
`stet prove` shows these of the server, for any input and any saved data that it will start on. The page is only tested. A review's *days* are those on which it was written or edited.

**Marks**
- A review is marked exactly when its author has a tie to the product's maker, or to one of its partners, within a calendar year of one of the review's days. It doesn't matter when the tie was declared, and one that's still going counts for every later day.
- For a partner, that same day also has to be within a year of the partner's dates. A missing first or last day sets no limit on that side.
- Nothing that an ordinary member does by themselves, in any number of steps, turns their marked review of a product into an independent one. That includes editing it, deleting it and writing again, ending the tie, and any feature that's added later. It says nothing of what a moderator does.
- Ending a tie saves just the last day that its member gave and the server's day of ending, and changes the mark of no review that's already written. A day that would clear one is refused, even for a moderator. A review that's written afterward goes by the new dates, so an early last day can leave that one independent.
- Counted in plain days, a review that's written within 365 days of a tie to the maker never enters the independent rating. Nor does one within 365 days of both a tie to a partner and that partner's dates.
- A member with no tie to the maker or a partner is never left out of the independent rating, and no tie marks an unedited review that's over 366 days away.
- A product's screen and a member's are sent all of their reviews, each marked just when the independent rating leaves it out. The unmarked ones on a product's screen add up to its independent rating.
- A mark names just the ties that cause it, or the first five and a count of the rest, each with its company and that company's role.
- The server tells the review form to warn just when a new review would be marked, counting the days of any earlier one. A tie's preview names just the products whose reviews that tie would mark, and declaring it changes no other mark.
- Before a moderator adds, changes or removes a partner, the counts that they're sent are just the reviews that this would newly mark and would clear, if nothing else changed meanwhile. Saving it changes no other partner or product, and adding one never clears a mark.

**The figures that visitors are sent**
- A product's overall rating is the average of all its reviews, and its independent rating is that of just the unmarked ones, to the nearest hundredth. That holds in the ranking, on its own screen and on its maker's.
- The ranking has each product once, or each of the chosen kind, with the best first. A product's place is one more than the number that are rated higher.
- The drops are just the products whose independent place is worse, with the longest fall first. One whose reviews are all marked has no independent place, so it isn't among them. If no review is marked, nothing falls or rises.
- A maker's counts of products, reviews and marked reviews, and its two averages, cover all of the products that it makes and no others.
- A product's screen is sent each of its partners once, with its role and dates. A company's is sent each product that it's a partner in once, with its role, both ratings, and the number of reviews that ties to it mark. The list of makers has the number of those products.

**Changes.** No change to the saved data, even by a feature that's added later, can:
- declare a tie or write a review in someone else's name, date a declaration any day but today, or declare a tie as still going before it has begun;
- declare a tie that its member already has, with the same company, kind, dates and note. Notes are compared as names are;
- date a new review with anything but today and every day of its author's removed reviews of that product, or drop those days while the product is listed;
- change a tie, except that its member can give one that's still going a last day, from its first day to today;
- end a tie without recording today as the day of ending, give a tie such a day in any other way, or change or erase it while the tie is on the record;
- remove a tie, unless a moderator does it and logs it;
- edit someone else's review, erase one of a review's days, or remove someone else's review unless a moderator does it and logs it;
- let anyone but a moderator change the catalog, or rename a maker or a product or change a product's maker without logging it;
- add, change or remove a listed product's partner unless a moderator does it and logs it, with a reason for a change or a removal;
- set someone else's name, unless a moderator does it for an invitee who hasn't accepted, or remove it while they have an account;
- give anyone another account's name, unless it's an admin getting a name for the first time, as when the settings add one;
- give a maker another's name, or a product that of another by the same maker;
- give a member, a maker or a product a name with nothing visible in it, or save such a reason, in the log, a request or its answer. For all of these, which characters are invisible and which names or notes are the same is only tested;
- let anyone but a tie's member write the reason in a request to remove it, or anyone but a moderator write the answer, or keep an old answer under a new reason;
- change or remove a log entry, or add one that's untrue. An entry has the moderator, the day and the facts of what was done, such as whose tie it was, or a partner's role and dates before and after. Makers and products go by their names at that moment;
- give a member two reviews of a product, or leave a row that refers to a missing product, maker, partner or tie.

**Valid requests are accepted**
- The ranking, and the screen of any listed product, maker or member, is never refused.
- A review of a listed product, by a member who has none of it, is saved with their stars and words.
- A tie to a listed maker, with dates from 1970 to today, is saved with those dates, or as still going. That's unless its member has declared 50 that day, or already has the same tie.
- A member can end their tie that's still going with today, or with any earlier day of it that clears no mark, counting a removed review's days. This assumes that the server's clock hasn't been set back to before the tie began or a review was written or edited.
- A moderator can remove any tie, and no other tie goes with it.
- A moderator's new partner is saved just when it and the product are listed, it isn't the product's maker or already its partner, the product has fewer than 20, and its dates are from 1970 to a year from today. A partner can't be changed to dates outside those either.

**Privacy**
- Nothing that a visitor or another member can look up shows a request to remove a tie, its answer, or even that there is one. The one function that opens a request for a screen does so only for its member or a moderator.
- Until its author writes again, nothing that a visitor or a member can look up shows a removed review's days, apart from the warning on that author's own form.
- Both cover the queries in src/privacy.stet, which today are all those that read the club's data and aren't just for moderators. They don't cover the reply to a change. For example, a removed review's days can get its author's last day for a tie refused.

### Where the proofs stop
- They end at what the server sends. Nothing in site/ is proved, so neither is what a screen draws from that, or how it searches and sorts.
- They don't say that an edit to a review, a product or a partner saves what was typed.
- They take the word of Stet's libraries for how rows are kept and indexed, who is calling, their role, who is still an invitee, and what day it is.
- They say nothing of a call that panics, or of how long one takes.
- The rules about changes don't cover rows that another release saved.

## What's checked as it runs
- That a visitor changes nothing. A change that broke this, or any of the proved rules under Changes, wouldn't be saved.
- That a product has at most 20 partners and its maker isn't one, and that a partner's last day isn't before its first. Those are part of the saved types.
- A new release doesn't start on rows that refer to something missing, or that have two reviews of a product by one member, counting a removed one's days. Names that are shared or invisible don't stop it.

## What's only tested
- Every screen's figures, lists and drawings, against answers that were worked out by hand.
- The order of products that share a place or fall equally far, and a maker's count of members with ties. These and the proved figures are compared with a plain version, on generated clubs.
- The lists of ties, the log as it's shown, and the names, words and dates that are shown with a review or a tie. So too the order of a mark's ties and of a product's partners, the company that a warning names, and which reviews are on a partner's row of a timeline.
- That the search of ties finds just the rows that show its words, in any column but "Marks reviews from".
- That the other things that members and moderators should be able to do work, such as editing a review, declaring a promised sample, or changing or removing a partner, and that they get a clear refusal otherwise. Generated histories are also played on the real server, against a plain record.
- That a partner's form shows its counts before it can be sent, and that the log has the reason that was typed.
- That the form for ending a tie suggests the server's today, and says why a day is refused. The server refuses a call that gives no day.
- That the form makes a member choose how long a job lasted. The server refuses a declaration that doesn't say.
- Which characters are invisible, which names count as the same, and that an admin who is added by the settings is never refused.
- That only moderators can see email addresses, and only admins give out roles.
- That one member's reviews and ties don't multiply what a query has to read or send. Their own screen still compares each review with each tie, which took 0.1 s for 500 reviews and a year of 50 ties a day, or 0.15 s if those are to a partner. Declaring a tie compares its note with those of the member's ties that are otherwise the same, which took 1.3 ms with up to 50 of the longest, and would take about 0.5 s with a year of 50 a day. Ending a tie reads every tie once, and took 3 ms with 1,000 of them and 500 reviews by its member.
- That nothing invisible reorders the letters of a member's name.
- That no name or note brings a hidden change of direction to a screen, and that the longest of each fits every screen in a window 1,280 or 390 wide. A name in Hebrew can still reorder the words beside it, and some dialogs cut off the longest names (see REVIEWS.md).
- That a review's words are folded just when they're too tall, and can be read to the end. Since they're measured, every test that shows a review needs Chromium, as do those of what fits.
- That no mutation's reply gives away a request, and no query that's missing from src/privacy.stet. src/access.tests finds each by itself.
- That data folders which three earlier releases saved still open, with the same marks and ratings (test/old_data.py, which needs Python).
- People acting at once, screens that are out of date, lost replies, crashes and restarts.

Nothing can find a tie that nobody declares, or a member with two accounts.

    stet prove --thorough && stet test --thorough --scripts

## Reading the code
- src/state.stet has the saved data, src/rules.stet how it may change, src/lasting_marks.stet what it means that a mark lasts, and src/access.stet who may see what.
- src/marks.stet, src/ratings.stet and src/rankings.stet are the heart of it. Marks aren't saved, but worked out from the ties at each read, and src/reaches.stet does that for many reviews at once. With 500 products, 10,000 reviews and 1,000 ties, a ranking took 13 ms, or 23 ms with 20 partners on every product.
- share/appearance.stet says which characters are invisible and which texts are the same, and src/twins.stet finds a name or a tie that's already there.
- src/partners.stet is how moderators change a product's partners, which are saved in its own row.
- The claims are on the functions that they're about, and each file ends with the spec functions that say what's right. src/lookups.stet ties the indexes to the rows.
- site/src/ is the page, and share/ is what both sides use.
- src/club.tests has the club that most tests begin with, and src/showcase.tests a larger one for screenshots.

The page uses Stet's look, data_table, dialog, menus, tabs, toasts, tooltips, avatar and icons. It leaves out combobox, since a club's makers fit in a plain select, which is easier on a phone. Stet has no part for charts or for folding a text, so those are done here.

## Putting it online
Stet's pages are experimental, and `stet doc KNOWN.pages` lists their known bugs.

For a hosting service, run `stet release --verify --target x86_64-linux-gnu` and then `stet deploy docker`, which adds a Dockerfile and out/backup. Ship everything in out/, and give it these settings. `stet doc DEPLOY BACKUPS` has the rest.
- HOST=0.0.0.0 serves other machines, and PORT is 8080 by default. HOSTS lists the names that people call it by, separated by commas, such as notes.example.com or a router's nas.lan or nas.fritz.box. The server refuses any other, apart from an address or a local name such as localhost.
- STET_BEHIND_PROXY=https says that a proxy in front of it handles TLS. With no proxy, as on a local network, set it to `none`. Passwords and cookies then travel unencrypted.
- DATA is the folder that it saves in, which has to be on a disk that lasts. After the first start, set DATA_THERE=1, so that it won't start empty if that disk is missing. Back it up with `out/backup --from FOLDER --to NEW_FOLDER`, and never with cp.
- ADMIN_EMAIL and ADMIN_PASSWORD add an admin. Use an address that's yours, since its mail can reset the password. If no admin can sign in, a new address adds another.
- SMTP is the mail relay's HOST:PORT, and SMTP_LOGIN is user:password@HOST if it needs a login. MAIL_FROM is the sender's address, and SITE_URL is where a mail's links lead.
