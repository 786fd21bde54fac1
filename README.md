# Who Got It Free

This is a web app for a keyboard club's reviews of switches and keycaps. Members review products, and declare their *ties* to makers, such as a free sample or paid work. A review that's written or edited within a year of its author's tie to the product's maker is *marked*, even if the tie is declared later. Visitors see each product's rating with and without the marked reviews, and which products drop most in the ranking.

Moderators list the makers and products. They can also give a product *partners*, which are its vendors, factories and designers, and a tie to one of those marks reviews of just that product. A member can end a tie that's still going, but only a moderator can remove one, and each removal goes in a public log. NOTES.md has the exact rules.

## Try it
You need Stet, and Node 22.15 or later. Start the server from this folder, and wait until it prints `ready 8080`:

    ADMIN_EMAIL=admin@example.com ADMIN_PASSWORD=change-this-password stet run

1. Open http://127.0.0.1:8080, choose **Sign in**, and use that address and password.
2. Under **Catalog**, type `Acme` as the new maker, and choose **Add maker**. Then choose **Add a product**, name it `Red`, pick Acme as its maker, and save it.
3. Open **Red**, choose **Write a review**, give it 3 stars and a few words, and publish it.
4. Choose **Sign out** from the **Admin** menu, and then **Sign in** and **Create an account**. Join as `Ann`, with `ann@example.com` and a password of 8 characters or more. The server prints the mail with your code in the terminal. Enter that code, and choose **Join** again.
5. Open **Red** from the rankings, and review it with 5 stars. Both of its ratings are now 4.00.
6. Choose **Declare a tie**, and declare a free sample from Acme, dated today.

Ann's review is now marked, so Red is rated **4.00** by everyone and **3.00** independently.

The server saves everything in the folder data/, so delete that to start again. Anyone can join. The admin is the first moderator, and names others under **People**.

## Limits
- The site can't find a tie that nobody declares, or a member with two accounts. Nor can it tell whether a tie's last day is true, and an early one can leave a later review independent.
- A member can cut a job short behind a made-up second tie, and then ask a moderator to remove that one. A removed tie's day of ending goes with it, and isn't in the log.
- Two things that move a ranking aren't logged. A moderator can change a product's kind. They can also clear their own mark, if theirs is a product's only review, by deleting it and listing the product afresh once the tie's year is over.
- Nobody can rename a member, even if the name is abusive, or an earlier release saved it as invisible or as another's. Look-alike letters are allowed, so "Аnn" with a Cyrillic А can join beside Ann.
- An abusive note can only be removed with its tie. A review that's taken down can be posted again at once, and a review's words may be invisible.
- A mark names only five ties, so small ones can push a job out of it. Two makers' products with the same name look alike in the chart, the biggest drops and the log's takedowns.
- Days are those of UTC, so east of Greenwich a job that begins today can be refused until that day has begun in UTC too.
- Someone who loses their invitation can't join by themselves, and has to be invited again.
- Names aren't in dictionary order, so Élan comes after Zeal. A name in Hebrew can reorder the words beside it. Some dialogs cut off the longest names, and the rankings are too wide for a window under 352 pixels.

## What's proved
`stet prove` shows the following of the server, for any input and any saved data that it will start on.

**Marks**
- A review is marked exactly when it was written or edited within a calendar year of its author's tie to the product's maker or a partner. For a partner, that day also has to be within a year of the partner's dates.
- A review that's written within 365 days of a tie to the maker never enters the independent rating, and a member with no tie to the maker or a partner is never left out of it.
- Nothing that an ordinary member does by themselves turns their marked review into an independent one. That includes editing it, deleting it and writing again, and ending the tie.
- The server is right about what would be marked when it warns a new review's author, previews a tie, or counts the effect of changing a partner.

**Figures**
- Both ratings are the true averages, to the nearest hundredth. A maker's averages and its counts of products and reviews are right too.
- The ranking has each product once, in its right place, and the drops are just the products whose independent place is worse.
- A product's screen and a member's are sent all of their reviews, each marked just when the independent rating leaves it out.

**Changes.** No change to the saved data, even by a feature that's added later, can do any of these things:
- It can't write or edit a review, declare or end a tie, or write a request to remove one, in someone else's name. Nor can it choose or erase the days on which a review was written, or a tie was declared or ended, while the product or the tie is on the record.
- It can't change a tie except by ending it, declare the same tie twice, or give a member two reviews of a product.
- It can't change the catalog, answer a request, or remove a tie or someone else's review, unless a moderator does it.
- It can't remove a tie, take down a review, rename a maker or a product, or change a listed product's maker or partners, without a true entry in the log. It can't alter the log.
- It can't rename someone else who has joined, give a name that's taken (except to a new admin), or save a new name or reason that's invisible. Which characters are invisible, and which names or notes count as the same, is only tested.
- It can't leave a row that refers to a missing maker, product or tie.

**Requests and privacy**
- The ranking, and the screen of a listed product, maker or member, is never refused. Nor is a valid new review, a valid tie with dates up to today, a valid new partner, or a moderator's removal of a tie. A member can always end their tie with any of its days up to today that clears no mark, unless the server's clock has been set back.
- Nothing that a visitor or another member can look up reveals a request to remove a tie, or a removed review's days until its author writes again. This covers the queries in src/privacy.stet, and not the replies to changes.

The proofs end at what the server sends, and say nothing of a call that panics. They trust Stet's libraries for how rows are stored, who is calling and what day it is. The rules about changes don't cover rows that another release saved.

Two rules are checked on every change instead: a visitor changes nothing, and a product has at most 20 partners, none of which is its maker.

## What's only tested
- Nothing on the page is proved. Its screens, forms, searches and layout are tested against answers that were worked out by hand.
- The order of names, the lists of ties, the log as it's shown, a maker's count of members with ties, and the company that a warning names are only tested. So is that an edit saves what was typed, and that other valid requests are accepted.
- Tests check that only moderators see email addresses, that only admins give out roles, and that no reply to a change gives away a request.
- Generated clubs and histories are compared with plain models. Other tests cover people acting at once, lost replies, crashes, data from three earlier releases, and that one member's reviews and ties don't multiply a query's work.

To run it all, which needs Chromium and Python:

    stet prove --thorough && stet test --thorough --scripts

## Reading the code
- src/state.stet has the saved data. src/rules.stet and the folder src/rules/ say how it may change, by subject, and src/access.stet says who may see what.
- src/marks.stet, src/ratings.stet and src/rankings.stet are the heart of it. Marks aren't saved, but worked out from the ties at each read.
- src/ties/ has declaring, previewing and ending a tie. src/names.stet says which names may be given, and share/appearance.stet how to compare, sort and show them.
- site/src/ is the page, and share/ is what both sides use. AGENTS.md says how to make a change.

The page uses Stet's look, data_table, dialog, menus, tabs, toasts, tooltips, avatar and icons. It leaves out combobox, since a club's makers fit in a plain select, which is easier on a phone. Stet has no part for charts or for folding a text, so those are done here.

## Putting it online
Stet's pages are still experimental. For a hosting service, run `stet release --verify --target x86_64-linux-gnu` and then `stet deploy docker`, which adds a Dockerfile and out/backup. Ship everything in out/, and give it these settings.
- HOST=0.0.0.0 serves other machines, and PORT is 8080 by default. HOSTS lists the names that people call it by, separated by commas. The server refuses any other, apart from an address or a local name such as localhost.
- STET_BEHIND_PROXY=https says that a proxy in front of it handles TLS. With no proxy, as on a local network, set it to `none`. Passwords and cookies then travel unencrypted.
- DATA is the folder that it saves in, which has to be on a disk that lasts. After the first start, set DATA_THERE=1, so that it won't start empty if that disk is missing. Back it up with `out/backup --from FOLDER --to NEW_FOLDER`, and never with cp.
- ADMIN_EMAIL and ADMIN_PASSWORD add an admin, and without one there's no moderator. Use an address that's yours, since its mail can reset the password. If no admin can sign in, a new address adds another.
- SMTP is the mail relay's HOST:PORT, and SMTP_LOGIN is user:password@HOST if it needs a login. MAIL_FROM is the sender's address, and SITE_URL is where a mail's links lead.
