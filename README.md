# Who Got It Free

A keyboard club's reviews of switches and keycaps. Members declare their gifts and jobs from makers, and any review within a year of such a tie is marked, even if the tie is declared later. Visitors see each product's rating with and without the marked reviews, and which products drop most in the ranking.

Only a moderator can remove a tie. A member who declared one by mistake can ask them to, in private, and each removal goes in a public log. NOTES.md has all the rules.

## Starting it

    ADMIN_EMAIL=you@example.com ADMIN_PASSWORD=… stet run --watch

Open http://127.0.0.1:8081, sign in, and list some makers and products under Catalog. It also starts with no settings, but then has no moderator. Anyone can join, with a code that's mailed to them, and `stet run` prints the mail. This needs Node 22.15 or later.

The admin is the first moderator, and names others under People. Moderators can invite and disable members. Admins can also demote or disable each other.

## What's proved
`stet prove` shows these for every input. It takes the word of Stet's store for how rows are kept.

- A review is marked exactly when its author has a tie to the maker within a calendar year of a day on which it was written or edited, whenever the tie was declared. A review that's written within 365 days of a tie is never missed, and no tie marks an unedited one that's over 366 days away.
- Of the reviews that it's given, the independent rating counts every unmarked one and no other, and the overall rating counts them all. An average is right to the nearest hundredth. Finding a product's reviews and its maker, and getting each figure to the screen, are only tested.
- No mutation, including one that's added later, can:
  - declare a tie or write a review in someone else's name, or date the declaration or the review any day but today;
  - change a tie, or remove one unless a moderator does it and adds a log entry for it;
  - edit someone else's review, erase one of a review's days, or remove someone else's review unless a moderator does it and adds a log entry;
  - let anyone but a moderator change the catalog, or change a product's maker with no log entry;
  - change or remove a log entry. What an entry says is only tested.
- The one function that can open a request to remove a tie does so only for its owner or a moderator. That others can't tell that it exists is only tested.

## What's only tested
- The places, the biggest drops and the makers' averages. The ratings and places are also compared with a plain version, on generated clubs.
- That members and moderators can do what they should, and get a clear refusal otherwise.
- Every screen's figures, lists and drawings, against answers that were worked out by hand.
- People acting at once, screens that are out of date, lost replies, crashes and restarts.
- That a member has one review of a product, and that nothing refers to a removed product, maker or tie. The store also checks those on every change.

Nothing can find a tie that nobody declares, or a member with two accounts.

    stet prove --thorough && stet test --thorough --scripts

## Reading the code
- src/state.stet has the saved data, src/rules.stet how it may change, and src/access.stet who may see what.
- src/marks.stet, src/ratings.stet and src/rankings.stet are the heart of it. Marks aren't saved, but worked out from the ties at each read. With 500 products and 18,000 reviews, a ranking took 75 ms.
- site/src/ is the page, and share/ is what both sides use.
- src/club.tests has the club that most tests begin with, and src/showcase.tests a larger one for screenshots.

The page uses Stet's look, data_table, dialog, menus, tabs, toasts, tooltips, avatar and icons. It leaves out combobox, since a club's makers fit in a plain select, which is easier on a phone. Stet has no part for charts, so those are drawn here.

## Putting it online
Stet's pages are experimental, and `stet doc KNOWN.pages` lists their known bugs.

For a hosting service, run `stet release --verify --target x86_64-linux-gnu` and then `stet deploy docker`, which adds a Dockerfile and out/backup. Ship everything in out/, and give it these settings. `stet doc DEPLOY BACKUPS` has the rest.
- HOST=0.0.0.0 serves other machines, and PORT is 8080 by default. HOSTS lists the names that people call it by, separated by commas, such as notes.example.com or a router's nas.lan or nas.fritz.box. The server refuses any other, apart from an address or a local name such as localhost.
- STET_BEHIND_PROXY=https says that a proxy in front of it handles TLS. With no proxy, as on a local network, set it to `none`. Passwords and cookies then travel unencrypted.
- DATA is the folder that it saves in, which has to be on a disk that lasts. After the first start, set DATA_THERE=1, so that it won't start empty if that disk is missing. Back it up with `out/backup --from FOLDER --to NEW_FOLDER`, and never with cp.
- ADMIN_EMAIL and ADMIN_PASSWORD add an admin. Use an address that's yours, since its mail can reset the password. If no admin can sign in, a new address adds another.
- SMTP is the mail relay's HOST:PORT, and SMTP_LOGIN is user:password@HOST if it needs a login. MAIL_FROM is the sender's address, and SITE_URL is where a mail's links lead.
