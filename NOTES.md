# Notes

## Open questions
There are none.

## Rules that always hold
Who may do what:
- A visitor can read every product, rating, review and tie, and the moderators' log. They can change nothing.
- A member reviews products and declares ties only in their own name.
- Only a moderator can change the catalog of makers, products and partners, or see email addresses. An admin is a moderator who also gives out roles.
- Only a tie's member and the moderators can read a request to remove it. Only the member writes its reason, and only a moderator writes its answer. Asking again clears the old answer.

Marks and ratings:
- A review's days are all those on which it was written or edited. It's marked just when one of them is in the reach of its author's tie to the product's maker, or one and the same day is in the reach of both a tie to a partner and that partner's dates. It doesn't matter when either was recorded. A partner's mark doesn't spread to the maker's other products, or through its own partners.
- No marked review enters the independent rating, and every other review does. A review counts once, however many ties mark it.
- Nothing that an ordinary member does by themselves, in any number of steps, turns their marked review of a product into an independent one.

Reviews:
- A member has at most one review of each product, and only they can edit it. They can delete it at any time, unlogged, and a moderator can take it down.
- Nobody can choose or erase the days of a review of a listed product. A removed review loses its stars and words, and its author's next review of that product takes over its days and its place in the lists, as an edit would.
- Until then, nothing shows a trace of it, apart from a takedown's entry in the log, the warning on its author's own form, and a refusal when they end a tie.

Ties:
- Only a moderator can remove a tie. Its member alone can end one that's still going, once, and nobody can change a tie in any other way.
- Ending a tie saves the last day that its member gave, which is never before the first day or after the day of ending. That day is refused if one of their marked reviews, even a removed one, would then be marked by no tie.
- The days on which a tie was declared and ended are the server's, and nobody can choose, change or erase them while it's on the record.

The catalog:
- A product has one maker and up to 20 partners. Each is another listed maker, once at most, with one role: vendor, factory or designer. So a product's maker can't be changed to one of its partners.
- A product that has reviews can't be removed, and nor can a maker that has products or ties, or is a partner.

Names:
- Nobody can join or be invited under another account's name, though an admin who is added by the settings is never refused. No maker can take another's name, and no product that of another by its maker.
- No new name or reason is wholly invisible. It's refused as an empty one is.
- Nobody changes another member's name once they've joined. Until then, a moderator can invite them again under a new one.

The record:
- The public log gets an entry whenever a moderator removes a tie, takes down a review, renames a maker or a product, changes who makes a product, or adds, changes or removes a listed product's partner.
- Each entry has the moderator and the day, and says just what was done, by the names of that moment. Nobody can change the log.
- A rename's entry has both names, and a product's also names its maker. A partner's has the product and its maker, the partner, and its role and dates before and after. Removing a tie, a review or a partner takes a reason, and so does changing a partner.
- Everything that an earlier release saved still opens, with the same marks and ratings, even names, reasons and ties that would now be refused.

## Other rules
Days:
- A tie or a partner reaches from a calendar year before its first day to a year after its last, including both anniversaries. A missing day leaves that side open. A year from February 29 is February 28, in either direction, and a tie on February 28 doesn't reach the next year's February 29.
- The dates of a tie or a partner are from 1970 up to a year from today, so a promised sample can be declared, and the last isn't before the first. A partner may have both, either or neither.

Declaring and ending ties:
- A tie is for one day, until a date, or still going. One that's still going begins today or earlier, and is shown everywhere as still going. The form suggests one day, but for paid work and sponsorship the member has to choose.
- A member can declare 50 ties in a day, but not one that they already have, with the same company, kind, dates and note. Ending a tie may still leave two alike.
- The form for ending a tie suggests the server's today, and says why a day is refused. If that's for clearing a mark, it names no review or product, and tells the member to declare the tie again with its real dates and ask for the first to be removed.
- A tie that was declared with its dates can't be ended, even if its last day is still to come. Nor can one be while the server's clock is so far behind that its reach would stop short of the member's reviews of a product that the company makes or is a partner in.
- Ending a tie isn't logged, but every list of ties shows the day of ending under the tie's dates, as "Last day given on Mar 1, 2027". A tie that was ended before that day was kept has no such words.
- The search of ties finds all that the When column shows, and that column sorts by first day. It doesn't look at "Marks reviews from", where a year would find the ties on either side of it.
- A tie keeps marking reviews while a request to remove it waits, and a member who is turned down may ask again.

Reviews and their marks:
- The five ties that a mark names are the first to be declared. It gives each one's company and that company's role, and counts the rest. It lists them by company, in the order that the first of each was declared, and within a company the most recent first.
- The review form's warning names one company: that of the first tie to be declared that would mark today, or else an earlier review's day.
- A review's words are folded if they take more than 15 lines in the reader's window, with a button that opens the rest. Its mark and Take down are never folded.
- A partner's row on a timeline has all of the member's reviews of the products that it's a partner in, whatever its dates. Each is drawn as marked if any company's tie marks it.
- A review that was removed before days were kept (saved/0004) left none, so its author starts afresh.

Ratings and rankings:
- A rating is the plain average of 1 to 5 stars, rounded to two decimals, with a half going up. Products whose ratings read the same share a place, as in 1, 2, 2, 4.
- Switches and keycaps are ranked together, and each kind can be ranked by itself. The chart shows how many reviews each rating rests on.
- Products that share a place are listed by name, and equal falls in the ranking's order. But in the chart's independent column, those that share a place keep their order from the other column.
- A product whose reviews are all marked has no independent rating or place. It's named as dropping out, apart from those that drop most, and those below it move up. One with no marked review can be a drop, if another rises past it.
- A maker's counts and averages cover just the products that it makes, whichever company's tie marked a review. Those that it's a partner in are counted and listed apart, each with the reviews that ties to this company mark, even if another's do too.
- The screen of a company that's a partner but makes nothing begins with the products that it's a partner in. Of a maker's figures, it has only the count of members with ties, and it has no table of its own products.

Moderating:
- Before a moderator adds, changes or removes a partner, they're told how many reviews would become marked, and how many independent. That leaves out a review that another company's tie marks anyway, and a removed review's days. Saving a partner as it was needs no reason, and logs nothing.
- Any change to a name is a rename, even of its capitals. An edit that also changes the product's maker is logged as the rename, under the old maker, and then the change of maker.
- The log leaves out a removed tie's note and a removed review's words. A moderator may remove their own tie, and the log says that it was their own.
- A product whose reviews are all gone can be removed, and their days and its partners go with it, unlogged. Listing it again makes a new product.
- Moderators can invite and disable members, and admins can also demote or disable each other. A disabled member's reviews and ties still count.

Names and notes:
- Two names, or two ties' notes, are the same whatever their capitals, the kind and number of their spaces, or any invisible characters. A plain space between two words does count, so "Ann A" isn't "Anna". But if either has any other invisible character, spaces are ignored, since that one may be drawn as a space or as nothing.
- The invisible characters are Unicode's white space, its default ignorable characters (such as U+200B, U+202E and U+3164), control characters, code points that Unicode 17 hasn't assigned, U+2800, U+FFF9 to U+FFFC, U+13430 to U+13442, U+16FE4 and U+1D159. A note with nothing else is the same as none, and isn't shown.
- Makers, the catalog's products and a product's partners are listed by name. That order ignores capitals, extra spaces and default ignorable characters, and otherwise goes by Unicode's numbering.
- A member's name is taken from the moment of an invitation until that's withdrawn, and stays taken if they're disabled. Someone who joins learns that when they enter their code, which then still works. On a server that has no admin yet, a stranger may join as "Admin".
- A product can be edited under its saved name even if that's invisible or another's, and an invitee can be invited again under a namesake's, so long as it isn't changed at all.
- The invisible characters that change a paragraph's direction are left out of a member's name and a tie's note, and refused in a maker's or a product's name. A member's name that has right-to-left letters is also shown without its other invisible characters, apart from spaces, joiners and the parts of an emoji, since they could reorder it into another's.
