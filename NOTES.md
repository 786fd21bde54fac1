# Notes

## Open questions
There are none.

## Rules that always hold
Who may do what:
- A visitor can read every product, rating, review and tie, and the moderators' log. They can change nothing.
- A member can also review products and declare ties, but only in their own name.
- Only a moderator can list, change or remove makers and products, or add, change or remove a product's partners.
- Only a moderator can remove a tie. Its member alone can end one that's still going, once. That changes only its last day, and records the server's day of ending, which nobody can choose, change or erase. Nobody can change a tie in any other way.
- The last day that's saved is the one that the member gave, and is never before the first day or after the day of ending.
- A last day is refused if one of the member's marked reviews would then be marked by no tie. A removed review's days count for that, or they could delete it, end the tie and post it again.
- Only its author can edit a review. Its author can delete it at any time, unlogged, and a moderator can take it down.
- Only the member and the moderators can read a request to remove a tie. Only the member writes its reason, and only a moderator writes its answer. Asking again clears the old answer.
- Nobody can join or be invited under another account's name, compared as the catalog's names are. An admin who is added by the settings is never refused, and namesakes that are already saved stay.
- Nobody can take another's name by adding invisible characters, or go without one. README.md lists those characters.
- Nobody changes another member's name once they've joined. Until then, a moderator can invite them again under a new one.
- Only moderators can see email addresses. An admin is a moderator who also gives out roles.

Marks and ratings:
- A review is marked if its author has a tie to the product's maker within a year of it, before or after. That covers all of the maker's products, whenever the tie was declared.
- It's also marked if its author has a tie to one of the product's partners, and one and the same day of the review is in both the tie's reach and the partner's, whenever either was recorded. That doesn't spread to the maker's other products, or through a partner's own partners.
- An edit counts as writing, so a review's days are all those on which it was written or edited.
- No other review is marked.
- No marked review enters the independent rating, and every other review does. A review counts once, however many ties mark it.
- Nothing that an ordinary member does, in any number of steps, turns their marked review of a product into an independent one.
- A member has at most one review of each product.
- Their new review of a product keeps every day on which their earlier ones were written or edited, whether those were deleted or taken down. It's dated and marked as an edit would be.
- A removed review's stars and words go. Until its author writes again, no screen or figure shows a trace of it, apart from a takedown's entry in the log, the warning on their own form, and a refusal when they end a tie.
- Nobody can choose or erase the days on which a review of a listed product was written and edited, or the day on which a tie was declared.

The record:
- Whenever a moderator removes a tie, takes down a review or changes who makes a product, that goes in the public log.
- No maker or product changes its name without a true entry in the public log. It has the moderator, the day and both names, and a product's also names its maker. No reason is asked for.
- No listed product gains, changes or loses a partner without a true entry in the public log. It has the moderator, the day, the product and its maker, the partner, and its role and dates before and after. A change or a removal also has a reason.
- Each entry in the log says just what was done, by the names of that moment, and nobody can change the log.
- Everything that an earlier release saved still opens, with the same marks and ratings, even names, reasons and ties that would now be refused.
- A product that has reviews can't be removed, and nor can a maker that has products or ties, or is a partner.
- A product has one maker and up to 20 partners. Each is another listed maker, once at most, with one role: vendor, factory or designer. So a product's maker can't be changed to one of its partners.

## Other rules
- A year is a calendar year, counted from the tie, and the anniversary is within it. A year from a tie on February 29 is February 28, in either direction. A tie on February 28 doesn't reach the next year's February 29.
- The days of reviews, declarations and endings are those of UTC.
- A tie is for one day, until a date, or still going. The form suggests one day, but for paid work and sponsorship the member has to choose.
- A tie reaches from a year before its first day to a year after its last. One that's still going begins today or earlier, reaches on with no end, and is shown everywhere as still going.
- The form for ending a tie asks for its last day, and suggests today, by the server's clock. If the day is missing or refused, the form says why, and the tie is still going.
- A last day doesn't clear a mark if another tie marks that review, or if this one still reaches another of its days. The refusal names no review or product. If the day is true, the member can declare the tie again with its real dates, and ask a moderator to remove the first.
- The list of ties, the member's screen and the company's show the day of ending under the tie's dates, as "Last day given on Mar 1, 2027". A tie that was declared with its dates has no such words, and nor does one that an earlier release ended. That day goes with the tie if a moderator removes it, and isn't in the log's entry.
- The search of ties finds all that the When column shows, including the day of ending, and that column sorts by first day. It doesn't look at "Marks reviews from", where a year would find the ties on either side of it.
- Ending a tie isn't logged. A tie that was declared with its dates can't be ended, even if its last day is still to come. Nor can one be while the server's clock is so far behind that its reach would stop short of the member's reviews of a product that the company makes or is a partner in.
- A job that was saved as one day keeps its dates, and nothing prompts its member. To correct it, they declare it again as still going, and may ask for the old tie to be removed.
- A tie's dates can be from 1970 up to a year from today, so a promised sample can be declared.
- A partner may have a first day, a last day, both or neither, from 1970 up to a year from today, and the last isn't before the first. It reaches a year on either side, counted as a tie does, and a missing day leaves that side open.
- Before a moderator adds, changes or removes a partner, they're told how many reviews would become marked, and how many independent. That leaves out a review that another company's tie marks anyway, and a removed review's days.
- Adding a partner asks for no reason. Saving one as it was needs none, and logs nothing.
- A review's words are folded if they take more than 15 lines in the reader's window, with a button that opens the rest. Its mark and Take down are never folded, and its saved words don't change.
- A mark names the first five of its ties to be declared, across all companies, each with its company and that company's role. It counts the rest, which are on the member's screen.
- A mark lists its ties by company, in the order that the first of each was declared, and within a company the most recent first.
- A partner's row on a timeline has all of the member's reviews of the products that it's a partner in, whatever its dates. Each is drawn as marked if any company's tie marks it.
- The review form's warning names one company: that of the first tie to be declared that would mark today, or else an earlier review's day.
- A product's screen lists its partners in alphabetical order.
- A maker's counts and averages cover just the products that it makes, whichever company's tie marked a review. Those that it's a partner in are counted and listed apart, each with the reviews that ties to this company mark, even if another's do too.
- The screen of a company that's a partner but makes nothing begins with the products that it's a partner in. Of a maker's figures, it has only the count of members with ties, and it has no table of its own products.
- The ranking's chart shows how many reviews each rating rests on.
- The same tie can't be declared twice. It's the same if it has the same company, kind, dates and note, whenever it was declared or ended. Notes are compared as names are, and one with nothing visible is the same as none, and isn't shown.
- Ending a tie is never refused for leaving two alike.
- A member can declare 50 ties in a day.
- A rating is the plain average of 1 to 5 stars, rounded to two decimals, with a half going up. Products whose ratings read the same share a place, as in 1, 2, 2, 4.
- Products that share a place are listed by name, and equal falls in the ranking's order. But in the chart's independent column, those that share a place keep their order from the other column.
- A product whose reviews are all marked has no independent rating or place. It's named as dropping out, apart from those that drop most, and those below it move up.
- A product with no marked review can be a drop, if another rises past it.
- Switches and keycaps are ranked together, and each kind can be ranked by itself.
- Two makers can't have the same name, and nor can two of a maker's products, whatever the capitals, the kind and number of spaces, or any invisible characters.
- A plain space between two words does count, so "Ann A" isn't "Anna". But if either name has any other invisible character, spaces are ignored, since that one may be drawn as a space or as nothing.
- A maker's or a product's name with nothing visible is refused as an empty one is. So is such a reason, whether it's for the log, a request to remove a tie or the answer to one.
- A name that's already saved stays, even if it's invisible or another's. A product can be edited under such a name, and an invitee can be invited again under a namesake's, so long as it isn't changed at all.
- Any change to a name is a rename, even of its capitals. An edit that also changes the product's maker is logged as the rename, under the old maker, and then the change of maker.
- The log leaves out a removed tie's note and a removed review's words.
- The author of a review that's taken down may write another. One that's written again has its old place in the lists.
- A product whose reviews are all gone can be removed, and their days and its partners go with it, unlogged. Listing it again makes a new product.
- A moderator may remove their own tie, and the log says that it was their own.
- Anyone may join. A disabled member's reviews and ties still count.
- On a server that has no admin yet, a stranger may join as "Admin". The admin who is added later then has a namesake.
- A name is taken from the moment of an invitation until that's withdrawn, and stays taken if its member is disabled. Someone who joins learns that when they enter their code, which then still works.
- A member whose request is turned down may ask again. The tie keeps marking reviews while they wait.
- The invisible characters that change a paragraph's direction are left out of a member's name and a tie's note, and refused in a maker's or a product's name.
- A member's name that has right-to-left letters is shown without its invisible characters, apart from spaces, joiners and the parts of an emoji, since they could reorder it into another's. That isn't done for the names that moderators give to makers and products.
