# Notes

## Open questions
- **Should `Margin (%)` keep its signs?** It's listed as `Margin`, since that bracket's partner isn't between its words, and keeping just the `%` would leave half a pair. `Order (#)` is likewise `Order`, which also replaces the ORDER of ORDER BY. The alternative is to count a `#` or `%` as a word here.
- **Should a dot inside brackets or quotes separate names?** In Tables and Columns it does, so `Amount (incl. VAT)` is listed as `Amount (incl` and `VAT`, and its last bracket stays outside their stand-ins. In Other names it's listed whole.

## Rules that always hold
Who may do what:
- A visitor can only sign in, join as a customer, or reset a password.
- A customer opens tickets. They read, follow up, close and delete their own, and can't tell that anyone else's exist.
- An engineer reads every ticket with stand-ins, and replies, keeps notes, assigns and closes. They can invite and disable customers.
- An administrator is an engineer who can also give roles.

Private names:
- Only the customer who opened a ticket sees its private names. Engineers and administrators never do, even on a ticket that they opened while they were a customer.
- Nothing that an engineer sends is compared with the private names, so guessing tells them nothing, unless the customer pastes the guess into a follow-up.
- A listed name is replaced wherever it stands whole, in the subject and in every message that the customer sends from then on.
- Only whole names are replaced.
- No stand-in matches a word that's already in the question.
- Respelling a reply changes only the capitals of a stand-in.
- Swapping there and back returns the customer's text exactly.
- Engineers get exactly what the customer previewed.
- A stand-in keeps its meaning, and a listed name stays listed, until the ticket is closed.

Tickets:
- Customers never see internal notes, and can't tell that there are any.
- Nobody writes in someone else's name.
- What has been sent is never edited. It goes only when its customer deletes the whole ticket.
- A ticket stays its customer's.
- A closed ticket stays closed, and takes no more messages.
- Nobody answers or closes a ticket over a message that they haven't been shown.
- No question or follow-up takes a customer over their limits, even when two are sent at once.

Showing a message:
- Copy gives exactly the lines that its box shows, with the names that the reader sees there.
- Apart from fences and blank lines, every line of a message is shown once, in order.
- Without fences, a box never begins in the middle of a paragraph.

## Other rules
Names and stand-ins:
- A word is a run of letters, their marks, digits, `_` and `$`, in any script. The marks that end an emoji aren't among those, and nor are two or more dollar signs in a row. So `orders$$log` is two words, and may be listed whole. A name is whole if no character of a word is beside it.
- A name's own `$` isn't there if it runs into another, so `obj$` stays in `obj$$$`, with a warning.
- A subject or a message that was saved while `$$` was part of a word is still read that way, replies included. What's added to its ticket follows today's rule.
- A name that was listed then, such as `patients$$`, is still replaced with its dollar signs, unless it has nothing else. A new question that starts with such names lists them as if they had just been typed.
- A name inside a longer word stays, as `patients` does in `idx_patients_dob`. The preview warns of each such word, and offers to hide it too, and likewise a name with an invisible character inside it. It doesn't for SQL's own words, for a name of one letter, or for one of two that runs on into other letters, as `id` does in `valid`.
- A name that's listed late isn't taken out of earlier messages, since that would show engineers which word is on the list. The customer is told that it has already been sent, and can delete the ticket.
- A name matches in any capitals, and wherever it stands, even in prose, in a string or as a keyword. So ß counts as ss, and ı and İ as i. Other accents have to match.
- A name may have several words, such as `Order Details` or a host. Of names that overlap, the first wins, and then the longest. It's swapped back without adding quotes.
- In the Tables and Columns fields, `schema.table` lists each part.
- A listed name keeps a `#` or `%` that ends it, and a round or square bracket at either end whose partner lies between its words. Other signs around it are dropped, and so is a `#` or `%` that lies beyond half of a dropped pair, as in `Margin (%)`.
- The signs that a name keeps are part of it, and have to be in the text. Where its words appear otherwise, they stay, and the preview warns of them. A name that's already saved stays as it was listed.
- Names that touch, as in `Order #(net) total`, share one stand-in, `name_N`, since two in a row would be one word.
- Stand-ins are `table_N`, `column_N` and `name_N`, numbered as they're first used on each ticket. So engineers learn a name's kind, and nothing else of the list, unless a name on it looks like a stand-in.
- Each spelling of a name has its own stand-in, with the same number and similar capitals: `table_1`, `TABLE_1`, `Table_1`, and then `Table_1_2`.
- If a follow-up has a word that's already a stand-in, the stand-in keeps its meaning, and that word gets one of its own, `word_N`.
- In a reply, a stand-in in other capitals is respelled so that it's swapped back. One that's unknown, or inside a longer word, stays as it is, and the engineer is warned.
- The preview is made in the browser, and Enter in a field never sends a question or a follow-up. What a customer has typed isn't kept on their device, so the page asks before they leave. It asks an engineer if the tab that isn't showing has a draft.
- Engineers see a customer's own name and email address.

Tickets:
- A follow-up puts a ticket in "Needs a reply", and a reply in "Waiting on customer". The queue has the most urgent first, and then the longest waiting. Adding to an unanswered question doesn't lose its place.
- Any engineer may reply to, reassign or close any ticket. The first to reply gets a ticket that has nobody.
- Each reply mails the customer a link, with none of the ticket's text.
- Closing doesn't erase the private names, since the customer may not have read the answer yet. They erase them afterward, with one button.
- If a ticket's texts come to over 40 KB, each message is only drawn while it's near the screen.
- A closed ticket still takes notes. Deleting a ticket deletes its notes.
- A subject has up to 150 characters, a message 20,000, and a name 128 and 10 words. A symbol that can be typed in two parts, such as ≠, counts as a word. A ticket has up to 500 names and 1,000 stand-ins, and takes no follow-up after 200 messages. A customer may have 50 open.
- A customer may keep 1,000 tickets, open or closed, and 50,000,000 bytes in all. What counts is the UTF-8 size of their subjects, questions and follow-ups as engineers get them, and of the listed names and replaced spellings that they haven't erased. Replies and notes never count, and staff are shown nothing of the total.
- A question or a follow-up that would go over is refused, with a message that says to delete an old ticket. Nothing of it is saved, and the typing stays on the page.
- A customer who's at or over a limit can still read, close, erase, delete and be answered. Having too many tickets doesn't stop a follow-up whose bytes fit.

Code in a question, follow-up, reply or note, whenever it was sent:
- A fence is a line of three backticks, alone or followed by any one word with no backtick in it. Text is a box to copy from one fence to the next, or else to the end of the message.
- Outside fences, a paragraph ends at a blank line, at a fence, or with a line that ends in a colon and isn't a `--` comment.
- A paragraph has code only if its first line, `--` comment lines aside, begins with one of these, all in capitals or all in small letters: ALTER, ANALYZE, BEGIN, CALL, COMMIT, CREATE, DECLARE, DELETE, DESCRIBE, DO, DROP, EXEC, EXPLAIN, GRANT, INSERT, MERGE, REFRESH, REINDEX, ROLLBACK, SELECT, SET, SHOW, TRUNCATE, UPDATE, USE, VACUUM, WITH.
- Its code runs from its very first line to its last line that ends in a semicolon, a trailing `--` comment aside. The rest is prose, and with no such line it all is.
- Two dashes don't begin a comment if they're inside quotes or `/* */` that open and close on their line.
- Pieces of such code with only blank lines or `--` comment lines between them are one box, with those lines in it.
- Boxes are found in the text that has stand-ins, so a customer and an engineer get the same ones. A keyword that was replaced by a stand-in doesn't begin a statement.
- The preview's hints cover the word after a fence, and a statement in the middle of a paragraph, though neither is in a box.
