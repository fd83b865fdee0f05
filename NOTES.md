# Notes

## Open questions
None.

## Rules that always hold
Who may do what:
- A visitor can only sign in, join as a customer, or reset a password.
- A customer opens tickets. They read, follow up, close and delete their own, and can't tell that anyone else's exist.
- An engineer reads every ticket with stand-ins, and replies, keeps notes, assigns and closes. They can invite and disable customers.
- An administrator is an engineer who can also give roles.

Private names, which are listed on one ticket or saved for all of a customer's:
- Only their customer sees a ticket's list or learns anything of a saved list, and not even they do while they're an engineer or an administrator.
- Nothing that an engineer sends is compared with the private names, so guessing tells them nothing, unless the customer pastes the guess into a follow-up.
- A listed or saved name is replaced wherever it stands whole, and nowhere else, in every subject and message that's sent from then on.
- Staff get exactly what the customer previewed. That's also what they'd get if the saved names that were replaced had been listed by hand, and no others saved.
- No stand-in matches a word that's already in the question.
- Swapping there and back returns the customer's text exactly.
- Respelling a reply changes only the capitals of a stand-in.
- A stand-in keeps its meaning, and a listed name stays listed, until the ticket is closed.
- Saving or removing a name changes no ticket, and nothing that's done to a ticket changes the saved list.
- A saved name that's set off inside a longer word always gets the warning, whatever else the text has. The warning has two exceptions, for listed names too: SQL's own words, such as `current_date`, and names of one letter.
- A click on "Not private" frees no name but its own, and a click followed by Undo leaves the same names saved and typed as before.
- Nothing is kept on a customer's device from any field in which they may type a private name, searches included.

Dumps:
- A dump is never sent to the server.
- No text in the dump's field is thrown away unread without asking.
- No CREATE TABLE that's found is left with neither a column nor a notice.

Tickets:
- Customers never see internal notes, and can't tell that there are any.
- Nobody writes in someone else's name.
- What has been sent is never edited. It goes only when its customer deletes the whole ticket.
- A ticket stays its customer's.
- A closed ticket stays closed, and takes no more messages.
- Nobody answers or closes a ticket over a message that they haven't been shown.
- No question, follow-up or addition to the saved list takes a customer over their limits, even when two are sent at once.

Showing a message:
- Copy gives exactly the lines that its box shows, with the names that the reader sees there.
- Every word of a message is shown once, in order, apart from a fence's backticks and its label.
- Without fences, a box never begins in the middle of a paragraph.

## Other rules
Words and names:
- A word is a run of letters, their marks, digits, `_` and `$`, in any script. The marks that end an emoji aren't among those, and nor are two or more dollar signs in a row, even if one is a name's own. So `orders$$log` is two words, and may be listed whole, and `obj$` isn't in `obj$$$`.
- A name is whole if no character of a word is beside it. It matches in any capitals, and even in prose, in a string or as a keyword. So ß counts as ss, and ı and İ as i. Other accents have to match.
- A name may have several words, such as `Order Details` or a host. A symbol that can be typed in two parts, such as ≠, counts as one of them. Of names that overlap, the first wins, and then the longest.
- In the Tables and Columns fields, `schema.table` lists each part. A dot between a pair of round brackets separates nothing.
- A name keeps a `#` or `%` that ends it, and a round or square bracket at either end whose partner lies between its words. Those are part of it, and have to be in the text. Other signs around it are dropped, and so is a `#` or `%` that lies beyond half of a dropped pair.
- On an older ticket, a text that was sent while `$$` was part of a word is read by that rule, and what's added follows today's. A name that was listed under an older rule, such as `patients$$`, is replaced as it was listed, unless it has only dollar signs.
- An older ticket's names count as just typed when they start a new question or are saved. One that can no longer be a name isn't saved.

Stand-ins:
- They're `table_N`, `column_N` and `name_N`, numbered as they're first used on each ticket. Names that touch, as in `Order #(net) total`, share one `name_N`, since two in a row would be one word.
- Each spelling of a name has its own stand-in, with the same number and similar capitals: `table_1`, `TABLE_1`, `Table_1`, and then `Table_1_2`.
- If a follow-up has a word that's already a stand-in, that word gets one of its own, `word_N`.
- In a reply, a stand-in that's unknown, or inside a longer word, isn't swapped back, and the engineer is warned.

Writing a question or a follow-up:
- Enter in a field never sends it. The page asks before a customer leaves their typing, and asks an engineer if the tab that isn't showing has a draft.
- The forms say how many names are saved, and how many of them the text adds to the ticket's list.
- A change to the saved list elsewhere only stops a text from being sent if it would then differ from its preview. The typing stays, and the preview catches up.
- If a follow-up lists a name that an earlier message has in full, or uses a saved one that it has, the customer is told that engineers can already read it, and can delete the ticket. Taking it out of that message would show engineers which word is private.

The preview's warning:
- It names each word that gives a name away, and offers to hide that word too. A word comes once, as it's spelled where it first does so. Capitals, accents and invisible characters are ignored, and a name's signs needn't be there.
- A name is set off if it doesn't run on into other letters, so `age` is in `max_age` and `maxAge`, but not in `average`.
- A listed name is given away by any one of its words, which only has to be set off if it has two letters. A saved name has to be set off, with all of its words in a row, as in `PK_Order_Details` or `old_Order Details`. A name that's both gets both rules.
- `\n`, `\r` and `\t` set a name off, as `_` does, and may lie between its words. A word that begins with such a letter isn't taken for SQL's own, so `\temp` is warned of for `emp`.
- The warning and the guesses at unlisted names cover every line, even a fence's label. For the guesses, a statement in the middle of a paragraph counts as code.

The saved list:
- A customer adds names as on a ticket, or saves all of a ticket's with one button, and can search them and remove one or all.
- A name that's added again, in any capitals, keeps its kind and its spelling. An addition that would pass 10,000 names or the customer's bytes is refused whole.
- Removing all is refused if the list has more or fewer names than the customer was shown.
- A saved name that's replaced joins the ticket's list. If it's there already, the ticket's own kind wins. One that isn't replaced doesn't join, and makes no number be skipped.

"Not private":
- It's offered once for each name that the preview replaces, in order of first use with the subject first, and spelled as it's listed. Names that touch each have their own. A word that's only replaced for being a stand-in has none.
- A click takes the name, in any capitals, off the saved list and out of the form's name fields. A shorter name inside it is then replaced, and stand-ins that haven't been sent are numbered afresh. The page says which name it freed, and that it's no longer saved if it was.
- A name that's only typed is freed and put back without calling the server.
- Undo takes back the clicks one at a time, latest first, until the text is sent or the customer leaves. It stays while there's no preview, and after a send that's refused.
- Undo puts the name back in its field and on the saved list, wherever the click took it from, with the kind and spelling that it had there. Those replace any that it has been given there since. It's refused if the list is full or the customer has no room.
- Where a name can't be freed or put back, the page says why, and nothing changes.
- Neither button takes a click while the last one, or the text, is on its way to the server.
- A follow-up can't free a name that's also one of its ticket's stand-ins, since it would still be replaced.

Reading a dump:
- A statement ends at a semicolon or at a line of just GO. Keywords match in any capitals, and extras such as OR REPLACE and IF NOT EXISTS are passed over.
- Tables are what CREATE TABLE or CREATE VIEW makes.
- In a list of columns, each item's first name is a column, unless that's an unquoted CONSTRAINT, PRIMARY, FOREIGN, UNIQUE, CHECK, EXCLUDE, FULLTEXT, LIKE, KEY or INDEX.
- Other names are one after CONSTRAINT, or after KEY or INDEX in an item that begins with one of those words; a created index, sequence, schema, type, function, procedure or trigger; and the qualifiers of any name found.
- A name in double quotes, backticks or square brackets is one name, trimmed like a typed one. A repeat keeps its first kind.
- A quote or a comment that never closes is reported with the line that it opens on, and nothing is found.
- The notice about a table with no columns names it once and without its qualifiers, even if it's already saved, or says that its name couldn't be read. Views get no notice.
- The customer reviews the names that aren't saved yet, and only those that are ticked are saved. SQL's own words, `public` and `dbo` start unticked. What can't be a name is shown, and can't be ticked.
- Saving empties the field only if, once the save is answered, it has exactly the text that those names were read from. Any other text stays, and the page says that it hasn't been read, until it is.

Tickets:
- A follow-up puts a ticket in "Needs a reply", and a reply in "Waiting on customer". The queue has the most urgent first, and then the longest waiting. Adding to an unanswered question doesn't lose its place.
- Any engineer may reply to, reassign or close any ticket. The first to reply gets a ticket that has nobody.
- Engineers see a customer's own name and email address.
- Each reply mails the customer a link, with none of the ticket's text.
- Closing doesn't erase the private names, since the customer may not have read the answer yet. They erase them afterward, with one button.
- A closed ticket takes notes.
- If a ticket's texts come to over 40 KB, each message is only drawn while it's near the screen.

Limits:
- A subject has up to 150 characters, a message 20,000, a dump 1,000,000, and a name 128 and 10 words. A ticket has up to 500 names and 1,000 stand-ins, and takes no follow-up after 200 messages. A customer may have 50 open, and 10,000 saved names.
- A customer's tickets count whether they're open or closed. Their bytes are the UTF-8 size of their subjects, questions and follow-ups as engineers get them, of the listed names and replaced spellings that they haven't erased, and of their saved names. Replies and notes never count, and staff are shown nothing of the total.
- A question or a follow-up that would go over is refused, with a message that says to delete an old ticket. Nothing of it is saved, and the typing stays on the page.
- A customer who's at or over a limit can still read, close, erase, delete, remove saved names and be answered. Having too many tickets doesn't stop a follow-up whose bytes fit.

Code in a question, follow-up, reply or note:
- A fence is a line of three backticks, alone or followed by any one word with no backtick in it. A box runs from one fence to the next, or else to the end of the message.
- The word after a fence's backticks counts as the line after that fence, whether it opens or closes a box, if it has a semicolon in it or is one of the words below, in any capitals. Any other is a label, even `START` or `EXPLAIN(COSTS)`.
- Outside fences, a paragraph ends at a blank line, at a fence, or with a line that ends in a colon and isn't a `--` comment.
- A paragraph has code only if its first line, `--` comment lines aside, begins with one of these, all in capitals or all in small letters: ALTER, ANALYZE, BEGIN, CALL, COMMIT, CREATE, DECLARE, DELETE, DESCRIBE, DO, DROP, EXEC, EXPLAIN, GRANT, INSERT, MERGE, REFRESH, REINDEX, ROLLBACK, SELECT, SET, SHOW, TRUNCATE, UPDATE, USE, VACUUM, WITH.
- Its code runs from its very first line to its last line that ends in a semicolon, a trailing `--` comment aside. The rest is prose, and with no such line it all is.
- Two dashes don't begin a comment if they're inside quotes or `/* */` that open and close on their line.
- Pieces of such code with only blank lines or `--` comment lines between them are one box, with those lines in it.
- Boxes are found in the text that has stand-ins, so a customer and an engineer get the same ones. A keyword that was replaced by a stand-in doesn't begin a statement.
