# Stand-in Desk

This is a support desk for a database vendor whose customers can't reveal their table and column names. A customer lists those names and writes a question with them. Engineers get the question with stand-ins, such as `table_1`, and reply with those. The customer reads the answer in their own names, ready to copy.

**Private names are hidden from everyone else who uses the app, but not from whoever runs the server.** They're stored unencrypted, and a name that's erased may remain in the store's log and in backups.

## Try it
You need Stet, and Node 22.15 or later. Start the desk from this folder:

    ADMIN_EMAIL=you@example.com ADMIN_PASSWORD=a-long-password stet run --watch

1. Open http://127.0.0.1:8081, press "Create an account", and join as `ann@example.com`. No mail is sent, so copy the code from the terminal, where it's on a line that begins with `mail:`.
2. Press "Ask a question". Type `patients` in Tables and `dob` in Columns, and press Enter after each. Write `patients is slow` as the subject, and this as the question:

       SELECT * FROM patients WHERE dob < '1950-01-01';

3. Read the preview, which is made in your browser, and then press "Send to support". It has the subject `table_1 is slow`, and this question:

       SELECT * FROM table_1 WHERE column_1 < '1950-01-01';

4. Open the same address in a private window, and sign in as `you@example.com` with `a-long-password`. That's the admin, who is also an engineer. Open "table_1 is slow", write this reply, and press "Send reply":

       table_1 needs an index:
       CREATE INDEX ON table_1 (column_1);

5. Go back to Ann's window, where the reply now begins "patients needs an index". Press Copy on its box, and you get:

       CREATE INDEX ON patients (dob);

Ann can follow up with the same stand-ins until the ticket is closed. On the "Saved names" screen, she can save one list of names for all of her tickets, by hand or from a schema dump. If the preview replaces a name that's no secret, "Not private" frees it. The admin invites engineers on the People screen, and admins can demote or disable each other.

## How far you can trust it
It's proved that swapping a text there and back returns it exactly, that every word which is a listed name is replaced, and that a stand-in keeps its meaning until the ticket is closed. It's also proved that the calls about tickets and saved names tell staff nothing of a customer's lists beyond the swapped text, and tell a customer nothing of the engineers' notes.

What counts as a word is only tested. So are hiding a name with a sign, such as `Order #`, hiding a saved name of several words, reading a dump, the preview's warnings, and nearly all else that the page does. A name that's neither listed nor saved isn't hidden at all, so read the preview before you send it.

The sections below give the limits, and then the detail of what's proved and tested. NOTES.md has the other rules.

## Limits
These affect what's hidden:
- A name inside a longer word stays, as `patients` does in `idx_patients_dob`. The preview warns of it by the rules in NOTES.md, but misses a listed name of two letters that overlaps itself, such as `aa` in `aAA`.
- Neither a change of script nor a tag such as `$body$` ends a word, so the name in `patientsが遅い` or `patients$body$` stays, with a warning.
- A name straight after `\n`, `\r` or `\t`, as in a pasted log, is warned of, and isn't replaced. Hiding the longer word, such as `tdob`, takes the escape's letter into its stand-in.
- A name of several words matches across a line break, and comes back with that break wherever a reply uses its stand-in.
- Engineers learn each replaced name's kind and capitals. Numbers aren't random, and skip a listed name that looks like a stand-in, so an engineer who sees no `column_1` may guess that it's listed.

These affect listing and freeing names:
- `Margin (%)` is listed as `Margin`, since that bracket's partner isn't between its words. `Order (#)` is likewise `Order`, which also replaces the ORDER of ORDER BY.
- If a question starts with an earlier ticket's names, adding to a name field cuts up those in it that have a dot, so the column `ship.to` becomes the table `ship` and the column `to`.
- BigQuery's `` `proj.clinic.patients` `` is saved from a dump as one name, which doesn't hide `patients`.
- A follow-up can't free a name that's already on its ticket's list, since a listed name stays listed.
- Once a ticket lists 500 names, a follow-up that uses another saved name has no preview, and so can't free it.
- If all the replies to a click on "Not private" are lost, the name may be freed with no Undo, and has to be saved again by hand.

These affect what's copied:
- Each query in a message gets a box with a Copy button. Lines between ``` fences are always a box, and without fences it's a guess. **SQL needs fences if it has a blank line inside a statement, or follows a sentence with no colon or blank line between.**
- A colon at the end of a trailing `--` comment ends a paragraph, so `EXPLAIN -- just the plan:` above a DELETE needs fences, or Copy gives only the DELETE.
- A word straight after a fence's backticks isn't shown if it's taken for a label, as even `START` and `EXPLAIN(COSTS)` are. So begin SQL on the next line.
- An engineer can't tell that a stand-in's name needs quotes, and none are added, so `DELETE FROM Table_2;` may be copied as `DELETE FROM Orders Archive;`.

These affect running the desk:
- A customer may keep 1,000 tickets and 50,000,000 bytes, and then has to delete an old ticket. NOTES.md says what counts, and gives the other sizes.
- Anyone may join, and calls aren't limited by rate, so staff have to disable an account that abuses the desk.
- A disabled engineer keeps their tickets until someone reassigns them.

## What's read from a dump
Columns are read from these forms. The review names any CREATE TABLE that gives none, so that its columns can be added by hand.
- `CREATE TABLE t (…)`
- Snowflake's `CREATE TABLE t CLUSTER BY (…) (…)`, with or without LINEAR
- ClickHouse's `CREATE TABLE t ON CLUSTER c (…)`
- Teradata's `CREATE TABLE t, NO FALLBACK, … (…)`, with any options that have no brackets
- `ADD COLUMN a`, and MySQL's `ADD COLUMN (a …, b …)`

NOTES.md has the other names that are read. These aren't, so add them by hand:
- Anything in a comment, a string or a dollar-quoted body. That includes an enum's values, and the views and triggers that mysqldump wraps in `/*!50001 … */`.
- A name that's only used, such as the table of an ALTER TABLE, a REFERENCES or an index.
- The columns of a view, a type or a CREATE TABLE … AS, a function's parameters, and an alias.
- A column that's added without the word COLUMN, as in `ADD ssn text`, a name that RENAME or CHANGE gives, and a key or an index that ALTER TABLE adds without CONSTRAINT.
- A database, role, domain, extension, policy, synonym or anything else that's created.
- An unquoted column called `key` or `index`. MySQL's `SPATIAL KEY` is taken for a column, which starts unticked, and the key's name is missed.

Dialects differ, so these are guesses, and a wrong one can lose names or report a quote that never closes:
- A backslash only escapes in `E'…'`, and in any string once a name has been in backticks. Comments nest, and `#` only begins one at the start of a line.
- MySQL's `DELIMITER $$` is taken for a dollar quote, and the rows after `COPY … FROM stdin` for SQL. So dump just the schema.

## What's proved
`stet prove` shows these for every input, as long as memory doesn't run out. Four gaps apply throughout:
- They're about the names that end up listed or saved. That the name fields and a dump give the names that the customer meant is only tested.
- What counts as a word, and which spellings are one name, is only tested (share/words.stet). A name inside a longer word, as in `idx_patients_dob`, isn't hidden.
- That the page sends what it showed, and draws what the proved code gives it, is only tested.
- They trust the store. A server that refused everything would keep most of them, so that it accepts what it should is only tested.

These hold of swapping a subject, a question or a follow-up:
- Swapping there and back returns the customer's text exactly.
- No stand-in matches a word of the question, in any capitals. A follow-up's new stand-ins match no word of that follow-up, no word that was replaced before, and no word of the earlier messages but their stand-ins.
- All that's replaced is a whole listed name, several that touch or, in a follow-up, a word that would be taken for an earlier stand-in.
- Apart from stand-ins, no word of the swapped text is a listed name, and no words in a row make one. Two cases are only tested: a name with a sign at either end, such as `Order #`, and a name with a symbol such as ≠ that the text has as = and a mark.
- Each stand-in appears in the text that it was made for.
- A follow-up keeps every earlier substitution.
- If an engineer's reply has one of the ticket's stand-ins in other capitals, those are corrected so that it swaps back. Nothing else in the reply changes.

These hold of swapping with saved names:
- A saved name that's a single word is hidden just as a listed one is. That one with several words or a sign is hidden, such as `Order Details`, is only tested.
- The result is what listing some of the saved names by hand would give, so it still swaps back exactly, and listed names are still hidden.
- The ticket keeps its own names and their kinds. Only saved names join its list, and they never take it past 500. That those which join are just the ones that were replaced is only tested.

These hold of the saved list, "Not private" and Undo:
- After names are added, each of them is saved, those that already were are unchanged, and there are at most 10,000.
- Freeing a name takes just that one off the saved list. Putting it back saves it with the kind and spelling that the page sends, loses and adds no other name, and never takes the list past 10,000.
- If adding, freeing or putting back is refused, the list stays as it was.
- Freeing a name and putting it straight back leaves the same names saved. That assumes that no name is saved twice, in different spellings, which is only tested.
- Taking a name out of the name fields leaves every other, and putting it straight back gives the fields exactly as they were. If they've changed meanwhile, no other name is lost, but that this one returns is only tested.
- That the buttons take these steps, with the right name and in the right order, is only tested. So are Remove and "Remove all".

These hold of what's saved on a ticket:
- A question or a follow-up is only saved if the server swaps it just as the preview did. What's saved swaps back to what the customer wrote, and hides their names as above.
- After a follow-up, the subject and the earlier messages read as they did, even those that were saved while `$$` was part of a word.
- A reply is saved as it was written, apart from the capitals of its stand-ins.
- A reply or a close is refused unless the ticket has just as many messages as the page says that it showed.
- No call, including any that's added later, does any of these:
  - changes a ticket's substitutions before it's closed, or makes the engineers' list of its stand-ins differ from the customer's
  - edits what was sent, reopens or adds a message to a closed ticket, or leaves a deleted ticket's messages, notes or names behind
  - credits a ticket, a message or a note to someone else, changes whose a ticket is, or lets a customer rename another's account
  - lets a customer change another's ticket, write on it, reply or add a note, or lets staff delete another's ticket
  - saves a new text under the older rule for `$$`, or changes which rule a text has
  - changes both a saved list and a ticket, its messages or its names
  - edits a note, or removes one while its ticket is there

src/privacy.stet proves who can learn what:
- What an engineer or an admin gets from a call about tickets or saved names doesn't depend on any ticket's list of private names, or on any saved list. They do read the swapped text, whose stand-ins show each name's kind and capitals, and can give the hint that's under Limits.
- What a customer gets from such a call doesn't depend on notes, on another's ticket or on another's saved list. The exception is that a new ticket is refused if its random id is taken.
- Both cover the call's answer, its refusals and what it saves. They leave out any call that isn't listed in that file, such as those for accounts, people and the list of colleagues. They also leave out mail, how long a call takes, and the store's own checks, such as a customer's limit of bytes. They trust the server to know who is calling.
- Only one function reads a ticket's names for a caller, and one a saved list. Each gives them only to their owner, and never to an engineer or an admin. Apart from those, only the store's own checks read them.

These hold of showing a message:
- When a message is split into prose and boxes, every line comes out once and in order, apart from fences and blank lines. So does a fence's word, unless it's a label.
- Outside fences, the lines that are picked as code never begin in the middle of a paragraph. They end at a semicolon, and take in every later line of that paragraph that ends in one. That doesn't make them a whole statement, as Limits shows.
- The rest is only tested: which lines are fences, end a paragraph or end in a semicolon, which words are labels (site/src/blocks.stet), that a box has just the lines that were picked, and that Copy gives them.

## What's checked at run time
These rules aren't proved, but are checked on every call that could break them:
- A new stand-in is a single word, and none has a dollar sign.
- No change takes a customer over their tickets or their bytes. The store checks that as it saves, one change at a time, and its check is what refuses the call.
- Only its customer changes a ticket's private names or a saved list.
- No word of a customer's text is a listed name when it's saved. Today's mutations are proved to pass, and this check is for any that's added. It doesn't look at the saved list.

## What's only tested
Tests check the following, on some inputs and not on all.

Privacy and access:
- No route at all tells staff a private name, or tells a customer of a note or of another's ticket or saved names. Those tests find each export by themselves, play a scene with the secret and without it, and compare every reply.
- The rest of who may do what holds too, so a customer can't call what's for staff.
- A stand-in tells nothing of its name but its kind and its capitals, and a name that's never used makes no difference to the swapped text.
- A customer's typing isn't kept on their device. src/on_device.tests checks how each of their fields is marked, and test/left_on_device.py searches a real Chromium profile. No other browser is tried.

Names:
- The page swaps as the server does. A name is found in the capitals of any letter, and after any emoji.
- A name keeps the right signs, and is then replaced wherever it stands whole. share/whole_names.tests compares swapping with a plain model, among signs and dollar quotes.
- Staff get just what they'd get if the saved names that were replaced had been listed by hand. Those all join the ticket's list, and listing every saved name would replace nothing more. share/saved_hiding.tests compares the three, on names that overlap, touch and look like stand-ins.
- "Not private" is offered for the right names, in the right order. share/freeing.tests checks on clashing names that just those which can't be freed would still be replaced. src/freeing_names.tests has the buttons, with lost replies, a second tab and a send at the same time.
- A dump gives the right names, with the right ones unticked, and each CREATE TABLE gives a column or a notice. Nothing else of it is sent, and saving its names empties the field of no other text.
- The customer is warned of a listed or saved name inside a longer word or after an escape, whatever else the text has, and an engineer of a stand-in inside a word. The hints about unlisted names are guesses, and can miss one.
- A ticket that was saved while `$$` was part of a word reads as it did then, and its names are still replaced. src/older_tickets.tests opens a store from that build.

Tickets:
- A text is only refused when it's over a limit. test/largest_ticket.py fills a ticket to those on the built server, and test/costly_follow_ups.py tries to keep it busy.
- The right things count toward a customer's room, and nobody else's tickets do. test/full_account.py fills an account to the byte, and src/room.tests sends three calls at once for the last of it.
- Calls that race end as they would in some order. src/races.tests takes any three of ten calls on a ticket, and compares how they end with a model. It overlaps them in all 720 orders of arrival, and also starts each three at the same instant, in a few orders of the server's tasks.
- The right paragraphs are code, and their lines make one box, as a slow model of the rule says. Copy gives what its box shows, in the reader's names.
- Scenes cover the queue, assignment, mail, lost replies and restarts, and the rest of the page. src/readme.tests follows the example above.

Speed:
- slow/page_times.py times the page in Chromium on five kinds of ticket with 200 full messages. Each opened within about 2 s, and a key took up to about 1 s in a customer's full message. It doesn't time the browser's Find or printing, which draw every message, or listing a name late that's in every message, which can take tens of seconds.
- slow/saved_times.py times it with 10,000 saved names. Names like a real schema's added at most 0.03 s to a key or a send, and the worst lists added 0.05 s to a key and 0.1 s to a send. With 500 of them in a full message, freeing one or undoing that took about 0.4 s. A dump of 1,000,000 characters was read in 0.2 s, or in about 2 s if it was 50,000 tables with no columns.
- In test/full_saved_list.py, a list of long names whose words are all in the text kept the server busy for about 0.4 s, which is ten times as long as the costliest message with no list.

To check it all, run `stet prove --thorough` and `stet test --thorough --scripts`, which needs Chromium. Then run `stet build`, slow/page_times.py and slow/saved_times.py, one at a time.

## Where things are
- share/ does the swapping, for both the preview and the server. Read words, signs, names, finding, stand_ins, swapping, glossary, saved_hiding and freeing in that order. limits.stet has the limits.
- src/ is the server. state.stet has the data and its rules, room.stet counts what a customer keeps, access.stet says who may see what, and privacy.stet proves what they can't learn. After changing a stored type, run `stet accept`.
- site/ is the page, which starts in site/src/app.stet. There, drafts.stet has what a customer's two forms share, hints.stet puts together the preview's warnings and guesses, blocks.stet finds a message's boxes, and dumps.stet finds a dump's names.
- Scenes share their helpers through src/call_helpers.tests and src/page_helpers.tests. The scripts share theirs through test/built_server.py, test/chromium.py and slow/timing.py.

The page uses Stet's data_table, code_view, MultiSelect, dialog, menus, tabs, toasts and tooltips. It leaves code_view's `CodeField`, since a question is mostly prose and that doesn't wrap lines, and a dump is only pasted and never edited. A dump's ticks aren't data_table's selection, since a search would drop them. The preview isn't a code_view or a diff_view, since it has to mark single words and show nothing but what engineers get. The two columns aren't panes, since they stack on a phone and scroll with the page. Undo isn't a toast's button, since it has to stay until the text is sent, and doesn't use extra/undo, since it mustn't take back later typing and the server can refuse it. There are too few commands to need shortcuts.

## Putting it online
For a hosting service, run `stet release --verify --target x86_64-linux-gnu` and then `stet deploy docker`, which adds a Dockerfile and out/backup. Ship everything in out/, and give it these settings. `stet doc DEPLOY BACKUPS` has the rest.
- HOST=0.0.0.0 serves other machines, and PORT is 8080 by default. HOSTS lists the names that people call it by, separated by commas, such as notes.example.com or a router's nas.lan or nas.fritz.box. The server refuses any other, apart from an address or a local name such as localhost.
- STET_BEHIND_PROXY=https says that a proxy in front of it handles TLS. With no proxy, as on a local network, set it to `none`. Passwords and cookies then travel unencrypted.
- DATA is the folder that it saves in, which has to be on a disk that lasts. After the first start, set DATA_THERE=1, so that it won't start empty if that disk is missing. Back it up with `out/backup --from FOLDER --to NEW_FOLDER`, and never with cp.
- ADMIN_EMAIL and ADMIN_PASSWORD add an admin. Use an address that's yours, since its mail can reset the password. If no admin can sign in, a new address adds another.
- SMTP is the mail relay's HOST:PORT, and SMTP_LOGIN is user:password@HOST if it needs a login. MAIL_FROM is the sender's address, and SITE_URL is where a mail's links lead.
