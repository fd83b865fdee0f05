# Reviews

## 2027-01-09, of ef56ea2
Three bugs, none of them in "Not private" or in the swapping itself. Each was seen in Chromium, on the built server.

### What I tried
- 22 random tickets of three messages each, with names that overlap, touch, have signs, are in other scripts or look like stand-ins, and 256 clicks on "Not private" mixed with Undo. Each Undo restored the preview, the fields and the saved list. Engineers got what was previewed, and the customer read what they had typed.
- Double clicks, a held Enter, a click while a name was half typed, a session that ends, lost requests and replies, a killed server, 30 calls to free 10 names at once, a restart, and calls by a visitor and by staff.
- Pasted lists of names, control characters and odd white space, 19 dumps in several dialects, 501 names, and listing a name late on a ticket of about 200 full messages, which took 1.5 s at most.

### Bugs
**1. A dump loses all of a table's columns, with no warning, if anything lies between its name and their brackets.**
- Input: on Saved names, read `create or replace TABLE PATIENTS cluster by (DOB)(DOB DATE, PROGNOSIS TEXT);`, which is Snowflake's form for a clustered table. Save what's found, and send `Filtering patients by prognosis is slow`.
- Right: `DOB` and `PROGNOSIS` are found. NOTES.md says that columns are the first name of each item in a CREATE TABLE's brackets, and README.md's list of what isn't read doesn't have this.
- Seen: "Found 1 new name", which is `PATIENTS`. Engineers got `Filtering table_1 by prognosis is slow`, and the preview had no hint.
- Neither column is found in `CREATE TABLE clinic.patients ON CLUSTER main (dob Date, ssn String) ENGINE = MergeTree;`, in `CREATE MULTISET TABLE clinic.patients ,NO FALLBACK , NO BEFORE JOURNAL (dob DATE, ssn CHAR(9)) PRIMARY INDEX (ssn);`, or in MySQL's `ALTER TABLE patients ADD COLUMN (ssn text, dob date);`.

**2. Saving one dump's names throws away another that hasn't been read.**
- Input: paste `CREATE TABLE patients (dob date);` and press "Find names". Paste `CREATE TABLE referrals (prognosis text);` over it, and press "Save 2 ticked names".
- Right: the second dump stays in its field, or the page says that it hasn't been read. Names that are typed beside it do stay, and the page asks before a dump is left behind.
- Seen: `patients` and `dob` were saved, and the field was emptied, just as if the second dump had been saved too. `referrals` and `prognosis` weren't saved. Adding the second dump below the first does the same.

**3. Adding a name to a field cuts up the names with a dot that are already there.**
- Input: save the names of `CREATE TABLE orders ("ship.to" text);`, and send `SELECT "ship.to" FROM orders;`. Follow "Ask another question with these names", write `We ship to Spain`, and add `total` to Columns.
- Right: `ship.to` stays one column, as it is on the saved list and on the earlier ticket, and the preview stays `We ship to Spain`. Only `total` was entered.
- Seen: `ship.to` became the table `ship` and the column `to`, and the preview became `We table_1 column_1 Spain`. Likewise `No. of items` became the table `No` and the column `of items`.

### For the owner to decide
These follow the rules as they're written, or have no rule. I saw each, and each could hurt a user.
- **A click whose replies are all lost has no Undo.** With `ssn` saved, click "Not private" and lose the replies for five minutes, in a scene. `ssn` leaves the saved list, and the preview shows it. The page says only "This may or may not have been saved. Please check.", which doesn't say which name, and could be read as "it may still be saved".
- **Copy can give a DELETE without its EXPLAIN.** For an unfenced reply of `EXPLAIN -- just the plan:` above `DELETE FROM t WHERE a = 1;`, the box has only the DELETE. So it does if a blank line follows EXPLAIN. README.md says so, but the engineer who writes it isn't warned.
- **A saved name after `\n` or `\t` in a pasted log stays.** With `patients` and `dob` saved, `"SELECT 1 FROM\npatients WHERE\tdob"` previews unchanged. `npatients` gets only the mild hint, and `tdob` none. A typed `patients` gets the warning.
- **A wrong guess at a dump's dialect drops columns with no warning.** `CREATE TABLE a (x text COMMENT 'patient\'s', ssn text COMMENT 'doctor\'s', dob date);` gives no `ssn`. Two trailing `#` comments that each have an apostrophe lose columns too.
- **BigQuery's `` `proj.clinic.patients` `` is saved as one name,** so `Reading patients is slow` went to engineers as it was, with no hint.
- **At 500 names there's no way to free one.** If a ticket lists 500 and `query` is saved, the follow-up `the query is still slow` has no preview and no "Not private", and the refusal doesn't say which word is the cause.

## 2027-01-09, of 587ae57
Two more bugs, both small, and neither in the swapping or on the server. Each was seen in Chromium 156, on the built server. The code is as it was for the review above, so its three bugs are still open.

### What I tried
- Accounts: inviting an address that's taken, invited or odd, an engineer acting on an admin's invitation, joining while invited, and disabling or promoting someone who has a ticket.
- Mail, through a relay that refused one address, put off another and then went down while the server was killed. The good address got one mail for each reply.
- Drafts: a reload, Back and another ticket with a reply or a note half written, typing and clicking during a slow send, sending with a name half typed, a ticket deleted under a reply, and Back after signing out or as the next customer.
- What a customer's page receives when a note is added, which is nothing, and what the browser keeps on disk.
- The queue's search over 47 MB, which took 0.1 s, odd pages and sorts, scrolling and replying on a ticket of over 40 KB, pasting 10,000 names into a field, Copy with odd characters, and the warnings in several scripts and spellings.

### Bugs
**1. What a customer types is kept on their device, real names included, even after they sign out.**
- Input: in a fresh browser profile, list `patients`, write `SELECT * FROM patients;` as the question, wait a few seconds, and send it. Send a follow-up, and type a name in the search of Tickets and of Saved names. Sign out, close the browser, and search the profile's files for those words, in UTF-8 and UTF-16. I used a different made-up word in each field.
- Right: none is there. NOTES.md says "What a customer has typed isn't kept on their device". That holds for the subject, the name fields and a dump.
- Seen: the question was in `Default/Sessions/` within 3 s of being typed, with its real name. It was still there at the end, and so were the follow-up and both searches. The searches were also rows of the browser's autofill history, in `Default/Web Data`. It takes access to those files, since Back didn't show the question to the next customer.

**2. The warning of a name inside a longer word is lost if that word comes earlier in other capitals.**
- Input: save the column `patient`, and write `SELECT patientid FROM t;` with `SELECT "patientId" FROM t;` on the next line.
- Right: "These give away a name on your list" has `patientId`. NOTES.md says that the preview warns where a saved name is set off, as in `maxAge`. It does so for the second line alone, and for the two lines in the other order.
- Seen: there's no warning. `patientid` is only under "Are any of these private too?", like any unlisted word, and the preview has both spellings in full. The same happens with `id` typed in Columns, and `userid` above `"userId"`.

### For the owner to decide
These follow the rules as they're written, or have no rule. I saw each, and each could hurt a user.
- **A keyword that's typed right after a fence vanishes.** For a reply of the four lines ```` ```BEGIN; ````, `DELETE FROM t;`, `ROLLBACK;` and ```` ``` ````, the customer is shown no `BEGIN;`. Copy gives the other two statements, so a trial run would really delete.
- **An engineer can't tell that a stand-in needs quotes.** With `Orders Archive` listed and only used in prose, the reply `DELETE FROM Table_2;` is copied as `DELETE FROM Orders Archive;`. In Postgres that's the syntax for the table `Orders` with an alias. Neither side is warned.
- **A name of several words matches across a line break, and its stand-in keeps the break.** If a wrapped question has `Order` at the end of a line and `Details` on the next, a reply's `[Table_1]` is copied with the break inside the brackets. Engineers are told that it differs from `Table_1_2` only in capitals. And with `first name` saved, `SELECT id, -- comes first` above `name FROM t;` previews as one line, `SELECT id, -- comes column_1 FROM t;`, which is another query.
- **A disabled engineer keeps their open tickets.** After a follow-up and a colleague's reply, the ticket was still theirs, so it's in nobody's "Mine".
