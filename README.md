# Stand-in Desk

A support desk for a database vendor. A customer lists their confidential table and column names, writes a question, and previews it with stand-ins such as `table_1`. Engineers read, take notes and reply with the stand-ins alone. The customer gets the answer in their own names, ready to copy. NOTES.md has the rules.

    ADMIN_EMAIL=you@example.com ADMIN_PASSWORD=a-long-password stet run --watch

Then open http://127.0.0.1:8081. Anyone can join as a customer, with a code that `stet run` prints in place of mailing it, and "Try an example" fills in a question. The admin invites engineers on the People screen. Admins can demote or disable each other. Running it and testing it need Node 22.15 or later.

Each query in a message gets a box with a Copy button. Lines between ``` fences are always a box, and without fences it's a guess. **SQL needs fences if it has a blank line inside a statement, or follows a sentence with no colon or blank line between.**

**Private names are hidden from everyone who uses the app, but not from whoever runs the server.** They're saved unencrypted, and a name that's erased may remain in the store's log and in backups.

## What's proved
`stet prove` shows these for every input, as long as memory doesn't run out.
- Swapping there and back returns the customer's text exactly, for a subject, a question and a follow-up.
- No stand-in matches a word of the question, in any capitals. No new one matches a word of the follow-up that brings it.
- In a question, a stand-in only ever stands for a whole listed name.
- Apart from stand-ins, no word of the swapped text is a listed name. That covers names of one word, and those of several are only tested.
- A follow-up keeps every earlier substitution, and the earlier texts that it's given read as they did.
- The one function that reads a saved list of names for a caller only gives it to its owner, and never to an engineer or an admin.
- No mutation changes a ticket's substitutions before it's closed, edits what was sent, puts a ticket or a message in someone else's name, or reopens or adds a message to a closed ticket.
- When a message is split into prose and boxes, every line comes out once and in order, apart from fences and blank lines.
- Outside fences, the lines that are picked as code never begin in the middle of a paragraph. They end at a semicolon, and never leave a later line of that paragraph that ends in one.

These take as given what a word is and which spellings are one name (share/words.stet), and which lines are fences, end a paragraph or end in a semicolon (site/src/blocks.stet). Those are only tested. That a new stand-in is a single word is checked on every call.

## What's only tested
- That the mutations save the swapped text, and only if it's what the customer previewed.
- That no route tells staff a private name, or tells a customer of a note or of another's ticket. Each of those tests plays a scene with the secret and without it, and compares every reply.
- The rest of who may do what. `State.rules` also checks each change for most of that.
- That a text is only refused when it's over a limit. test/largest_ticket.py fills a ticket to those on the built server.
- Which paragraphs are code, and that their lines make one box, by comparison with a slow model of the rule. That Copy gives what its box shows, in the reader's names.
- The queue, assignment, mail, races, lost replies and restarts, and the rest of the page. The page's hints about forgotten names are guesses, and can miss one.

To check it all, run `stet prove --thorough` and `stet test --thorough --scripts`.

## Where things are
- share/ does the swapping, for both the preview and the server. Read words, names, stand_ins, swapping and glossary in that order.
- src/ is the server. state.stet has the data and its rules, and access.stet says who may see what. After changing a saved type, run `stet accept`.
- site/ is the page, which starts in site/src/app.stet. blocks.stet there finds a message's boxes.

The page uses Stet's data_table, code_view, MultiSelect, dialog, menus, tabs, toasts and tooltips. It leaves code_view's `CodeField`, since a question is mostly prose and that doesn't wrap lines. The preview isn't a code_view or a diff_view, since it has to mark single words and show nothing but what engineers get. The two columns aren't panes, since they stack on a phone and scroll with the page. There are too few commands to need shortcuts.

## Putting it online
For a hosting service, run `stet release --verify --target x86_64-linux-gnu` and then `stet deploy docker`, which adds a Dockerfile and out/backup. Ship everything in out/, and give it these settings. `stet doc DEPLOY BACKUPS` has the rest.
- HOST=0.0.0.0 serves other machines, and PORT is 8080 by default. HOSTS lists the names that people call it by, separated by commas, such as notes.example.com or a router's nas.lan or nas.fritz.box. The server refuses any other, apart from an address or a local name such as localhost.
- STET_BEHIND_PROXY=https says that a proxy in front of it handles TLS. With no proxy, as on a local network, set it to `none`. Passwords and cookies then travel unencrypted.
- DATA is the folder that it saves in, which has to be on a disk that lasts. After the first start, set DATA_THERE=1, so that it won't start empty if that disk is missing. Back it up with `out/backup --from FOLDER --to NEW_FOLDER`, and never with cp.
- ADMIN_EMAIL and ADMIN_PASSWORD add an admin. Use an address that's yours, since its mail can reset the password. If no admin can sign in, a new address adds another.
- SMTP is the mail relay's HOST:PORT, and SMTP_LOGIN is user:password@HOST if it needs a login. MAIL_FROM is the sender's address, and SITE_URL is where a mail's links lead.
