# Notes

## Open questions
- **What does closing do to the private names?** The brief keeps the substitutions "until the ticket is closed". An engineer can close a ticket before its customer has read the answer, so closing doesn't erase them. The customer erases them, once the ticket is closed, with one button.
- **Should a name that's listed late be taken out of earlier messages?** It isn't. Rewriting them would show engineers exactly which word is on the list. The customer is told that the name has already been sent, and can delete the ticket.
- **Is a private name inside a longer name hidden?** The brief says that only whole names are replaced, so `patients` stays visible in `idx_patients_dob`. The preview warns of each such word, and offers to hide it too.

## Rules that always hold
Who may do what:
- A visitor can only sign in, join as a customer, or reset a password.
- A customer opens tickets. They read, follow up, close and delete their own, and can't tell that anyone else's exist.
- An engineer reads every ticket with stand-ins, and replies, keeps notes, assigns and closes. They can invite and disable customers.
- An administrator is an engineer who can also give roles.

Private names:
- Only the customer who opened a ticket sees its private names. Engineers and administrators never do, even on a ticket that they opened while they were a customer.
- Nothing that an engineer sends is compared with the private names, so guessing tells them nothing.
- A listed name is replaced wherever it stands whole, in the subject and in every message that the customer sends from then on.
- Only whole names are replaced.
- No stand-in matches a word that's already in the question.
- Swapping there and back returns the customer's text exactly.
- Engineers get exactly what the customer previewed.
- A stand-in keeps its meaning, and a listed name stays listed, until the ticket is closed.

Tickets:
- Customers never see internal notes, and can't tell that there are any.
- Nobody writes in someone else's name.
- What has been sent is never edited. It goes only when its customer deletes the whole ticket.
- A closed ticket stays closed, and takes no more messages.
- Nobody answers or closes a ticket over a message that they haven't been shown.
