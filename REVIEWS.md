# Reviews

## 2027-01-08, at 9eeff1a

One small bug, and some gaps for the owner to decide. No wrong figure, lost answer or leak to a client turned up. The cases use the firm in TICKET.md.

### Bug

**1. Inviting an address that's already invited changes that person's role and details without asking.**

| Input | What the program did |
|-|-|
| The admin invites max@example.com as a manager. Before he accepts, the admin enters that address under Clients, "Invite a client". | Max became a client. So does an invited admin, when no other manager or admin is invited. |
| zoe@example.com is an invited client. The admin enters that address under People, "Invite someone", as an admin. | Zoe became an admin. |
| Mia invites "Zoe Quinn" of Zed, its only client, and makes herself Zed's account manager. Before Zoe accepts, Mia invites that address again as "Zoe", with the company left blank. | Zoe's name and company were overwritten, and Zed was deleted. When Zed was typed for her again, it was a new company, and unassigned. |

Each time, the page only said "The invitation is on its way."

The right answer is to ask first, since NOTES.md says "The page asks before it changes a role, withdraws an invitation, closes a round, merges two companies or deletes anything." A user could well do this, because "Forgot your password?" tells someone whose invitation has expired to "ask to be invited again".

### For the owner to decide

Each of these was seen. None breaks a written rule, and each could hurt a user.

1. **An old putting off hides a new critic** (the open question in NOTES.md). Bo is put off for 90 days for going silent. In Q3 he answers 0, with "We are leaving". He's first on the list until Q3 closes, and then goes back under the folded "Put off", which shows no rating. If he answers just before it closes, nobody need ever see him on the list.
2. **An old note marks a new answer as dealt with.** Q3 opens, a manager writes a note about Ann's Q2 answer, and Ann then answers 0. She's "Noted", and comes below Cy's 6.
3. **A critic who stops answering leaves the list with no call made.** Ann answers 0 in Q3, is listed as silent after Q4, and is gone after Q5. A round that's opened by mistake and closed empty also counts as silence, for everyone, until it's deleted.
4. **A note can be written about someone who has just been promoted, and they can read it.** A manager is typing a note on Jo's page when the admin makes Jo a manager. The page doesn't change, the note is saved, and Jo can read it. Rule 15 only covers notes that came before the promotion.
5. **A removed admin can come back by a second account that was accepted earlier.** That account enabled the first again. README.md warns of this.
6. **A manager can answer from a second address.** Mia invited one as a client of Birch, and its 10 counted toward the score. README.md warns of this too.

### What was tried

The built server, by HTTP and in Chromium, with a mail relay on the loopback address:
- **Strangers:** a visitor and a client at the managers' screens, the spreadsheets and putting off; what a client's live updates show when another answers, or a note or a putting off is saved; a second client in the same browser after an unsent draft.
- **Races and repeats:** four puttings off at once; two admins disabling each other; a note sent twice; an answer held until its round closed; editing while another manager closes or renames; a manager's open page as they're demoted or disabled. A removed admin's held changes were refused, and their invitation's link was dead. A query that began before the removal was still answered two seconds later, and was refused at four.
- **Restarts:** a kill while four clients were answering, with the round's time passing meanwhile, lost no accepted answer. The server refused to start on a journal that was cut short.
- **Mail:** one address refused, one deferred and one hanging didn't hold up the other seven.
- **Edges:** a minute either side of a putting off's end, in a scene; closing times in the year 9999 and at a change of daylight saving; damaged addresses for Compare; swapping its rounds, and Back; formulas, markup, accents and the longest text in names, companies and comments.
- **A phone, at 360 px:** ordinary names fit, and a call can be put off. With very long names that have no spaces, such as a round of 30 Ws, four screens are wider than the phone.
- **Size:** 3,000 clients, 2,001 companies and eight rounds, the last two with 1,000-character comments. The slowest query or download took 0.25 s, and the slowest screen 1.7 s.
