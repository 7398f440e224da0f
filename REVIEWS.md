# Reviews

## 2027-01-08, at 9eeff1a

One small bug, and some gaps for the owner to decide. No wrong figure, lost answer or leak to a client turned up. The cases use the firm in TICKET.md.

### Bug

**1. Inviting an address that's already invited changes that person's role and details without asking.**

| Input | What the program did |
|-|-|
| The admin invites max@example.com as a manager. Before he accepts, the admin enters that address under Clients, "Invite a client". | Max became a client. So does an invited admin, when no other manager or admin is invited. |
| zoe@example.com is an invited client. The admin enters that address under People, "Invite someone", as an admin. | Zoe became an admin. |
| Mia invites "Zoe Quinn" of Zed, its only client, and makes herself Zed's account manager. Before Zoe accepts, Mia invites that address again as "Zoe", with the company left blank. | Zoe's name and company were overwritten, and Zed was deleted. When Zed was typed for her again, it was a new company, and unassigned. |

Each time, the page only said "The invitation is on its way."

The right answer is to ask first, since NOTES.md says "The page asks before it changes a role, withdraws an invitation, closes a round, merges two companies or deletes anything." A user could well do this, because "Forgot your password?" tells someone whose invitation has expired to "ask to be invited again".

### For the owner to decide

Each of these was seen. None breaks a written rule, and each could hurt a user.

1. **An old putting off hides a new critic** (the open question in NOTES.md). Bo is put off for 90 days for going silent. In Q3 he answers 0, with "We are leaving". He's first on the list until Q3 closes, and then goes back under the folded "Put off", which shows no rating. If he answers just before it closes, nobody need ever see him on the list.
2. **An old note marks a new answer as dealt with.** Q3 opens, a manager writes a note about Ann's Q2 answer, and Ann then answers 0. She's "Noted", and comes below Cy's 6.
3. **A critic who stops answering leaves the list with no call made.** Ann answers 0 in Q3, is listed as silent after Q4, and is gone after Q5. A round that's opened by mistake and closed empty also counts as silence, for everyone, until it's deleted.
4. **A note can be written about someone who has just been promoted, and they can read it.** A manager is typing a note on Jo's page when the admin makes Jo a manager. The page doesn't change, the note is saved, and Jo can read it. Rule 15 only covers notes that came before the promotion.
5. **A removed admin can come back by a second account that was accepted earlier.** That account enabled the first again. README.md warns of this.
6. **A manager can answer from a second address.** Mia invited one as a client of Birch, and its 10 counted toward the score. README.md warns of this too.

### What was tried

The built server, by HTTP and in Chromium, with a mail relay on the loopback address:
- **Strangers:** a visitor and a client at the managers' screens, the spreadsheets and putting off; what a client's live updates show when another answers, or a note or a putting off is saved; a second client in the same browser after an unsent draft.
- **Races and repeats:** four puttings off at once; two admins disabling each other; a note sent twice; an answer held until its round closed; editing while another manager closes or renames; a manager's open page as they're demoted or disabled. A removed admin's held changes were refused, and their invitation's link was dead. A query that began before the removal was still answered two seconds later, and was refused at four.
- **Restarts:** a kill while four clients were answering, with the round's time passing meanwhile, lost no accepted answer. The server refused to start on a journal that was cut short.
- **Mail:** one address refused, one deferred and one hanging didn't hold up the other seven.
- **Edges:** a minute either side of a putting off's end, in a scene; closing times in the year 9999 and at a change of daylight saving; damaged addresses for Compare; swapping its rounds, and Back; formulas, markup, accents and the longest text in names, companies and comments.
- **A phone, at 360 px:** ordinary names fit, and a call can be put off. With very long names that have no spaces, such as a round of 30 Ws, four screens are wider than the phone.
- **Size:** 3,000 clients, 2,001 companies and eight rounds, the last two with 1,000-character comments. The slowest query or download took 0.25 s, and the slowest screen 1.7 s.

## 2027-01-08, at 8e05326

A second look, at what the review above left out. It found one very small bug, and some more gaps for the owner to decide. No wrong figure, lost answer or leak to a client turned up. The code hasn't changed since that review, so its bug still stands. The cases use the firm in TICKET.md.

### Bug

**1. A company can be renamed to a name that shows as blank.** Open Acme, choose Rename, enter just a zero-width space (U+200B), and save.

The right answer is "Enter a name for the company.", which an ordinary space gets. NOTES.md says "A company can't be renamed to a blank", and the program refuses that same character as a person's name or a round's.

The program saved it. Acme then had no visible name on its own page, in Companies, in Compare's table or in that table's spreadsheet. Its figures stayed right, and it can be renamed again. A user would only enter this by pasting it.

### For the owner to decide

Each of these was seen. None clearly breaks a written rule, and each could hurt a user.

1. **A client whose address changes is counted in two parts.** An address can't be edited, so Di is disabled and invited at her new one. She answers 9 in Q3, as she did in Q2. Compare lists "Di, Birch" under both "Went silent" (−1) and "New voices" (+1), and her own history starts again. The totals are right, and README.md says that the rules are about accounts, but SPEC.md says "no client counted in two parts".
2. **A disabled client is shown as one who went silent.** Mia disables Cy, a critic, before Q3 opens, so he can't answer. Nobody else's rating changes, and Compare says "The score rose by 1" and "1 critic went silent". Nothing on that screen says that he was disabled. NOTES.md trusts managers with disabling, but whoever reads the chart can't tell the two apart.
3. **Correcting the company of its only client drops its account manager, without asking.** Dune is Mia's, and Jo answers 0. Edit details changes Jo's company to "Dune Ltd". Dune is deleted, Dune Ltd is unassigned, and Jo leaves Mia's "My companies". That follows rule 21, but NOTES.md also says that the page asks before it "deletes anything".
4. **Disabling a manager unassigns all of their companies, without asking.** The admin chooses Disable for Mia by mistake, and then Enable. Her companies stay unassigned, as NOTES.md says, and no screen shows which they were.
5. **A round's mail can mislead.** With no relay set, the dialog still says "Your clients will get an email", and the round opens with no warning on the page. Bringing a round's closing time forward sends nothing, though the first mail gave the later time. Either way, clients who miss the round count as silent.
6. **Look-alike names.** "Acme" pasted with a zero-width space after it is a second company, so Compare has two rows that both read "Acme". Two managers who are both called Sam Lee are one choice in Companies' filter, which shows the companies of both.

### What was tried

The built server, by HTTP and in Chromium:
- **Figures on the page:** 120 clients and nine rounds of random answers. In 40 comparisons, with every kind of narrowing, the chart in counts and in NPS, the ribbons' total, the table's total and its spreadsheet's total matched a separate calculation. The spreadsheet of answers had every rating.
- **Upgrades:** data from the real builds before companies and before putting off, after a kill. Scores, notes, sessions and an invitation's link all carried over, and an answer that was typed before the upgrade was saved after it. Each older build then refused the data, and left it whole.
- **Running it:** a limit on file size, standing in for a full disk, refused a save and lost none of the 539 before it. A second server on the same data didn't start. ADMIN_EMAIL didn't revive a disabled admin or promote a client. Plain http under a name in HOSTS works. Mail that was queued with the relay down arrived once each after a kill.
- **Accounts:** 21 odd addresses; links after a disabling or a change of password; a manager acting on invited managers and admins; whether a wrong password or "Forgot your password?" shows who has an account.
- **Leaks:** the screens that the server draws, for a client and a visitor; requests from another origin; one client reusing another's idempotency key; Back after signing out; a client signing in over a manager's ended session and unsent note.
- **Unsent work:** an answer through Cancel, a reload, a second device, a change of round and a 40-second outage; a note through Back and Forward between two clients; Back while a confirmation is open; a merge and an assignment that go stale while their dialogs are open.
- **Browsers:** six locales and time zones, dark mode at 375 px, the keyboard alone, and the tables' searches, filters and damaged addresses. On a slow connection, a rating or a Sign in that's pressed before the script arrives does nothing, and has to be pressed again. At 375 px, the chart's label breaks as "Change / d minds".

Backing up and restoring weren't tried, since `stet deploy docker`, which writes out/backup, needs a tool that this copy of Stet lacks.
