# Notes

## Rules that always hold

1. A client sees only their own answers, and can't find out what anyone else said or whether they answered.
2. Once a round has closed, no answer in it is added, changed or removed.
3. A closed round never opens again. It can be renamed, or deleted if nobody answered it, and nothing else about it changes.
4. The three parts of an explanation add up exactly to the change in fans minus critics.
5. No client is counted in two parts.
6. Only a client can answer, only in their own name, and they have one answer in each round.
7. No answer is ever deleted, and nor is a round that has one.
8. Only one round is open at a time.
9. Only a manager opens, edits or deletes a round, or closes one early.
10. A client never sees the managers' notes.
11. Only its author deletes a note, except that withdrawing an invitation removes the notes about that person.
12. Round numbers only rise and are never used twice, so the lower number is the older round.
13. Whoever has answered keeps a profile.
14. Once an admin is removed, no earlier invitation lets anyone new in as a manager or an admin, unless a remaining admin allows it.
15. A client who has an answer, or is the subject of a note, never becomes a manager or an admin.
16. A current client whose answer in the open round is a critic's is always on the "Worth a call" list.
17. Everyone who answered either round is in exactly one row of the firm's table by company. Each row's parts add up to its change, and each column adds up to the firm's figure.
18. Renaming, merging or assigning a company, or moving a client to another, changes no answer and none of the firm's figures.
19. A client sees nothing of the companies, their figures or their account managers, and rule 1 goes for colleagues too.
20. A narrowed comparison comes from just the clients that it's narrowed to. The firm's figures never stand in for it.
21. A company exists just while a client, even an invited or disabled one, or anyone who has answered, belongs to it.
22. An account manager is a manager or an admin who has accepted and isn't disabled.
23. Putting off a call, or bringing it back, changes no answer, note, score or comparison.
24. A client can't put off a call or bring one back, and can't find out that one was put off.
25. Nothing that a manager did before a critic's answer hides that answer from "Worth a call", or marks it "Noted". The one exception is a putting off in older data that can't show which came first.
26. The page asks before it changes anyone's role, by whatever route.
27. Every company has a name that isn't blank.

## Other rules

### People

- A visitor can sign in, or ask for a link to choose a password. Nobody can join uninvited.
- All managers share the clients, the companies and the rounds, whoever the account manager is. They're trusted to invite, disable and rename, though each of those can shape the score. Admins are equals, so any can demote or disable any other.
- A current client is one who isn't disabled, even if they haven't accepted their invitation. A client who is disabled or made a manager is no longer waited for, and any answers that they gave still count.
- A client who can't be promoted, by rule 15, needs a separate account, and the refusal says so. Anyone who is a manager or an admin already can still be given either role, whatever answers or notes they have.
- An invitation's link works for a week. Sending a new one from People changes nothing else about the person, and nor does inviting them again with the same role, name and company. Outer spaces in a name are no change, and nor is another spelling of the same company.
- When an admin is disabled or loses that role, the same change disables every manager and admin who hasn't accepted their invitation, whoever invited them. An admin can enable them again, and send a new link. Clients' invitations stay. It's the same if the admin who is removed hasn't accepted yet, even by having their invitation withdrawn, or sent again in a lower role, though that new invitation stays.
- The page asks before a change of role (rule 26), and before it withdraws an invitation, closes a round, merges two companies, or deletes a round or a note. It also asks before any change in the table below. Otherwise it doesn't ask before it invites an address again or disables someone. Cancel changes nothing, sends nothing and keeps what was typed.

  | If a change would | The question gives | If that has changed by the time that it arrives |
  |-|-|-|
  | change the role, name or company of an address that's invited again | each old and new value, and any company that would cease to exist | It's refused. |
  | disable others along with an admin | their names | Anyone invited meanwhile is disabled too, so that an admin can't put off their own removal. |
  | unassign an account manager's companies | their names, and that they'll stay unassigned | Any company given to them meanwhile is unassigned too, for the same reason. |

### Rounds and comparisons

- A round closes by itself at its closing time, which has to be in the future when it's set.
- No two rounds have the same name.
- A closed round with no answers may be deleted, even if everyone went silent in it.
- Opening a round mails each client who has accepted their invitation. A manager can remind those who haven't answered, at most once in 24 hours.
- Answers aren't anonymous, and the form tells clients so.
- A client's history begins at their first answer. Clients aren't shown the groups or the firm's score.
- A comparison runs from the older round to the newer. It starts with the last two closed rounds, and an open round can be chosen, with a warning that its answers aren't all in.
- A client whose answer moved within one group, as from 9 to 10, is in none of the three parts.
- A client who skipped the older of two rounds is a new voice in the newer. They're marked as returning only if they answered some round older than both.
- In NPS points, the silent are taken away first, then the rest change their minds, and then new voices are added. The score is rounded to a whole point at each stage, with a half going away from zero.
- There's no NPS of no answers. So when no client answered both rounds, a comparison gives only the count, and the page says why.
- A chart over time shows the last eight rounds, and the list of clients the last six.

### Companies

- A client's company is typed, and the forms suggest existing ones. Names that differ only in case or outer spaces are one company. Accents and inner spaces count.
- A company keeps the spelling that it began with, less any outer spaces, until it's renamed.
- Whatever is blank for a person's name, such as a zero-width space, is blank for a company's. By rule 27, a company can't be renamed to a blank. Those with a blank company fall under "No company", which isn't a company. Typing those words makes an ordinary company of that name.
- All of a person's answers count for their present company, so a correction also corrects old comparisons.
- Companies lists each with its account manager, its current clients, and its score and answers in the last closed round. A company's page lists its disabled clients too.
- A company has no score in a round that nobody there answered. The list says so, and its chart has a gap.
- A company's new name goes to everyone who had the old one, even a manager. If it's another's name, the two are merged, and the other keeps its spelling and its account manager, or takes this one's if it has none. If the name has changed hands since the page asked, nothing is saved.
- A company has one account manager, or none. When they're disabled or made a client, their companies become unassigned, and stay so if they come back.
- A company's addresses outlast a renaming. Once it's merged away or has ceased to exist, they say that there's no such company. One that later has the same name is a new company, and is unassigned.
- Compare's table has a row for each company where someone answered either round, always in counts. The biggest fall is first, ties go by name, ignoring case and accents, and "No company" is last. The total and the spreadsheet cover all of its pages.
- A comparison can be narrowed to one row, to one account manager's companies, or to "Unassigned", which includes "No company". The choice is in the address, and stays when the rounds are changed. If none of those clients answered either round, the page says so.

### "Worth a call"

- A current client is judged on the open round if they've answered it, and otherwise on the last closed round. They're worth a call if they're a critic there, or if, against the round just before it, they're in a lower group or went silent. The list shows the round that each is judged on, and their account manager.
- A client who is judged on an answer is "Noted" if a note was written after they last saved it, even if they only changed its comment. The silent are "Noted" by a note written since that round opened.
- The "Noted" come last. In each half the lowest rating comes first, the silent follow all ratings, and ties go by name, ignoring case and accents.
- The list starts with everyone on each visit, and can be switched to one's own companies, in the same order.
- Any manager can put off the call to a client on the list, for 7, 30 or 90 days of 24 hours from that moment. It's refused for any other number, and for anyone who isn't on the list, so the first of two stands.
- Until then the client is left out of the list and its count, for all managers, but is still waited for, mailed and reminded. The time runs on through a restart, a note, rounds opening and closing, and either person being disabled. When it's up, they're back in their usual place, if they're still worth a call.
- By rules 16 and 25, a critic's answer outranks a putting off. A critic in the open round can't be put off, and the page says why. One who was put off earlier is on the list, and not under "Put off", while their time runs on. If the round closes on that critic's answer, the putting off is over for good, and the call can be put off afresh. Silence, or any other final answer, leaves it running.
- Beneath the list, a folded "Put off" has those who would otherwise be on it, with who put each call off and until what date. The soonest is first, by the exact time, and ties go by name, ignoring case and accents. It follows "My companies", and isn't shown when it's empty.
- Any manager can bring a call back at once. Bringing back one that isn't put off changes nothing.
