# Why the Score Moved

A client satisfaction tracker that explains its own score. Each quarter a manager opens a round, and clients say from 0 to 10 how likely they are to recommend the firm. The score is fans minus critics. Compare any two rounds, and a chart splits the change into clients who **went silent**, clients who **changed their minds**, and **new voices**, with the names and reasons behind each part.

A table splits the same change by company, and a comparison can be narrowed to one company, or to one account manager's.

Managers also get the same chart in NPS points, a page for each company, a list of who is worth a call and whose call it is, private notes, reminders by mail and spreadsheets. Clients get one question, and their own history. NOTES.md has the rules.

## Starting it

    stet build
    ADMIN_EMAIL=you@example.com ADMIN_PASSWORD=choose-a-long-one SMTP=log tmp/main

Sign in at http://127.0.0.1:8080, invite some clients, and open a round. `SMTP=log` prints each mail, including the invitations' links, in place of sending it.

`stet test` runs the tests, which need Node 22.15 or later and Chromium, and `stet prove` the proofs. Run `stet accept` after changing a saved type.

## Companies

A company appears when it's typed for a client. Open it from Companies to give it an account manager, or to rename it. Giving it another's name merges the two, which can't be undone.

Data from before there were companies opens with all of them unassigned. **Back it up first,** since the older release won't start on it afterward without dropping the companies. A company that an older release let have a blank name is removed at the start, and its clients fall under "No company".

## Putting a call off

The clock beside a name in "Worth a call" puts that call off for 7, 30 or 90 days, for all managers. It then waits under "Put off", beneath the list, where any manager can bring it back. A critic in the open round always stays on the list, and if that's their answer when it closes, any earlier putting off is over.

A putting off now saves when it was made, and the first start gives each older one the latest date that it could have had. Back the data up first here too, since an earlier release refuses it afterward.

## When an admin leaves

Disable them in People, or give them another role. That also disables every manager and admin who hasn't accepted their invitation. Enable the ones that you know, and send each a new link.

Then **look through People for a second account that was accepted earlier.** The program can't know who is behind an address.

## What's proved, and what's tested

The proofs are about what the server saves and sends. **Everything on the page is only tested,** including the charts, and so is the name that's shown beside an answer, a note, a call or a row of a table.

**Proved of a comparison,** from the saved answers to what the query returns (src/comparison.stet, src/by_company.stet and share/):
- Any two rounds can be compared, and it takes the two that were asked for, with the older first. If none were asked for, it can only take the last two closed rounds, or the only two. That it then gives a comparison at all is only tested.
- It lists each client who answered either round once, with the ratings that they gave, and nobody else. Each is in the right part, and none is in two. A new voice is marked "Returning" just if they answered a round older than both. Their comments are only tested.
- It starts and ends at the two rounds' fans minus critics. Each part is the sum of its own clients, and the parts add up exactly to the change.
- It's also given in NPS points, unless no client answered both rounds. It then starts and ends at the two rounds' NPS, and the stages between are the NPS of those who answered both, each rounded to the nearest point. The parts add up, and one with nobody in it is 0.
- When it's narrowed, all of that is true of just the clients whose present company fits the choice. It fails if there's no such company.
- Each client that it lists is in exactly one row of the table by company, which is their present company's. No row is empty, each comes from just its own clients, its parts add up to its change, and each column adds up to the comparison's figure. The rows' order is only tested.

**Proved for every change that the server can make,** and checked again before each is saved (src/state.stet):
- No answer in a closed round is added, changed or removed. The round never reopens. It can only be renamed, or deleted if nobody answered it.
- An answer is saved only by its own client, and never by a manager, even one who was promoted while it was on its way. No answer is deleted, and nor is a round that has one.
- A new round's number is higher than any before it, even a deleted round's.
- A round never opens while another is open, and is never given another's name.
- Only a manager opens, edits or deletes a round, closes one early, writes a note or sets someone else's name.
- Only a manager renames, merges or assigns a company.
- Only a manager puts a call off or brings it back, and one that's put off isn't put off again until its time is up, it's brought back, or a round has since closed with that client as a critic.
- Only its author changes or deletes a note, except that the notes about a person go when that person is removed, as when their invitation is withdrawn.

**Proved of the rounds** (src/rounds.stet and src/results.stet):
- A manager's Close does close the round, and a round that has just been opened is the only open one.
- A round's list of responses has each client who answered once, with their rating and reason. That the round's screen and the spreadsheet are given that list is only tested.

**Proved of companies** (src/companies.stet and src/people.stet):
- Renaming, merging or assigning one, or editing a client's details, changes no answer or round, and so none of the whole firm's figures in a comparison. That each of those changes does what was asked is only tested.

**Proved of roles** (src/people.stet):
- A client who has an answer, or is the subject of a note, is never made a manager or an admin. That other changes of role are accepted is only tested.
- That only covers the moment of promotion. A note can still be written about someone who is a manager already, and they can read it.
- When the server works out what inviting someone again would change, it never misses a change of role. The rest of that list is only tested, and so is that it refuses changes that weren't agreed to.

**Proved of "Worth a call"** (src/overview.stet):
- A current client who is a critic in the open round is on the list, even if their call was put off. Anyone else is left off it while their call is put off.
- A current client who is a critic in the newest round stays on the list when it closes, unless their call is put off after that. For an older release's putting off, this goes by the date that the first start gave it, and finding that date is only tested.
- A putting off that isn't brought back runs until its time, unless a round has since closed with that client as a critic. It's then over, whatever they say or don't say later.
- A client who is judged on an answer is "Noted" just if a note about them was written after they last saved it. "Noted" for the silent is only tested.
- Nobody on the list is disabled, a manager or an admin.
- Putting off loses no call. Whoever is found to be worth one is on the list or under "Put off".
- Each call under "Put off" has the end time that was saved, and is still running.
- **Finding who else is worth a call is only tested:** the critics of the last closed round while another is open, and those who slipped or went silent. So are reading the accounts, leaving out those who aren't worth a call, the order of both lists, and the ratings, round and managers beside each name.

**Proved of putting a call off** (src/put_offs.stet):
- Putting off or bringing back changes only that one call, so every answer, round and note is as it was.
- If putting off is accepted, it's for 7, 30 or 90 days of 24 hours from that moment, in that manager's name, and the call wasn't put off already. That it's accepted for those on the list, and refused for anyone else and for a critic in the open round, is only tested.
- When a manager brings a call back, it's no longer put off. If it wasn't put off, nothing changes.

**Proved of what a client gets** (src/answers.stet, src/privacy.stet and src/access.stet):
- Their answer to an open round is accepted and saved as they gave it, unless they've changed it meanwhile on another device.
- The history that they're sent has every round, with just what they said in it.
- Their history, their account's details and the reply when they answer give away nothing of anyone else's answers, the notes, the companies' account managers or the calls that are put off. That proof leaves out who the other clients are, and the company that's typed for each person. Those, and other requests such as signing in, are only tested for leaks. Nothing covers how long a reply takes.
- Only its client or a manager can read a saved answer, and only a manager a note. That doesn't cover the fact that one exists, or a copy of it that's saved elsewhere. If new code gave those away, only the tests could catch it.

**Checked at run time,** on every change:
- Whoever has answered keeps a profile, which is their name and company. A change that would break this fails and saves nothing. That no ordinary change fails in this way is only tested.
- A profile is only removed with its account.
- Only an admin makes someone a manager or an admin.
- A company exists just while a client, or someone who has answered, belongs to it, and no two have the same name.
- No company is given a blank name. Removing an older release's blank one is only tested.
- An account manager is a manager or an admin who has accepted and isn't disabled. That's checked on each change that a manager or an admin makes.

A new release also checks the rows that it finds, and won't start if an answer lacks its round or its client's profile, a note is about someone with no profile, or a round's number is past the counter.

**Only tested** are that a client is refused the managers' queries, the scores on Rounds and in the charts over time, the rest of the overview and the spreadsheets, the figures on Companies and on a company's page, that a manager's valid changes are accepted (apart from closing a round and bringing a call back), the mail, that removing an admin disables the invited managers and admins, and the rest of the accounts.

src/model.tests plays generated rounds on the server, and compares the histories, tallies, comparisons, who is worth a call, who is "Noted", whose call is put off and the spreadsheet with a plain list of answers. src/roles.tests does the same for generated changes to accounts, and src/company_model.tests for companies, their account managers and every narrowed table. src/inviting_again.tests and src/slips.tests compare the page's questions with what agreeing to them then changes.

The proofs take Stet's store and its sign-in on trust, and say nothing of a call that panics, which saves nothing.

The rules are about accounts, and not the people behind them, so nothing stops a manager from answering from a second address.

## Reading the code

- share/explanation.stet splits a change into its parts, and is the place to start.
- src/state.stet has the saved data and its rules, and src/access.stet says who may see what. src/company_upkeep.stet keeps the companies in step with the people, src/privacy.stet is a proof, and the rest of src/ is what the page calls.
- site/src/ is the page, which starts in app.stet.
- src/sample.tests has the small firms whose figures the page's tests read back.

The page uses Stet's look, tables, dialogs, menus, comboboxes, toasts, tooltips and icons. The charts are drawn by hand, since Stet has no part for them. It leaves out tabs, because the three parts are meant to be read side by side. Rounds and account managers are few, so they're chosen with a plain select. On a phone, the table by company keeps its columns in place of the table's usual cards, so that they can be read down to the total.

## Putting it online
Stet's pages are experimental, and `stet doc KNOWN.pages` lists their known bugs.

For a hosting service, run `stet release --verify --target x86_64-linux-gnu` and then `stet deploy docker`, which adds a Dockerfile and out/backup. Ship everything in out/, and give it these settings. `stet doc DEPLOY BACKUPS` has the rest.
- HOST=0.0.0.0 serves other machines, and PORT is 8080 by default. HOSTS lists the names that people call it by, separated by commas, such as notes.example.com or a router's nas.lan or nas.fritz.box. The server refuses any other, apart from an address or a local name such as localhost.
- STET_BEHIND_PROXY=https says that a proxy in front of it handles TLS. With no proxy, as on a local network, set it to `none`. Passwords and cookies then travel unencrypted.
- DATA is the folder that it saves in, which has to be on a disk that lasts. After the first start, set DATA_THERE=1, so that it won't start empty if that disk is missing. Back it up with `out/backup --from FOLDER --to NEW_FOLDER`, and never with cp.
- ADMIN_EMAIL and ADMIN_PASSWORD add an admin. Use an address that's yours, since its mail can reset the password. If no admin can sign in, a new address adds another.
- SMTP is the mail relay's HOST:PORT, and SMTP_LOGIN is user:password@HOST if it needs a login. MAIL_FROM is the sender's address, and SITE_URL is where a mail's links lead.
