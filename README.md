# Why the Score Moved

This is a web app for a firm that asks its clients how it's doing, and wants to know why the result has changed. Each quarter a manager opens a round, and clients say from 0 to 10 how likely they are to recommend the firm. A **fan** answered 9 or 10, a **neutral** 7 or 8, and a **critic** 0 to 6. The score is the number of fans minus the number of critics.

When a manager compares two rounds, a chart splits the change in the score into three parts, which add up exactly. They are the clients who **went silent**, the clients who **changed their minds**, and the **new voices**. The chart can also be shown in points of the Net Promoter Score (NPS), which is the score as a percentage of the answers, and a table splits the same change by company.

There are three roles:
- A **client** answers the open round, can change that answer until the round closes, and sees only their own history.
- A **manager** invites clients, runs the rounds, reads every answer, downloads spreadsheets and keeps notes that clients can't see. Managers also rename and merge the clients' companies, and give each an account manager. Their first screen has "Worth a call", a list of the clients who are critics, have slipped or went silent, where any call can be put off for a while.
- An **admin** is a manager who also gives out roles.

NOTES.md has the exact rules.

## Trying it

Build the server, and start it on an empty folder. `SMTP=log` prints each mail in the terminal in place of sending it.

    stet build
    DATA=$(mktemp -d) ADMIN_EMAIL=admin@example.com ADMIN_PASSWORD=choose-a-long-one SMTP=log tmp/main

This example has three clients and two rounds:

| Name | Company | Email | Q1 | Q2 |
|-|-|-|-|-|
| Ann | Acme | ann@example.com | 4 | 9 |
| Bo | Acme | bo@example.com | 10 | no answer |
| Cy | Birch | cy@example.com | no answer | 9 |

1. Open http://127.0.0.1:8080, and sign in with the admin's address and password from that command.
2. Go to **Clients**, and press **Invite a client**. Fill in each of the three and press **Invite**, and then press **Done**. The terminal prints a link for each of them.
3. Open a private window for the clients, so that the admin stays signed in. Open each link there, enter a password such as `a-long-password`, and press **Set password**.
4. As the admin, go to **Rounds** and press **Open a round**. Name it Q1, and press **Open the round**.
5. In the private window, open http://127.0.0.1:8080 and sign in as Ann. Choose 4, press **Send my answer**, and choose **Sign out** from the menu under her name. Do the same for Bo, with 10.
6. As the admin, press **Close the round**, and then **Close it**.
7. Repeat steps 4 to 6 for Q2, in which Ann and Cy each answer 9.
8. Go to **Compare**. It says "The score rose by 2, from 0 to +2", and the chart has these figures:

| Q1 | Went silent | Changed minds | New voices | Q2 |
|-|-|-|-|-|
| 0 | −1 | +2 | +1 | +2 |

Bo was a fan and went silent, which took 1 away. Ann went from critic to fan, which added 2, and Cy is a new fan, who added 1. Press Ctrl+C in the terminal to stop the server.

## Limits

- The rules are about accounts, and the program can't know who is behind an address. Nothing stops a manager from answering from a second one. When an admin is removed, **look through People for a second account that they accepted earlier.**
- A client whose address changes needs a new account, and counts as one who went silent and one new voice.
- A disabled client counts as silent, with no mark on Compare.
- Moving, promoting or withdrawing a company's last client can end the company and its assignment, without naming it. To correct its name, use Rename, which keeps the account manager.
- Merging two companies can't be undone.
- Names that differ by an invisible character are different names.
- A critic who is silent for two rounds leaves "Worth a call".
- A note can be written about someone who is a manager already, and they can read it.
- Changing a round's closing time mails nobody, and with no mail relay a round opens without mail.
- Stet's pages are experimental, and `stet doc KNOWN.pages` lists their known bugs.

## What's proved, and what's only tested

`stet prove` proves these things about what the server saves and sends:
- **A comparison** takes the two rounds that were asked for, and lists each client who answered either of them once, with their ratings, in the right part. The parts add up exactly to the change, and so do the NPS points if it has them. A narrowed one comes from just its own clients, and the table by company adds up along each row and down each column.
- **An answer** to the open round is saved as its client gave it, unless they've changed it meanwhile on another device. Nobody else can give or change it. It's never deleted, and never changes once its round has closed.
- **A round** never opens while another is open, or once it has closed, and never gets another's name or number. Only a manager opens, edits or deletes one, or closes it early.
- **A client's** history has just what they said. Neither it, their account's details nor the reply when they answer gives away anyone else's answers, the notes, the account managers or the calls that are put off.
- **Only a manager** writes or reads a note, renames, merges or assigns a company, or puts a call off or brings it back. What they do to companies and calls changes no answer or round. Only its author deletes a note, unless the person that it's about is removed.
- **A client who has an answer, or is the subject of a note,** is never made a manager or an admin.
- **"Worth a call"** has only clients who aren't disabled, and has each of those who is a critic in the open round. Those critics stay on it when the round closes, unless their call is put off after that. Nobody but a critic in the open round is on it while their call is put off, and whoever is found to be worth a call is on the list or under "Put off". An answer is "Noted" just if a note came after it.

Some rules aren't proved, but are **checked on every change,** which fails and saves nothing if it would break one. Only an admin makes a manager or an admin, whoever has answered keeps a profile, a company exists just while someone belongs to it, and no company is given a blank name. Each change by a manager or an admin is also checked to leave every account manager an active one.

The rest is **only tested.** That includes:
- Everything on the page, including the charts and the questions that it asks.
- The names and comments in a comparison, the order of the lists, the scores on Rounds and Companies and in the charts over time, and the spreadsheets.
- Reading the accounts for "Worth a call", finding who else belongs on it, such as those who slipped or went silent, and "Noted" for the silent.
- That a client is refused the managers' queries, and that nothing leaks through other requests, such as signing in, or about who the other clients are and which company is typed for each. Nothing covers how long a reply takes.
- That most of a manager's valid changes are accepted, and do what was asked.
- The mail, the upgrading of older data, and the rest of the accounts, including the invitations that end when an admin is removed.

The proofs take Stet's store and its sign-in on trust, and say nothing of a call that panics, which saves nothing. `stet test` runs the tests, which need Node 22.15 or later and Chromium. Three of its files, src/model.tests, src/company_model.tests and src/roles.tests, make generated changes on the server and compare it with a plain model.

## Putting it online

For a hosting service, run `stet release --verify --target x86_64-linux-gnu` and then `stet deploy docker`, which adds a Dockerfile and out/backup. Ship everything in out/, and give it these settings. `stet doc DEPLOY BACKUPS` has the rest.
- HOST=0.0.0.0 serves other machines, and PORT is 8080 by default. HOSTS lists the names that people call it by, separated by commas, such as score.example.com. The server refuses any other, apart from an address or a local name such as localhost.
- STET_BEHIND_PROXY=https says that a proxy in front of it handles TLS. With no proxy, as on a local network, set it to `none`. Passwords and cookies then travel unencrypted.
- DATA is the folder that it saves in, which has to be on a disk that lasts. After the first start, set DATA_THERE=1, so that it won't start empty if that disk is missing.
- ADMIN_EMAIL and ADMIN_PASSWORD add an admin. Use an address that's yours, since its mail can reset the password. If no admin can sign in, a new address adds another.
- SMTP is the mail relay's HOST:PORT, and SMTP_LOGIN is user:password@HOST if it needs a login. MAIL_FROM is the sender's address, and SITE_URL is where a mail's links lead.

### Backing up and upgrading

Back up with `out/backup --from FOLDER --to NEW_FOLDER`, and never with cp. **Do that before each upgrade,** since an older release may refuse the data once a newer one has opened it.

To upgrade, start the new release on the same DATA. It first checks the rows that it finds, and won't start if an answer lacks its round or its client's profile, a note is about someone with no profile, or a round's number is past the counter. It then brings older data up to date:
- Data from before there were companies gets one for each name that was typed for a client. Each is spelled as its earliest client had it, and starts unassigned.
- A company with a blank name is removed, and its clients fall under "No company".
- A putting off that has only its end is taken to have been made as late as it could have been, which is 7, 30 or 90 days before that end, and before the upgrade. So where the data can't show whether a critic's answer came later, the call stays put off.

## Reading the code

Begin with share/explanation.stet, which splits a change into its three parts, and then src/comparison.stet, which gives it the saved answers. After those:
- src/state.stet has the saved data, src/state_rules.stet has the rules that every change has to keep, and src/upgrades.stet has what a start does to older data.
- src/access.stet says who may see what, and src/routes.stet lists the modules that the page calls.
- src/worth_a_call.stet finds who is worth a call, and src/company_upkeep.stet keeps the companies in step with the people.
- site/src/ is the page, which starts in app.stet.
- src/walkthrough.tests plays the example above, and shows what a test looks like. AGENTS.md has advice on making a change.

The page uses Stet's look, tables, dialogs, menus, comboboxes, toasts, tooltips and icons. The charts are drawn by hand, since Stet has no part for them. It leaves out tabs, because the three parts are meant to be read side by side. Rounds and account managers are few, so they're chosen with a plain select. On a phone, the table by company keeps its columns in place of the table's usual cards, so that they can be read down to the total.
