# Why the Score Moved

A client satisfaction tracker that explains its own score. Each quarter a manager opens a round, and clients say from 0 to 10 how likely they are to recommend the firm. The score is fans minus critics. Compare any two rounds, and a chart splits the change into clients who **went silent**, clients who **changed their minds**, and **new voices**, with the names and reasons behind each part.

Managers also get the same chart in NPS points, a list of who is worth a call, private notes, reminders by mail and a spreadsheet. Clients get one question, and their own history. NOTES.md has the rules.

## Starting it

    stet build
    ADMIN_EMAIL=you@example.com ADMIN_PASSWORD=choose-a-long-one SMTP=log tmp/main

Sign in at http://127.0.0.1:8080, invite some clients, and open a round. `SMTP=log` prints each mail, including the invitations' links, in place of sending it.

`stet test` runs the tests, which need Node 22.15 or later, and `stet prove` the proofs. Run `stet accept` after changing a saved type.

## What's proved, and what's tested

| Rule | How it's known |
|-|-|
| The three parts add up exactly to the change in fans minus critics | Proved for any two sets of ratings. Fetching the ratings, and drawing the result, are only tested |
| No client is counted in two parts, and each is in the right one | Proved in the same way |
| In NPS points, the rounded parts add up to the change that's shown | Proved. That each figure is the right percentage is only tested |
| No answer in a closed round is added, changed or removed, and no edit reopens the round | Proved for every change that the server can make |
| An answer is saved only by its own client, and never by a manager | Proved for every change |
| No answer is deleted, and nor is a round that has one | Proved for every change |
| A round never opens while another is open | Proved for every change |
| Only its client or a manager can read a saved answer | Proved of one function, and the compiler checks that no other looks inside an answer. That each query passes it the real caller is only tested |
| A client can't tell whether anyone else has answered | Proved for the query that gives their history, and tested for the other routes |
| Only managers run rounds and write notes | Checked on every change, and tested |
| Clients can't see the notes | Only tested |

That a valid answer is accepted is only tested, as are the mail, the accounts and everything on the page. The proofs take Stet's store on trust.

Nothing stops a manager from inviting a second address of their own and answering from it, though it would be listed under Clients. Any admin can demote or disable any other.

## Reading the code

- share/explanation.stet splits a change into its parts, and is the place to start.
- src/state.stet has the saved data and its rules, and src/access.stet says who may see what. The rest of src/ is what the page calls.
- site/src/ is the page, which starts in app.stet.
- src/sample.tests has the small firm whose figures the page's tests read back.

The page uses Stet's look, tables, dialogs, menus, toasts, tooltips and icons. The charts are drawn by hand, since Stet has no part for them. It leaves out tabs, because the three parts are meant to be read side by side, and the combobox, because a plain select is enough for four rounds a year.

## Putting it online
Stet's pages are experimental, and `stet doc KNOWN.pages` lists their known bugs.

For a hosting service, run `stet release --verify --target x86_64-linux-gnu` and then `stet deploy docker`, which adds a Dockerfile and out/backup. Ship everything in out/, and give it these settings. `stet doc DEPLOY BACKUPS` has the rest.
- HOST=0.0.0.0 serves other machines, and PORT is 8080 by default. HOSTS lists the names that people call it by, separated by commas, such as notes.example.com or a router's nas.lan or nas.fritz.box. The server refuses any other, apart from an address or a local name such as localhost.
- STET_BEHIND_PROXY=https says that a proxy in front of it handles TLS. With no proxy, as on a local network, set it to `none`. Passwords and cookies then travel unencrypted.
- DATA is the folder that it saves in, which has to be on a disk that lasts. After the first start, set DATA_THERE=1, so that it won't start empty if that disk is missing. Back it up with `out/backup --from FOLDER --to NEW_FOLDER`, and never with cp.
- ADMIN_EMAIL and ADMIN_PASSWORD add an admin. Use an address that's yours, since its mail can reset the password. If no admin can sign in, a new address adds another.
- SMTP is the mail relay's HOST:PORT, and SMTP_LOGIN is user:password@HOST if it needs a login. MAIL_FROM is the sender's address, and SITE_URL is where a mail's links lead.
