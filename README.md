# Mandarin Character Bee

A classroom elimination contest in writing Chinese characters. The teacher reads out a word, a student writes it on the board, and a student judge records it as right or wrong. One miss is out, unless everyone misses. A student can appeal, and if the teacher agrees, they make up the rounds that they missed and rejoin.

- **The teacher** picks the students and a judge, pastes a word list or adds a ready-made pack, and runs the bee with one large button.
- **The judge** sees the answer and its accepted variants on their phone, and presses Right or Wrong.
- **Students** follow who remains, appeal, and revise from the scoresheet.
- **The projector** shows the class the board, and no word until it's judged.

NOTES.md has the full rules, and the questions that the brief left open.

## Starting it

    ADMIN_EMAIL=you@example.com ADMIN_PASSWORD=a-long-password stet run --watch

Open http://127.0.0.1:8081 and sign in as that admin, who can run bees and make other people teachers. Students create their own accounts with a mailed code, which `stet run` prints. Admins can demote or disable each other. This needs Node 22.15 or later, and each device needs a Chinese font, since the app ships none.

    stet prove --thorough
    stet test --thorough --scripts

Start reading at src/contest.stet for the contest, src/state.stet for what's saved and the rules on it, and src/access.stet for who may do what. The page is in site/src/.

## What's proved
Of every mutation, and also checked as each change is saved:
- No champion is named while an appeal or a makeup word is outstanding, or while anyone else is in. After that the bee can only be deleted.
- Only a bee's own teacher decides an appeal, and the decision is final. Only they change its students, its judge, its words or its rounds.
- Only the judge records a verdict, and the judge isn't competing.
- A student appeals only their own words. No appeal or judged word is erased from a bee.

Of the functions that work the contest out:
- A student who hasn't been withdrawn is out just if they missed in a round that somebody got right, where an upheld appeal counts as right. So a round that everyone misses eliminates nobody.
- A returning student owes a word for each round that went on without them and that somebody got right, and none for a round that everyone missed.
- A new round has exactly the students who are in and owe nothing.
- Deciding an appeal can't put anyone out, if somebody was already right in that round.

Only two functions can read the table of words. One answers only the bee's teacher, and the other only the teacher or the judge, while someone is at the board.

## What's only tested
- That no route gives a student an unused word, a contestant the word at the board, or a classmate the reason for an appeal. src/secrets.tests changes each secret and compares their replies.
- That somebody is always left, a bee with words to spare can't get stuck, and no word is read twice. These are tried on thousands of random bees, as is agreement with a separate model.
- That the makeup words which are listed are the ones that are read, and that fair requests are accepted.
- Reading pasted lists, tone marks, accounts, races, lost replies and restarts.
- Everything on the page. The screens were looked at without a Chinese font, so the characters' own look is unchecked. No teacher has reviewed the word packs.

## Stet's parts
The page uses the starter's look, data_table, sortable, dialog, menus, toasts, avatar and icons. It leaves out tabs, since each of a bee's screens has its own address, and MultiSelect, since a table's checkboxes enter a whole class at once.

## Putting it online
Stet's pages are experimental, and `stet doc KNOWN.pages` lists their known bugs.

For a hosting service, run `stet release --verify --target x86_64-linux-gnu` and then `stet deploy docker`, which adds a Dockerfile and out/backup. Ship everything in out/, and give it these settings. `stet doc DEPLOY BACKUPS` has the rest.
- HOST=0.0.0.0 serves other machines, and PORT is 8080 by default. HOSTS lists the names that people call it by, separated by commas, such as notes.example.com or a router's nas.lan or nas.fritz.box. The server refuses any other, apart from an address or a local name such as localhost.
- STET_BEHIND_PROXY=https says that a proxy in front of it handles TLS. With no proxy, as on a local network, set it to `none`. Passwords and cookies then travel unencrypted.
- DATA is the folder that it saves in, which has to be on a disk that lasts. After the first start, set DATA_THERE=1, so that it won't start empty if that disk is missing. Back it up with `out/backup --from FOLDER --to NEW_FOLDER`, and never with cp.
- ADMIN_EMAIL and ADMIN_PASSWORD add an admin. Use an address that's yours, since its mail can reset the password. If no admin can sign in, a new address adds another.
- SMTP is the mail relay's HOST:PORT, and SMTP_LOGIN is user:password@HOST if it needs a login. MAIL_FROM is the sender's address, and SITE_URL is where a mail's links lead.
