# Mandarin Character Bee

This web app runs a classroom contest in writing Chinese characters. The teacher reads out a word, a student or a group writes it on the board, and a student judge marks each writer right or wrong. One miss puts a student out, unless everyone misses in that round. A student can appeal a miss, and if the teacher agrees, they make up the rounds that they missed and rejoin. The last student in is the champion.

Everyone signs in on their own device. The teacher runs the bee with one large button, the judge sees each answer and its accepted forms, and the students follow who remains and revise from the scoresheet. A projector can show the class the board, with no word on it until that word is judged.

## Your first bee
You need Stet and Node 22.15 or later. Each device needs a Chinese font, since the app ships none.

1. Start the server from this folder, and wait until it prints "Open http://127.0.0.1:8081".

       ADMIN_EMAIL=you@example.com ADMIN_PASSWORD=a-long-password stet run --watch

2. Open that address in a private window, and press "Create an account". Give the email `amina@example.com`, the name `Amina` and the password `chalk-and-brush`, and press "Join". The server prints a code in the terminal, in place of mailing it. Type that in, and press "Join" again.
3. Sign out, from the menu at the top right, and do the same for `Baraka` and then `Juma`, each with their own email. Stay signed in as Juma, who will be the judge.
4. Open the same address in an ordinary window, and sign in as `you@example.com` with `a-long-password`. You're the teacher. Name a new bee `Form 2`, and press "Set it up".
5. On the Students screen, press "Make judge" beside Juma. Tick Amina and Baraka, and press "Enter ticked students".
6. On the Words screen, paste these two lines, and press "Add these words".

       学校/學校, xue2xiao4, school
       朋友, peng2you5, friend

7. In Juma's window, open Form 2. In yours, go to the Live screen, and press "Begin round 1" and then "Call Amina to the board". Both windows show 学校. Press "Right" in Juma's.
8. Press "Call Baraka to the board", and then "Wrong" in Juma's window. That puts Baraka out.
9. Press "Name Amina the champion" and then "End the bee". Both windows say "Won by Amina".

## Running a bee for a class
- **Accounts.** Students create their own, as above. The account that you started with is an admin, who can make other people teachers on the People screen. Admins can demote or disable each other.
- **Groups.** "Writers at a time" sets the size of a group, from 1 to 60. Each group gets one word, and the judge marks each writer and then hands the marks in together.
- **Slips.** The judge can correct any of the latest group's verdicts. It's too late once that verdict is appealed, or the teacher calls someone, begins a round or seats a stand-in, even one who has stood in before.
- **Appeals.** A student who is marked wrong has an "Appeal" button, and the teacher decides on the Appeals screen. If she upholds the appeal, her screens list the makeup words that are owed.
- **Comings and goings.** A latecomer can be entered, and makes up the missed rounds too. The teacher can withdraw a student who has to leave. If the judge has to leave, a contestant who is out or withdrawn can take over, and is then called a *stand-in*.
- **The bell.** Between rounds, the teacher can press "End and share the title", and everyone who is still in is a joint champion.

NOTES.md has the rules that always hold, and the finer ones.

## Word lists
The teacher can add a ready-made pack, or paste a list. Each line has the word, any other accepted forms after slashes, the pinyin, and perhaps a meaning. A word has up to 8 characters, and a tone number straight after a syllable becomes its mark.

- **A list number is dropped.** That's digits at the start of a line, followed at once by a full stop, 、 or a closing bracket, wide or narrow. So `3月` is kept whole, but `1.5米` becomes 5米. The editor drops nothing, so mend such a word there. Any other numbering, such as `1 学校`, `①学校`, `A. 学校` or `一、学校`, stays in the word and makes it differ from 学校, so take it out first.
- **Quotation marks and brackets are refused** in a word or another form, whether it's pasted or edited. That includes `(1) 学校`. They're kept in the pinyin and the meaning.
- **A repeat is skipped,** and the first is kept as it was typed. Two words are the same if they share any form, ignoring spaces, invisible characters, punctuation, symbols and a list number. So a bee that has `学校/學校` can't also have `學校`.
- **A repeat that isn't noticed gives a word away.** `学校 學校` and `学校、學校` are each one long word, so use a slash. 飞机 and 飛機 differ unless one lists the other. Meanings aren't compared, so don't quote one word in another's. A bee that was saved before these rules keeps any repeats that it has.

## Known limits
- English in the pinyin's place is taken for pinyin, and a row with two words side by side adds only the left one.
- A "Begin round" that arrives after a correction can forgive a round that everyone missed, without asking the teacher first.
- A student who is put back in a bee has to reload their page.
- A latecomer who owes nothing can't be removed until the next round, and shares the title if the bee ends first.
- A replaced judge can be entered as a contestant, and a round can begin while the judge's account is disabled.

## What's proved
The proofs are about the server, and not the page. They take the store and sign-in on trust, and say nothing of a call that panics.

- **Each person keeps to their part.** Only a bee's teacher runs it, changes its words or decides an appeal, and a decision is final. Only the judge records a verdict, and the judge isn't competing. A student appeals only their own misses.
- **The record is honest.** Marks, corrections, appeals and decisions are accepted exactly when the rules allow, and saved as they were given. A group's marks are saved all together or not at all. No judged word, round or appeal is erased, unless the whole bee is deleted.
- **The right students go on.** Unless they're withdrawn, a student is out exactly when they've missed in a round that somebody got right, and no appeal has overturned that miss. A returning student owes a word for each round that somebody got right without them. A round begins with exactly those who are in and owe nothing.
- **The right students win.** A bee ends only when a round is over and no appeal or makeup word is outstanding. The champions are exactly the students who are still in, and the bee never changes afterward.
- **Secrets are kept.** Nothing that a student may ask or do in a bee gets a reply that depends on an unjudged word, except that the judge is sent the one at the board. In the list of appeals, only the teacher and the student who appealed are sent a reason or a reply.

On a server that started empty with this release, it's also proved that somebody is always left in, that a stand-in never writes again or wins, that no word is read twice, that no two words share a form, and that the teacher is never refused a fair ending. A server that holds older bees only checks, at each change, that somebody is left in, that no stand-in is back, and that no two groups were judged on the same characters.

That no two contestants' names read the same is checked on every call.

## What's only tested
- Everything on the page is only tested, and so is passing the standings, the words owed and the champions on to it. Random bees compare those with a separate model.
- Reading a pasted list, picking out a word's forms and marking its tones are only tested. So are which names read the same, and that no name turns the text around it.
- It's only tested that the other routes keep the secrets, that an appeal is shown with its own reason, and that an outsider can't tell that a bee exists. Nothing checks what a reply's timing gives away.
- The order of the teacher's list, who may be withdrawn, the limits on a bee's size, and that a bee can't get stuck are only tested. So is that the teacher's request to seat a stand-in again closes corrections.
- Accounts, calls that race, lost replies, restarts and bees from earlier releases are only tested.

Nobody has checked how the characters look in a Chinese font, and no teacher has reviewed the word packs.

## Working on it
Start reading at src/contest.stet for the contest, src/state.stet for what's saved and the rules on it, and src/access.stet for who may do what. The page is in site/src/, and AGENTS.md says where each kind of test goes. These two commands check everything.

    stet prove --thorough
    stet test --thorough --scripts

## Stet's parts
The page uses the starter's look, data_table, sortable, dialog, menus, toasts, avatar and icons. It leaves out tabs, since each of a bee's screens has its own address, and MultiSelect, since a table's checkboxes enter a whole class at once. Those checkboxes are drawn by hand over data_table's selection module, since the table's own drop each tick that a search hides. The judge's sheet of marks is a plain list, since it's only a name and two large buttons to a row, with nothing to sort or search.

## Putting it online
Stet's pages are experimental. For a hosting service, run `stet release --verify --target x86_64-linux-gnu` and then `stet deploy docker`, which adds a Dockerfile and out/backup. Ship everything in out/, and give it these settings.
- HOST=0.0.0.0 serves other machines, and PORT is 8080 by default. HOSTS lists the names that people call it by, separated by commas, such as notes.example.com or a router's nas.lan or nas.fritz.box. The server refuses any other, apart from an address or a local name such as localhost.
- STET_BEHIND_PROXY=https says that a proxy in front of it handles TLS. With no proxy, as on a local network, set it to `none`. Passwords and cookies then travel unencrypted.
- DATA is the folder that it saves in, which has to be on a disk that lasts. After the first start, set DATA_THERE=1, so that it won't start empty if that disk is missing. Back it up with `out/backup --from FOLDER --to NEW_FOLDER`, and never with cp.
- ADMIN_EMAIL and ADMIN_PASSWORD add an admin. Use an address that's yours, since its mail can reset the password. If no admin can sign in, a new address adds another.
- SMTP is the mail relay's HOST:PORT, and SMTP_LOGIN is user:password@HOST if it needs a login. MAIL_FROM is the sender's address, and SITE_URL is where a mail's links lead.
