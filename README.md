# Mandarin Character Bee

A classroom elimination contest in writing Chinese characters. The teacher reads out a word, a student or a whole group writes it, and a student judge marks each of them right or wrong. One miss is out, unless everyone misses. A student can appeal, and if the teacher agrees, they make up the rounds that they missed and rejoin.

- **The teacher** picks the students and a judge, pastes a word list or adds a ready-made pack, and runs the bee with one large button. "Writers at a time" sets the size of a group, from 1 to 60. If the bell rings first, she can end the bee between rounds, and everyone who is still in shares the title.
- **The judge** sees the answer and its accepted variants on their phone, and presses Right or Wrong. For a group, they mark each writer and then hand the marks in together. If they have to leave, a contestant who has finished can stand in.
- **Students** follow who remains, appeal, and revise from the scoresheet.
- **The projector** shows the class the board, and no word until it's judged.

Contestants with the same name are numbered, as "Brian Otieno (1)" and "Brian Otieno (2)". NOTES.md has the full rules.

## Starting it

    ADMIN_EMAIL=you@example.com ADMIN_PASSWORD=a-long-password stet run --watch

Open http://127.0.0.1:8081 and sign in as that admin, who can run bees and make other people teachers. Students create their own accounts with a mailed code, which `stet run` prints. Admins can demote or disable each other. This needs Node 22.15 or later, and each device needs a Chinese font, since the app ships none.

    stet prove --thorough
    stet test --thorough --scripts

Start reading at src/contest.stet for the contest, src/state.stet for what's saved and the rules on it, and src/access.stet for who may do what. The page is in site/src/.

## Word lists
Each line has the word, any other forms after slashes, the pinyin, and perhaps a meaning: `学校/學校, xue2xiao4, school`. A word has up to 8 characters, and each … is one. A tone number straight after a syllable becomes its mark, and any other number stays. Three simple rules tidy a pasted list, and each has its limits.

- **A list number is dropped.** That's digits at the start of a line, followed at once by a full stop, 、 or a closing bracket, wide or narrow. So `3月` is kept whole, but `1.5米` becomes 5米. The editor drops nothing, so mend such a word there. Any other numbering, such as `1 学校`, `1: 学校`, `①学校`, `A. 学校` or `一、学校`, stays in the word and makes it differ from 学校, so take it out first.
- **Quotation marks and brackets are refused** in a word or another form, whether it's pasted or edited. That includes `(1) 学校`. They're kept in the pinyin and the meaning.
- **Punctuation, symbols and spaces don't make two words different.** A repeat is skipped, and the first is kept as it was typed. Letters and digits do count. Put a slash after the word and before its other forms, since `学校 學校`, `学校、學校` or `学校；學校` is one long word, which differs from 学校 and gives it away. Meanings aren't compared, so one that quotes an unused word gives it away.

A bee that was saved before these rules keeps its words as they are, even a repeat. New words are compared with them by these rules.

## What's proved
The proofs are about the server, and not the page. They take the store and sign-in on trust, and say nothing of a call that panics.

Two terms are used below. A miss *stands* unless its appeal was upheld. A *stand-in* is a contestant who took over as judge after the bee began.

**Of every change that's saved.** The server also checks these as it saves (src/state.stet, src/edit_rules.stet).
- A bee ends only once its last round is over, with nobody at the board and no appeal or makeup word outstanding. Words that a withdrawn student owed don't count.
- The champions are exactly the students who are still in, in their listed order. So no champion has a miss standing in a round that somebody got right, and nobody is left out unless they were withdrawn or have a miss standing.
- A bee that has ended never changes, and nor do its words. It can only be deleted.
- Only a bee's own teacher decides an appeal, and the decision is final.
- Only that teacher changes the bee's students, judge, words, group size or rounds, or ends or deletes it, and only while they're still a teacher.
- Only a student can be entered or made the judge. Only the judge records a verdict, and only while they're still a student.
- The judge isn't competing. A contestant can stand in only if they're out or withdrawn, with no appeal waiting. They never appeal again, whoever judges later.
- A group's verdicts are saved all together or not at all, one for each student at the board.
- Only the latest group's verdicts can be corrected. It's too late once that verdict is appealed, or the teacher calls someone, begins a round or seats a new stand-in.
- A student appeals only their own misses. No appeal is erased, and its reason never changes.
- A bee starts with an empty record. No judged word, round or withdrawal is taken out of it, and no contestant once it has begun.
- A round begins only after the last is over, with exactly the students who are in and owe nothing. If everyone has missed, it waits for that round's appeals.
- The word at the board comes from the unused list, and it's the one that's saved with each verdict. A word that has been read never changes or goes back on that list.
- While a word is at the board, nobody joins its group, and nobody leaves unless they're withdrawn.
- A student can't change anyone's name, even their own, once they've joined.

**On a server that started empty with this release** (src/soundness.stet, src/word_soundness.stet, src/desk.stet):
- Once a bee has begun, somebody is always left in, and nobody who is out is at the board. Nobody is in a group twice, and a makeup word is written alone.
- A stand-in never comes back in, writes another word or wins, and no verdict on a word of theirs changes.
- A word is read once, to one group.
- No two of a bee's words share an accepted form, however the list is changed. So one word's answer is never another's that's still to come. Picking the forms out of what the teacher typed is only tested, and meanings aren't compared. "Word lists" above says how a word can still be given away.
- The teacher is never refused when she names a student who has won, or shares the title among the two or more who are in, if the bee may end by the first rule above. She needs no unused word.

These five aren't proved once the server holds a bee from an earlier release. So at each change, and when a release with new rules starts, it also checks that somebody is left in, that no stand-in is back in or at the board, and that no two groups were judged on the same main characters. An older bee may still have two words that share another form, or differ only by a list number or punctuation.

**Of particular requests:**
- A group's marks, a correction, an appeal and a decision are each accepted exactly when the rules allow, and saved as they were given, on the right student's word. Marks have to be one for each student now at the board, for the word now at the board.
- The title goes to just the student or students whom the teacher's request lists. Sharing it changes nothing else in the contest. That the page lists the students whom its question named is only tested.
- Setting the group size changes nothing else in the contest, so a group that's at the board stays as it is.
- Deleting a bee deletes its words, and no other bee's.

**Of how the contest is worked out.** Passing these answers on to the teacher and the class is only tested.
- A student who hasn't been withdrawn is out exactly when they have a miss standing in a round that somebody got right. So a round that everyone misses eliminates nobody, and a group that all miss are out if anyone else gets that round right.
- A returning student owes a word for each round that went on without them and that somebody got right, and none for a round that everyone missed.
- Deciding an appeal can't put anyone out, if somebody was already right in that round.
- Any contestant who is out or withdrawn, with no appeal waiting, can stand in. That changes nobody's results, and makes the latest verdicts too late to correct.
- A call brings just the group that was named, and a swap keeps that group. Withdrawing one writer leaves the others with the same word.

**Of names:**
- That no two contestants are given names that read the same is checked on every call, and it's proved that the numbering can't return without passing that check (src/names.stet). What counts as reading the same, who gets which number, and that each screen shows it are only tested.

**Of secrets:**
- Only two functions can read the teacher's words. One answers only the bee's teacher. The other gives only the word at the board, and only to the teacher or the judge.
- What a student is sent, even in a refusal, doesn't depend on any word that hasn't been judged, except that the judge is sent the one at the board. That's proved of the eight queries and five writes in src/privacy.stet, which include everything that a student may ask or do in a bee. It says nothing of other requests, or of how long a reply takes.
- In the list of appeals, only the teacher and the student who appealed are sent a reason or a reply beside an appeal. That the text is that appeal's, and not another's, is only tested.

## What's only tested
- That no other route gives away a word, or an appeal's reason or reply, and that an outsider can't tell that a bee exists. src/secrets.tests changes each secret and compares the replies.
- That a bee with a judge and words to spare can't get stuck, and that the standings which the class is sent agree with a separate model. Random bees are played on the contest's functions, and through the routes while the teacher changes the words.
- That the teacher's list has everyone who is due, in the right groups, which random bees compare with a separate model. Who else is shown as wrong beside an appeal.
- That the teacher is offered a shared title at the right times, which random bees compare with that model, the reasons that she's given, and that each screen shows the champions who were saved.
- That the words which are listed, including makeup words, are the ones that are read, and in what order. Who may be withdrawn, the limits on a bee's size, and that the teacher's other fair requests are accepted.
- Races. src/races.tests sends fifteen pairs of calls on a slow disk, with either one ahead by up to 100 ms. They include an appeal against the naming of the champion, against the next round after everyone has missed, and against that student's seat as judge, a group's marks against a withdrawal, and a shared title against an appeal, a correction, the next round and a latecomer.
- That no name changes how the text around it reads. src/names.tests draws names from direction marks and several scripts, and goes through a bee's screens and questions. It checks the text that the browser is given, and the result was looked at in Chromium.
- That the marks and ticks which a page shows are the ones that are saved. src/bad_connection.tests presses them at random while the connection comes and goes.
- Reading pasted lists, tone marks, accounts, lost replies and restarts. test/older_bee.py plays a bee that was saved before there were groups, and test/older_champion.py opens a finished bee and a running one from before the title could be shared.
- Everything on the page, including the questions that it asks first, which the server doesn't insist on. In random bees, the teacher's buttons are compared with what the server allows. Groups of 30 and 60, and as many joint champions, are measured on a projector of 1280 by 720, and a group of 30 on the judge's phone. The screens were looked at without a Chinese font, so the characters' own look is unchecked. No teacher has reviewed the word packs.

## Stet's parts
The page uses the starter's look, data_table, sortable, dialog, menus, toasts, avatar and icons. It leaves out tabs, since each of a bee's screens has its own address, and MultiSelect, since a table's checkboxes enter a whole class at once. Those checkboxes are drawn by hand over data_table's selection module, since the table's own drop each tick that a search hides. The judge's sheet of marks is a plain list, since it's only a name and two large buttons to a row, with nothing to sort or search.

## Putting it online
Stet's pages are experimental, and `stet doc KNOWN.pages` lists their known bugs.

For a hosting service, run `stet release --verify --target x86_64-linux-gnu` and then `stet deploy docker`, which adds a Dockerfile and out/backup. Ship everything in out/, and give it these settings. `stet doc DEPLOY BACKUPS` has the rest.
- HOST=0.0.0.0 serves other machines, and PORT is 8080 by default. HOSTS lists the names that people call it by, separated by commas, such as notes.example.com or a router's nas.lan or nas.fritz.box. The server refuses any other, apart from an address or a local name such as localhost.
- STET_BEHIND_PROXY=https says that a proxy in front of it handles TLS. With no proxy, as on a local network, set it to `none`. Passwords and cookies then travel unencrypted.
- DATA is the folder that it saves in, which has to be on a disk that lasts. After the first start, set DATA_THERE=1, so that it won't start empty if that disk is missing. Back it up with `out/backup --from FOLDER --to NEW_FOLDER`, and never with cp.
- ADMIN_EMAIL and ADMIN_PASSWORD add an admin. Use an address that's yours, since its mail can reset the password. If no admin can sign in, a new address adds another.
- SMTP is the mail relay's HOST:PORT, and SMTP_LOGIN is user:password@HOST if it needs a login. MAIL_FROM is the sender's address, and SITE_URL is where a mail's links lead.
