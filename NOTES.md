# Notes

## Open questions
There are none.

## Rules that always hold

### Who may see and do what
- **A teacher** sets up bees. In their own bee, and in no other, they choose the students, the judge, the words and how many write at a time, call students to the board, begin rounds, decide appeals, and name the champion or share the title.
- **The judge** is a student who isn't competing in that bee, or whose contest is over for good. Only the judge records a word as right or wrong.
- **A contestant** follows the bee, and may appeal their own misses and nobody else's.
- **An admin** is a teacher who also gives out roles. That gives no way into another teacher's bee.
- Anyone else can't tell that a bee exists.

### The contest
- One miss puts a student out, unless everyone misses in that round.
- A round that everyone misses eliminates nobody.
- It's the round, and never the group, that decides whether everyone missed. Each verdict counts as if that student had written alone.
- A group's verdicts are saved all together or not at all, one for each writer, just as the judge gave them.
- Somebody is always left in.
- Only the teacher decides appeals, and a decision is final.
- An upheld appeal makes the word count as right. Before rejoining, the student owes one makeup word for each round that began without them, unless everyone missed it.
- Nobody who has taken the judge's seat from within the contest ever writes in that bee again, wins it, or changes a verdict on their own word.
- No champion is named while an appeal or a makeup word is outstanding, and that goes for joint champions too.
- A bee ends only when a round is over. The title goes to exactly the students who are still in, and they're the ones whom the teacher was shown.
- Once the champion is named or the title is shared, the bee never changes.

### What a page shows
- What a page shows as marked or chosen is what's saved, or the person is told.
- No two contestants in a bee are shown under the same name.
- No name changes how the text around it reads.
- Students don't see each other's addresses.

### Secrets
- Students never see unused words. So the teacher sees the makeup words, and students see only which rounds are owed.
- Only the teacher and the judge see a word while it's being written, and it counts as used from then on. The class sees it once nobody is still to be judged on it.
- A word is read once in a bee, to one group.
- Nobody but the judge sees a mark until it's handed in.
- The class sees that a miss was appealed, and the outcome. Only that student and the teacher see the reason and the reply.

## Other rules
- "Writers at a time" is from 1 to 60, and starts at 1, also in a bee that was saved before there were groups. The teacher may change it until the end, which doesn't affect a group that's at the board. "New bee with this class" copies it.
- The students still to write in the round are cut, in their listed order, into groups of that size, and the last may be smaller. They're cut afresh whenever that list or the size changes, and a call for a group that has since changed is refused.
- Each group gets one word, and the warning that words are short counts them so. The large button calls the first group, and the teacher may call any other that has a word.
- Before round 1, the teacher's checklist asks for a word for each group.
- The judge marks each writer of a group, with nothing marked beforehand, and hands the marks in together. A lone writer takes one press.
- Marks are refused unless there's exactly one for each student now at the board, for the word now at the board. If a writer is withdrawn, the judge's page keeps the other marks. A swap clears them, and so does reloading the page, since they aren't saved anywhere until they're handed in.
- From "Hand in the marks" until the answer comes, the sheet takes no change, and says that the marks are on their way. If they're refused, or can't be sent for 30 seconds, the judge is told, and the sheet opens again with them kept.
- Withdrawing one writer leaves the others writing the same word. If none is left, the word is spent.
- Each student appeals for themselves, and a decision affects only that verdict. Beside an appeal, the teacher sees who else is marked wrong on that word. That leaves out a student whose appeal was upheld, but not one whose appeal is waiting or was denied.
- Each writer's own page tells them that it's their turn. The projector names the writers, and then shows the word once, with each one's verdict. A group of 30 fits 1280 by 720 without scrolling, and the standings fill their space.
- The teacher's reply to an appeal can't be changed while her decision is on its way.
- Each miss can be appealed once. A missed makeup word puts the student out, and can be appealed like any other.
- Appeals are open until the teacher names the champion or shares the title. The app never does either by itself, so the runner-up has time to appeal too.
- When a round is over and two or more students are in, the teacher has a small button, "End and share the title". It needs no unused word. Before round 1 and during a round, her page says why she can't share it yet. One student alone is named the champion, and can't share.
- While an appeal or a makeup word is outstanding, that button is disabled, with the reason beside it. So if the bell rings while a makeup word is owed, the teacher first has it written, or withdraws that student.
- The page asks before the title is shared, and names every student who would share it. If those who are in have changed since, the request is refused, and she's asked to look again.
- The title can be shared after a round that everyone missed, even round 1. Everyone who is in shares it, including a latecomer who owes nothing and has yet to write.
- Joint champions are given in their listed order, and none ranks above another. The board names them all, and 30 fit a projector of 1280 by 720 without scrolling. The badge in a header or the list of bees names up to three, and shortens more to "Amina and 29 others".
- If everyone is marked wrong and one of them appeals, the next round waits for the teacher's decision. If the appeal is upheld, someone was right after all, so the others are out.
- Once the next round begins, the misses of a round that everyone missed are forgiven for good, and can't be appealed. The page says so, and asks the teacher first. Other rounds begin without a question.
- Makeup words are written alone, oldest round first. One for the current round waits until somebody has got that round right, since everyone may yet miss it.
- Rounds may go on while an appeal or a makeup word is outstanding, if two students are in. Each such round adds to what's owed.
- Words come off the top of the teacher's list, makeup words first. So the word that's listed for a group can change until they're called.
- The teacher may swap the word at the board, as when someone calls out the answer. It's swapped for the whole group, and the old word is spent.
- The judge may correct any of the latest group's verdicts until that one is appealed, or the teacher calls the next group, begins the next round or seats a stand-in judge.
- A student who is entered after the bee has begun makes up the missed rounds too.
- Before round 1 a student can be taken off the list. After that, the teacher can withdraw one who is due to write, unless they're the last one in the round. That's final.
- Withdrawing a student cancels the makeup words that they owe, so a champion may be named at once. The page's question says how many will be cancelled.
- The teacher may replace the judge at any time before the end.
- Once the bee has begun, a contestant can be made the judge only if they're out or withdrawn, with no appeal waiting. Such a stand-in can't appeal or come back, even after another judge takes over. The page says so, and asks the teacher first. Their results and their standing stay as they were.
- In a new bee with the same class, a stand-in judge competes again. If they were the last to judge, the teacher has to choose a judge for the new bee.
- A judge who is made a teacher can't reach the bees that they judge until they're a student again. A bee that's running needs a new judge.
- A contestant who is made a teacher goes on competing. Like any teacher they can then read the ready-made packs, change their own name, and disable a rival's account or the judge's.
- A bee has at most 60 contestants, and 500 unused words at a time. Words can be added while it runs.
- Two words are the same if any form that's accepted for one is accepted for the other, ignoring spaces, invisible characters, punctuation, symbols and a list number. So a bee that has 学校/學校 can't also have 學校.
- A word has up to 8 characters. Each … is kept as typed, counts as one and takes one square, and so does any other character that stands for several, such as ‼ or ℃. A longer word is refused for its length, and only a line with no comma or tab is asked for a comma. Words that are already saved aren't changed.
- Only a list number of digits, followed by a full stop, 、 or a closing bracket, is dropped, since 3月 and 一、二 can be words. So `1 学校`, `①学校` and `一、学校` each differ from 学校.
- A bee that was saved with both 学校 and `2. 学校` keeps both, so that it plays on as the teacher set it up. Judging the first still shows the second, unless the teacher removes it.
- 飞机 and 飛機 are different words if neither lists the other as a form, since the app has no table of simplified and traditional characters.
- Pasted words that the bee already has are skipped. If any line can't be read, none is added. A line with no pinyin, or with characters or just tone numbers in its place, can't be read.
- In pinyin, a number from 1 to 4 straight after a syllable becomes its mark, in place of any that it has, and a 5 there is dropped. That goes for capitals too, and for m, n and ng. Any other number stays as typed, as in `3 yue4`, `ma12` and `MP3`. A syllable is known by how it ends, so `A4` and `CO2` take a mark.
- A capital V or U: becomes Ü only in letters that lead up to a tone number, so `LV4` is LǛ, and `LV` and `KTV` stay as they are.
- In pinyin, a syllable that begins with a, e or o straight after a tone number takes one apostrophe, so xi1an1 is xī'ān. Pinyin that's already saved isn't changed.
- In a row from a spreadsheet, only tabs divide the columns, so a phrase or its pinyin can have a comma. In a typed line, the first two commas do.
- Only a teacher can change their own name, so that a student's name on the projector stays the one that the teacher entered.
- Contestants whose names read the same are numbered in their listed order, as "Brian Otieno (1)" and "Brian Otieno (2)", wherever that bee names them. Capitals, spacing, invisible characters and wide letters are ignored. Accents count, and so does a look-alike letter from another alphabet.
- A contestant whose own name matches a numbered one is numbered in turn, as "Brian Otieno (2) (1)". The judge isn't numbered, unless they're a stand-in.
- A numbered student is told their number at the top of the bee's screens, and the teacher sees it beside their address. Going out, a withdrawal or a latecomer changes no number. Taking a namesake off before round 1 does, and so does a contestant who is made a teacher and changes their name.
- A name is saved as it was typed, and shown without any invisible mark that sets a direction. A name in Arabic reads from the right in its own place in the sentence, so its number is on its left.
- When choosing students, a tick stays while a search hides it. The page shows how many are ticked, and entering them enters them all. Those ticks can't be taken back while they're on their way, and a student who is ticked meanwhile stays ticked.
- Every teacher sees the school's accounts, and can enter any student who has signed up and isn't disabled.
- A teacher who is made a student can't reach their bees until they're a teacher again.
- The ready-made packs are shuffled as they're added, and accept traditional forms. Pasted words keep their order.
- A teacher may delete their bee at any time, with its words and results.
