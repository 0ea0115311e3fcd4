# Notes

## Open questions
There are none.

## Rules that always hold

### Who may see and do what
- **A teacher** sets up bees. In their own bee, and in no other, they choose the students, the judge, the words and how many write at a time, call students to the board, begin rounds, decide appeals, and end the bee. A decision on an appeal is final.
- **The judge** is a student who isn't competing in that bee, or whose contest is over for good. Only the judge records a word as right or wrong.
- **A contestant** follows the bee, and may appeal their own misses and nobody else's.
- **An admin** is a teacher who also gives out roles. That gives no way into another teacher's bee.
- Anyone else can't tell that a bee exists.

### The contest
- One miss puts a student out, unless everyone misses in that round, so somebody is always left in. It's the round that decides this, and never the group.
- A group's verdicts are saved all together or not at all, one for each writer, just as the judge gave them.
- An upheld appeal makes the word count as right. Before rejoining, the student owes one makeup word for each round that began without them, unless everyone missed it.
- A stand-in, who took the judge's seat from within the contest, never writes in that bee again, appeals, wins, or changes a verdict on their own word, even after another judge takes over.
- A bee ends only when a round is over, and no appeal or makeup word is outstanding. The title goes to exactly the students who are still in, and they're the ones whom the teacher was shown. After that, the bee never changes.

### What a page shows
- What a page shows as marked or chosen is what's saved, or the person is told.
- No two contestants in a bee are shown under the same name.
- No name changes how the text around it reads.

### Secrets
- Students never see unused words. So the teacher sees the makeup words, and students see only which rounds are owed.
- A word is read once in a bee, to one group, and counts as used from then on. Only the teacher and the judge see it while it's being written. The class sees it once nobody is still to be judged on it.
- Nobody but the judge sees a mark until it's handed in.
- The class sees that a miss was appealed, and the outcome. Only that student and the teacher see the reason and the reply.
- Students don't see each other's addresses.

## Other rules

### Setting up
- A bee has at most 60 contestants, and 500 unused words at a time. Words can be added while it runs. Before round 1, the teacher's checklist asks for a word for each group.
- Every teacher sees the school's accounts, and can enter any student who has signed up and isn't disabled. A tick stays while a search hides it, and the page shows how many are ticked and enters them all. Those ticks can't be taken back while they're on their way, and a student who is ticked meanwhile stays ticked.
- "New bee with this class" copies the contestants, the judge and "Writers at a time". A stand-in competes again, so if they were the last to judge, the teacher has to choose a judge.
- A teacher may delete their bee at any time, with its words and results.

### Calling students
- "Writers at a time" starts at 1. The teacher may change it until the end, which doesn't affect a group that's at the board.
- The students still to write are cut, in their listed order, into groups of that size, and the last may be smaller. They're cut afresh whenever that list or the size changes, and a call for a group that has since changed is refused.
- The large button calls the first group, and the teacher may call any other that has a word. Words come off the top of her list, makeup words first, so a group's word can change until they're called. The warning that words are short counts one for each group.
- Each writer's own page tells them that it's their turn. The projector names the writers, and then shows the word once, with each one's verdict. It fits a group of 30, or 30 joint champions, in 1280 by 720 without scrolling, and the standings fill their space.
- The teacher may swap the word at the board, as when someone calls out the answer. It's swapped for the whole group, and the old word is spent.
- Before round 1 a student can be taken off the list. After that, the teacher can withdraw one who is due to write, unless they're the last one in the round. That's final, and cancels the makeup words that they owe, so the page's question says how many. The rest of their group go on with the same word, which is spent if none is left.

### Judging
- A lone writer takes one press. A group's sheet starts with nothing marked, and its marks are refused unless there's exactly one for each student now at the board, for the word now at the board.
- If a writer is withdrawn, the sheet keeps the other marks. A swap clears them, and so does reloading the page.
- From "Hand in the marks" until the answer comes, the sheet takes no change, and says that the marks are on their way. If they're refused, or can't be sent for 30 seconds, the judge is told, and the sheet opens again with them kept.
- The teacher may replace the judge at any time before the end. A contestant can't stand in while their appeal is waiting. Standing in changes none of their results, but ends their contest for good, so the page says that and asks the teacher first.

### Appeals and makeup words
- Each miss can be appealed once, until the bee ends, and a decision affects only that verdict. A missed makeup word puts the student out, and can be appealed like any other.
- Beside an appeal, the teacher sees who else is marked wrong on that word, apart from anyone whose appeal was upheld. Her reply can't be changed while her decision is on its way.
- If everyone is marked wrong and one of them appeals, the next round waits for the decision, since upholding it puts the others out. Once the next round begins, those misses are forgiven for good and can't be appealed, so the page says that and asks the teacher first.
- Otherwise, rounds may go on while an appeal or a makeup word is outstanding, if two students are in. Each such round adds to what's owed.
- Makeup words are written alone, oldest round first. One for the current round waits until somebody has got that round right, since everyone may yet miss it.

### Ending a bee
- The app never ends a bee by itself, so the runner-up has time to appeal. The page asks the teacher first, and names everyone who would win. If those who are in have changed since, the request is refused, and for a shared title she's asked to look again.
- One student alone is named the champion, and two or more can share the title after any round, even one that everyone missed. That needs no unused word. Until it's allowed, the teacher's page says why, and between rounds the button is there but disabled. So if the bell rings while a makeup word is owed, she first has it written, or withdraws that student.
- Joint champions are given in their listed order, and none ranks above another. The board names them all. The badge in a header or the list of bees names up to three, and shortens more to "Amina and 29 others".

### Words
- The ready-made packs are shuffled as they're added, and accept traditional forms. Pasted words keep their order.
- In a row from a spreadsheet, only tabs divide the columns, so a phrase or its pinyin can have a comma. In a typed line, the first two commas do.
- If any line can't be read, none is added. A line with no pinyin, or with characters or just tone numbers in its place, can't be read.
- A character that stands for several, such as …, ‼ or ℃, is kept as typed, counts as one and takes one square. A word that's too long is refused for its length, and only a line with no comma or tab is asked for a comma.
- In pinyin, a number from 1 to 4 straight after a syllable becomes its mark, in place of any that it has, and a 5 there is dropped. That goes for capitals too, and for m, n and ng. Any other number stays as typed, as in `3 yue4`, `ma12` and `MP3`. A syllable is known by how it ends, so `A4` and `CO2` take a mark. One that begins with a, e or o straight after a tone number takes an apostrophe, so `xi1an1` is xī'ān.
- A small v or u: always becomes ü. A capital V or U: becomes Ü only in letters that lead up to a tone number, so `LV4` is LǛ, and `LV` and `KTV` stay as they are.

### Names and roles
- Contestants whose names read the same are numbered in their listed order, as "Brian Otieno (1)" and "Brian Otieno (2)", wherever that bee names them. Capitals, spacing, invisible characters and wide letters are ignored. Accents count, and so does a look-alike letter from another alphabet. A contestant whose own name matches a numbered one is numbered in turn, as "Brian Otieno (2) (1)". The judge isn't numbered, unless they're a stand-in.
- A numbered student is told their number at the top of the bee's screens, and the teacher sees it beside their address. Going out, a withdrawal or a latecomer changes no number. Taking a namesake off before round 1 does, and so does a change of name.
- A name is saved as it was typed, and shown without any invisible mark that sets a direction. A name in Arabic reads from the right in its own place in the sentence, so its number is on its left.
- Only a teacher can change their own name, so that a student's name on the projector stays the one that the teacher entered.
- A teacher who is made a student can't reach their bees until their role is changed back. Nor can a judge who is made a teacher, so a bee that's running needs a new judge.
- A contestant who is made a teacher goes on competing. Like any teacher they can then read the ready-made packs, change their own name, and disable a rival's account or the judge's.
