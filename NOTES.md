# Notes

## Open questions
The brief is silent on these. Each says what the app does today.

- **Is a makeup word owed for a round that everyone missed?** No. That round put nobody out, so it couldn't have put the returning student out either.
- **What if everyone is marked wrong, and one of them appeals?** The next round waits for the teacher's decision. If the appeal is upheld, someone was right after all, so the others are out. Once the next round begins, those misses are forgiven for good and can't be appealed. The page doesn't warn the teacher, so a student who was right and is still typing loses the win.
- **Who is shown the list of makeup words?** The teacher sees the words. Students see which rounds are owed, because the words are still unused.
- **May the judge, who is a student, see a word?** Only once the teacher has called someone to write it. It counts as used from then on.
- **How long is there to appeal?** Until the teacher names the champion. The app never does that by itself, so the runner-up has time to appeal too.
- **What if the judge is made a teacher?** The judge has to be a student, so they can't reach the bees that they judge until they're a student again. A bee that's running needs a new judge.
- **What if a contestant is made a teacher?** They go on competing. Like any teacher they can then read the ready-made packs, change their own name, and disable a rival's account or the judge's. The alternative is to withdraw them.
- **Who judges if the judge leaves, and the rest of the class is entered?** Nobody can, until another student signs up. The bee waits. The alternative is to allow a student who is out or withdrawn, though one who is out may still appeal.
- **May the teacher withdraw a student who owes makeup words?** Yes, so that an absent student can't hold up the bee for ever. That cancels what they owe, and a champion can be named at once, though their appeal was upheld.
- **Are 飞机 and 飛機 the same word, if neither lists the other as a form?** No, since the app has no table of simplified and traditional characters. Both can be in one bee, and seeing the first helps with the second.

## Rules that always hold

### Who may see and do what
- **A teacher** sets up bees. In their own bee, and in no other, they choose the students, the judge and the words, call students to the board, begin rounds, decide appeals and name the champion.
- **The judge** is a student who isn't competing in that bee. Only the judge records a word as right or wrong.
- **A contestant** follows the bee, and may appeal their own misses and nobody else's.
- **An admin** is a teacher who also gives out roles. That gives no way into another teacher's bee.
- Anyone else can't tell that a bee exists.

### The contest
- One miss puts a student out, unless everyone misses in that round.
- A round that everyone misses eliminates nobody.
- Somebody is always left in.
- Only the teacher decides appeals, and a decision is final.
- An upheld appeal makes the word count as right. Before rejoining, the student owes one makeup word for each round that began without them.
- No champion is named while an appeal or a makeup word is outstanding.
- The champion is the only student left when a round is over, and once there is one the bee never changes.

### Secrets
- Students never see unused words.
- Only the teacher and the judge see a word while it's being written. The class sees it once it's judged.
- No word is read twice in a bee.
- The class sees that a miss was appealed, and the outcome. Only that student and the teacher see the reason and the reply.

## Other rules
- Each miss can be appealed once. A missed makeup word puts the student out, and can be appealed like any other.
- Makeup words are written oldest round first. One for the current round waits until somebody has got that round right, since everyone may yet miss it.
- Rounds may go on while an appeal or a makeup word is outstanding, if two students are in. Each such round adds to what's owed.
- Words come off the top of the teacher's list, makeup words first. So the word that's listed for a student can change until they're called.
- The teacher may swap the word at the board, as when someone calls out the answer. The old word is spent.
- The judge may correct the latest verdict until it's appealed, or the teacher calls the next student or begins the next round.
- A student who is entered after the bee has begun makes up the missed rounds too.
- Before round 1 a student can be taken off the list. After that, the teacher can withdraw one who is due to write, unless they're the last one in the round. That's final.
- The teacher may replace the judge at any time before the end.
- A bee has at most 60 contestants, and 500 unused words at a time. Words can be added while it runs.
- Two words are the same if any form that's accepted for one is accepted for the other, ignoring spaces and invisible characters. So a bee that has 学校/學校 can't also have 學校.
- Pasted words that the bee already has are skipped. If any line can't be read, none is added. A line with no pinyin, or with characters in its place, can't be read.
- In a row from a spreadsheet, only tabs divide the columns, so a phrase or its pinyin can have a comma. In a typed line, the first two commas do.
- Only a teacher can change their own name, so that a student's name on the projector stays the one that the teacher entered.
- Changing the search for students clears the ticks that it hides, so each search's students have to be entered before the next.
- Every teacher sees the school's accounts, and can enter any student who has signed up and isn't disabled.
- A teacher who is made a student can't reach their bees until they're a teacher again.
- The ready-made packs are shuffled as they're added, and accept traditional forms. Pasted words keep their order.
- A teacher may delete their bee at any time, with its words and results.
