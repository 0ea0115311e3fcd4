# Reviews

## 2027-01-08, of d1ef105
I found one small bug, in pinyin. I found none in the contest, the shared title, or who may see and do what.

### What I tried
- **The contest.** 500 random bees on the built server, six at a time, against a model written for this review. They had groups, corrections, appeals, makeup words, latecomers, withdrawals, stand-ins, swaps and both endings. Every acceptance, refusal, queue and standing agreed. The students' replies that I sampled had no unused word and nobody else's reason. All 500 were the same after `kill -9`.
- **Strangers.** A visitor, another student and another teacher each got the same refusal from 14 calls as for a bee that doesn't exist.
- **Size.** With 60 students, 500 words, 40 rounds and 1,950 makeup words owed, the teacher's plan took 0.1 s, and the whole class read the board in 0.2 s. 60 joint champions fit the projector.
- **The page.** Double clicks, which act once in Chromium. Five minutes offline, or with the server down, after which the projector and the judge catch up. Back after signing out, an unsent appeal on a shared device, and joint champions who were entered in an odd order. I had no Chinese font.
- **Text and accounts.** About twenty odd word lists, inviting an address that's taken, joining while invited, and a second admin from the settings.

### Bug
**1. A number in the pinyin can vanish with no tone mark in its place.** On the Words screen, paste these lines.

| Line | Right pinyin | What's saved |
|-|-|-|
| `绿, LV4, green` | LǛ | LV |
| `女儿, NV3ER2, daughter` | NǙ'ÉR | NV'ÉR |
| `嗯, ng4` | ǹg | ng |
| `3月, 3 yue4` | 3 yuè | yuè, after a space |

The page says "Tone numbers become tone marks", and `LU4` and `lv3` do become LÙ and lǚ. So each of these should get its mark, keep its number or be refused. The page reports them as added, with no warning. The teacher then reads from a word that has lost its tone, and the class revises from it.

### For the owner to decide
I saw each of these. None breaks a written rule, and several are already in README.md or NOTES.md.
- **Two students with the same name can't be told apart once the bee runs.** With two called Brian Otieno in a group, the judge has two identical rows to mark, and the teacher two identical buttons to withdraw. A wrong guess puts the wrong one out. Nobody can change a student's name, not even an admin.
- **A judged word can still give away an unused one.** Each of these pairs is accepted, and judging the first shows the class the second, or its other script: `学校、學校` and `学校`; `1 学校` and `学校`; `飞机` and `飛機`; and `水, shui3, as in 水果` and `水果`. README.md named only a space and a full stop as dividers that fail, but `、`, `；`, `|` and a comma in a spreadsheet's cell fail too.
- **Some lists are misread without a warning.** `1.5米` is saved as 5米. A spreadsheet with two words side by side in six columns adds only the left one, with the right one in its meaning.
- **A student can share the title without writing a word.** Everyone misses round 1, and the teacher enters Eshe by mistake. Until another round begins, Eshe can't be taken off or withdrawn, and the title can't be shared without her.
- **Winning an appeal at the bell can end in withdrawal.** If there's no time or no word for the makeup, the only way to a result is to withdraw that student. This is the open question in NOTES.md.
- **Any teacher can stop another's bee by disabling its judge,** even a contestant who has been made a teacher. The bee's own teacher can still begin a round, which nobody can then judge.
- **A page doesn't recover when its student is put back in the bee.** Replace the judge and restore them, or take a contestant off and enter them again. Their open page goes on saying "That bee has been deleted, or you aren't in it", even when they're needed, until they reload it.
