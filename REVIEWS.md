# Reviews

## 2027-01-08, of d1ef105
I found one small bug, in pinyin. I found none in the contest, the shared title, or who may see and do what.

### What I tried
- **The contest.** 500 random bees on the built server, six at a time, against a model written for this review. They had groups, corrections, appeals, makeup words, latecomers, withdrawals, stand-ins, swaps and both endings. Every acceptance, refusal, queue and standing agreed. The students' replies that I sampled had no unused word and nobody else's reason. All 500 were the same after `kill -9`.
- **Strangers.** A visitor, another student and another teacher each got the same refusal from 14 calls as for a bee that doesn't exist.
- **Size.** With 60 students, 500 words, 40 rounds and 1,950 makeup words owed, the teacher's plan took 0.1 s, and the whole class read the board in 0.2 s. 60 joint champions fit the projector.
- **The page.** Double clicks, which act once in Chromium. Five minutes offline, or with the server down, after which the projector and the judge catch up. Back after signing out, an unsent appeal on a shared device, and joint champions who were entered in an odd order. I had no Chinese font.
- **Text and accounts.** About twenty odd word lists, inviting an address that's taken, joining while invited, and a second admin from the settings.

### Bug
**1. A number in the pinyin can vanish with no tone mark in its place.** On the Words screen, paste these lines.

| Line | Right pinyin | What's saved |
|-|-|-|
| `绿, LV4, green` | LǛ | LV |
| `女儿, NV3ER2, daughter` | NǙ'ÉR | NV'ÉR |
| `嗯, ng4` | ǹg | ng |
| `3月, 3 yue4` | 3 yuè | yuè, after a space |

The page says "Tone numbers become tone marks", and `LU4` and `lv3` do become LÙ and lǚ. So each of these should get its mark, keep its number or be refused. The page reports them as added, with no warning. The teacher then reads from a word that has lost its tone, and the class revises from it.

### For the owner to decide
I saw each of these. None breaks a written rule, and several are already in README.md or NOTES.md.
- **Two students with the same name can't be told apart once the bee runs.** With two called Brian Otieno in a group, the judge has two identical rows to mark, and the teacher two identical buttons to withdraw. A wrong guess puts the wrong one out. Nobody can change a student's name, not even an admin.
- **A judged word can still give away an unused one.** Each of these pairs is accepted, and judging the first shows the class the second, or its other script: `学校、學校` and `学校`; `1 学校` and `学校`; `飞机` and `飛機`; and `水, shui3, as in 水果` and `水果`. README.md named only a space and a full stop as dividers that fail, but `、`, `；`, `|` and a comma in a spreadsheet's cell fail too.
- **Some lists are misread without a warning.** `1.5米` is saved as 5米. A spreadsheet with two words side by side in six columns adds only the left one, with the right one in its meaning.
- **A student can share the title without writing a word.** Everyone misses round 1, and the teacher enters Eshe by mistake. Until another round begins, Eshe can't be taken off or withdrawn, and the title can't be shared without her.
- **Winning an appeal at the bell can end in withdrawal.** If there's no time or no word for the makeup, the only way to a result is to withdraw that student. This is the open question in NOTES.md.
- **Any teacher can stop another's bee by disabling its judge,** even a contestant who has been made a teacher. The bee's own teacher can still begin a round, which nobody can then judge.
- **A page doesn't recover when its student is put back in the bee.** Replace the judge and restore them, or take a contestant off and enter them again. Their open page goes on saying "That bee has been deleted, or you aren't in it", even when they're needed, until they reload it.

## 2027-01-08, second review, of d6c2777
I looked where the review above didn't, and found four bugs. The first can put the wrong student out. I found none in upgrades, accounts or the saved data.

### What I tried
- **Earlier releases.** I built the four earlier releases that changed the code, and saved 320 random bees on them. Half went straight to this release, and half through each one between. Every standing, result, appeal and unused word was the same afterward, and each running bee played on to its end.
- **A bad connection, in Chromium.** Pressing and typing while an earlier press was still on its way, and a verdict corrected behind an open question.
- **Screens.** The judge's phone, small and sideways, with an 8-character word. Double taps by touch, eight tabs at once, and projectors from 800 by 600 up, which all fit 60 verdicts. I had no Chinese font either.
- **Accounts and secrets.** A teacher against an invited admin, used and disabled links, a demoted first admin after a restart, signing out in another tab, and a judge who is replaced or disabled with the answer on screen. A search of the page's scripts found no word from the packs.
- **Size and storage.** 300 bees list in 0.1 s. With 60 students and 500 rounds, a round takes 0.7 s, though the data folder grew to 3 GB. A journal that's cut short or missing stops the server with a clear message, and so does a second server on the same folder. I couldn't try `out/backup`, since the toolchain here lacks the tool that `stet deploy docker` needs.
- **Text.** About fifty more word lists, and eight odd names.

### Bugs
**1. A mark that's changed while the marks are on their way is lost, and the judge isn't told.** Amina, Baraka and Chege write as one group. The judge's phone is offline, or takes 4 s to get a reply.
1. Juma marks Amina and Baraka right and Chege wrong, and presses "Hand in the marks". The button shows a spinner, and the sheet stays.
2. He sees his slip, and presses Right for Chege. The sheet takes it, and says "3 right, 0 wrong, 0 still to mark". He presses "Hand in the marks" again.
3. The connection comes back.

Chege should be saved as right, or the sheet should refuse the change, or Juma should be told that it came too late. The page does tell him for a lone writer, and the word editor says what it didn't take. Instead, Chege is saved as wrong and is "Out in round 1", with no message. Juma has to spot that among the group's verdicts before the teacher moves on. It happens the other way too, and then a student who missed stays in, and nobody can appeal that.

**2. A student who is ticked while others are being entered is dropped.** On the Students screen, go offline, tick one student and press "Enter ticked students". Tick a second, so that the page says "2 ticked", press it again, and go back online. Both should be entered, since NOTES.md says that "entering them enters them all", or the second should stay ticked. Only the first is entered, and the page says "0 ticked", with no message.

**3. A word with an ellipsis is refused as too long, or stretched.** Textbooks list paired words this way.

| Line | Right answer | What happens |
|-|-|-|
| `因为…所以…, yin1wei4 suo3yi3, because` | It's added, since it has 6 characters | "Put a comma after the word, which can have up to 8 characters." |
| `虽然……但是……`, with its pinyin | It's added, since it has 8 | The same |
| `太……了, tai4 le5, too` | 太……了 | It's saved as `太......了`, and the projector draws eight squares, six with a full stop |

The refused lines have their comma and are within the limit, so the message doesn't tell the teacher what to mend. None of the rest of her list is added.

**4. A student's name can turn the teacher's question backward.** Join as `Zuri` followed by U+202E, an invisible mark that reverses text. It looks like plain Zuri on the board. Enter her ahead of Amina and Baraka, have them all get round 1 right, and press "End and share the title". The question should name the students, and warn that appeals will close. Everything after her name is drawn backward, as in `akaraB ,animA`, and so is the warning. It takes a prank, but nobody can rename her.

### For the owner to decide
I saw each of these too.
- **A round's misses can be forgiven without the question.** Amina and Baraka are right, and Chege is wrong. The teacher presses "Begin round 2" while she's offline, and the judge corrects both to wrong before it arrives. Round 2 begins with all three, and it's too late to appeal round 1. README.md says that the server doesn't insist on the page's questions.
- **English is taken for pinyin.** NOTES.md says that a line with no pinyin can't be read, but `学校, school` is added with the pinyin "school", and `爱, love` with "loüe". So a list of just characters and meanings goes in with no warning.
- **A judge can go on to compete against those whom they marked.** Juma marks everyone wrong in round 1. The teacher replaces him and enters him, and he's in, with nothing to make up. Only a judge who came from within the contest is barred.
