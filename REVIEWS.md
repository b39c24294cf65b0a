# Reviews

## 2027-01-08, at ecd20f0

I drove the built site in Chromium, with real clicks, typing, file drops and the file chooser.

- The results and fewest allowances of 3,600 random students, each with two tests and some prompts, all agreed with a model that I wrote from the rules.
- By hand: prompts with hidden marks, CRs and each kind of difference, the list at its limits, close-ups of Arabic lines, odd file names and encodings, a drop of 61 files on a phone's screen, and outputs of 100,000 characters.
- Also two tabs, full storage, and Undo after removing a test. I didn't kill the browser, or try any but Chromium.

No pass or fail was wrong by the written rules, apart from the first question below.

### Bugs, worst first

**1. Once a save has failed and another tab saves, the first tab never saves again.**

- Input: fill the storage, with two exercises that each have 26 outputs of 99,000 characters. Open two tabs. In the first, drop one more such file on a third exercise, and the page says that it isn't saved. In the second, just open another exercise. Back in the first, delete a large exercise, as the warning advises, and add a student.
- Right: it saves, now that there's room, as it does with one tab. README.md says that the warning lasts "until it can".
- Seen: the warning stays and nothing is saved, even with both large exercises deleted and the second tab closed. A reload, which does ask first, loses all the work since the failed save. It's the same if the room is made in the second tab.

**2. Both outputs freezes the page on a long line of hidden marks.**

- Input: expect `Sum: 12`, drop a file of 100,000 NUL bytes, such as a C program's empty buffer, and choose **Both outputs**.
- Right: a few seconds at most. The file is within the limit, and marking it takes under a second.
- Seen: 65 and 88 seconds, in two runs. A spinner's `|‹BS›/‹BS›-‹BS›\‹BS›` at that length took 23, and an ordinary line 1 to 5.

**3. A hidden mark after a closing prompt moves the first difference to the wrong line.**

- Input: list `Press Enter to exit`, expect `Sum: 12`, and allow nothing. The student prints `Sum: 1`, and then `Press Enter to exit‹RLM›`.
- Right: line 1, character 7, where the `2` is missing, as it is without the mark. SPEC.md asks for the first difference, at its exact line and character.
- Seen: the class list and the message lead with `Line 2, character 20: expected "2", but found a hidden right-to-left mark`, and quote the prompt against `Sum: 12`. Line 1 only comes second, as a further difference.

**4. A skipped Arabic prompt makes the close-up of an English answer read backward.**

- Input: list `أدخل: `, and expect `Total is 12`. The student prints `أدخل: Total is 13`.
- Right: the English words stay in order, at least in the expected line, which has no Arabic. README.md's rule on a line's first letter permits what's drawn, but the ticket calls words that read backward a fault.
- Seen: both strips run from the right, as `13␣is␣al` and `12␣is␣al`.

### For the owner to decide

README.md names most of these. I tried each one.

- **Should a hidden mark in a listed prompt have to be printed?** List `‹RLM›Enter a: `, as it might be copied from one student's output. With all seven allowances on, `‹RLM›Enter a: Sum: 12` is Accepted, and `Enter a: Sum: 12` is Wrong. README.md says both that it has to be, and that an allowed mark "changes no pass or fail".
- **Should a line of prompts and hidden marks be skipped whole?** The ticket only lets a line's ending go if it holds nothing but prompts. Here its marks join another line, so `Enter a: ‹RLM›` and then `Sum: 12` passes for `‹RLM›Sum: 12` with no allowance. Bug 3 involves such a line too.
- **What's typed after a prompt can pass as the answer.** If a test expects `5`, a terminal's `Enter a: 5` is Accepted, though the program printed no answer.
- **A prompt can fail an output that an allowance would excuse.** With `name: ` listed and Letter case on, `name: Amal` is Wrong for `Name: Amal`.
- **An accepted student can be told the wrong place for a strict check.** With Letter case on, `Enter a: sum: 12` gets "A strict automatic check would still stop here", at character 10. It would stop at the prompt, which only the later tip mentions.
- **Some right numbers are Wrong under every allowance:** `-0` or `5.55e-17` for `0`, `.250` for `.25`, and `1,999.999` for `2,000.00`. The other way round, Spacing passes `1, 250` for `1,250`, and Hidden marks passes `1‹CR›2` for `12`.
- **A file with a number but no extension goes to the test that's showing.** `omar.2` became Omar's output for test 1, with no notice.
- **A tab from before there were prompts erases them.** Flipping a switch there emptied the list in the newer tab, whose Accepted student became Wrong, with no warning in either.

## 2027-01-08, at c409e42

This second look went where the first didn't, again with the built site in Chromium. It doesn't repeat the findings above.

- The messages of 4,000 random students, half of them the other half with prompts added. Each place moved by just its prompts, was the same in both languages, and held the character that was named. The switches' counts were right in 105 flips.
- The order in which Arabic and mixed lines are drawn, in the message, the close-up and Both outputs.
- A busy tab beside another, a frozen tab, Back, blocked or damaged storage, and killing the browser. A kill lost work that was 10 seconds old and kept work that was 70, as README.md says.
- Eighteen kinds of output near the limit, of which the slowest step took 8 seconds. Also pasted control characters, double clicks in dialogs and menus, six Undos, and 60 exercises and 300 replaced files on a phone's screen.

I found no wrong pass or fail, apart from the first two questions below. I tried no other browser, and no real chat app.

### Bugs, worst first

**1. A busy tab erases what another tab has just saved, with no warning.**

- Input: open two tabs, on different exercises. The first expects the numbers 1 to 10,000, one to a line, and has 30 students who each print them with a different number of spaces at the end. In the second, fill in **Add student**. Flip four switches in the first, half a second apart, and four seconds later choose **Save** in the second.
- Right: the student stays, since the first tab never touched that exercise. The page says "Your work is saved", and two idle tabs do keep each other's changes.
- Seen: the student is listed and marked, and then vanishes when the first tab catches up, about ten seconds later. Neither tab warns, and a reload doesn't bring them back. It happened in all seven tries, including one with two switches and one with a word typed in the expected output. The student stayed when I saved after the first tab had caught up.

**2. The message's brackets put a number or an Arabic word in the wrong order.**

- Input: expect `المجموع 1,250`, and print `المجموع 1,350`.
- Right: the quoted numbers read `1,350` and `1,250`, as they do in the close-up and in Both outputs. README.md says that the brackets go round a whole number so that it isn't drawn in the wrong order, and the student gets only this message.
- Seen: in both languages, the expected number is drawn from the left as `⟦250⟧,1`, and the student's likewise. The same goes for `١٬٢٥٠`. After an Arabic word, `12:30` is drawn as `⟦30⟧:12`, `8/1/2027` as `2027/⟦1⟧/8`, and a student's `12,5` for `12.5` as `5⟦,⟧12`.
- Also seen, in the English message: with `Name: احمد` for `Name: أحمد`, the name's first letter is drawn at its far end, so it reads as the last. With `٠ ٢ ٣ ٤` for `١ ٢ ٣ ٤`, the expected digits are drawn in the order 1, 4, 3, 2.

**3. The close-up of a missing Arabic line reads backward.**

- Input: expect `مرحبا` and then `مع السلامة`, and print only the first line.
- Right: character 1 is the rightmost cell. README.md says that the close-up of an Arabic line runs from the right, and the ticket calls words that read backward a fault.
- Seen: it runs from the left. It does so too if the student printed nothing, or `Hello` for an Arabic line, or `CM` for the `cm` at the end of one. The other way round, expect `Total is 12` and then `شكرا`, and print only the second: the missing English line is drawn as `12␣is␣Total`.

**4. A student who leaves out the last value on a line is told to check their spaces.**

- Input: allow nothing, expect `1 2 3 4 5`, and print `1 2 3 4`. Or print `Total:` for `Total: 12`.
- Right: the message says that the `5` is missing, as it does with Spacing on, or at least doesn't blame spacing. The page itself says that no allowance would help. README.md calls tips guesses, but this one sends a common mistake the wrong way.
- Seen: `expected a space, but found the end of the line`, and "Tip: check the spaces in your strings". There's no "also a difference in the answer itself", and the `5` shows only in the quoted line.

### For the owner to decide

- **Should Spacing excuse a word that's joined to a number?** It passes `Room12` for `Room 12`, and `A 1` for `A1`. README.md's table says that it doesn't overlook "split or joined words and numbers", which can be read either way.
- **A lone CR becomes a new line in the student form.** A file with `Sum: 12‹CR›Done` is Wrong for those two lines. Type a letter in it, delete the letter and save, and it's Exact. Pasting does the same, so `‹CR›‹CR›‹LF›` is marked as an extra blank line. README.md calls a lone CR a hidden mark.
- **Should Cancel on "Replace earlier output?" drop the other files too?** I dropped three files, of which one would replace an output. The question named only that student, and after Cancel neither new student was added, with no notice.
- **Names that look the same can be two students.** With Amal Haddad in the class, `amal__haddad.2.txt` added another, as did a no-break space in place of the underscores. `amal_haddad.2.txt.txt`, which is easy to make on Windows, added "amal haddad.2.txt" with an output for test 1.
