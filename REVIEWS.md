# Reviews

## 2027-01-08, at ecd20f0

I drove the built site in Chromium, with real clicks, typing, file drops and the file chooser.

- The results and fewest allowances of 3,600 random students, each with two tests and some prompts, all agreed with a model that I wrote from the rules.
- By hand: prompts with hidden marks, CRs and each kind of difference, the list at its limits, close-ups of Arabic lines, odd file names and encodings, a drop of 61 files on a phone's screen, and outputs of 100,000 characters.
- Also two tabs, full storage, and Undo after removing a test. I didn't kill the browser, or try any but Chromium.

No pass or fail was wrong by the written rules, apart from the first question below.

### Bugs, worst first

**1. Once a save has failed and another tab saves, the first tab never saves again.**

- Input: fill the storage, with two exercises that each have 26 outputs of 99,000 characters. Open two tabs. In the first, drop one more such file on a third exercise, and the page says that it isn't saved. In the second, just open another exercise. Back in the first, delete a large exercise, as the warning advises, and add a student.
- Right: it saves, now that there's room, as it does with one tab. README.md says that the warning lasts "until it can".
- Seen: the warning stays and nothing is saved, even with both large exercises deleted and the second tab closed. A reload, which does ask first, loses all the work since the failed save. It's the same if the room is made in the second tab.

**2. Both outputs freezes the page on a long line of hidden marks.**

- Input: expect `Sum: 12`, drop a file of 100,000 NUL bytes, such as a C program's empty buffer, and choose **Both outputs**.
- Right: a few seconds at most. The file is within the limit, and marking it takes under a second.
- Seen: 65 and 88 seconds, in two runs. A spinner's `|‹BS›/‹BS›-‹BS›\‹BS›` at that length took 23, and an ordinary line 1 to 5.

**3. A hidden mark after a closing prompt moves the first difference to the wrong line.**

- Input: list `Press Enter to exit`, expect `Sum: 12`, and allow nothing. The student prints `Sum: 1`, and then `Press Enter to exit‹RLM›`.
- Right: line 1, character 7, where the `2` is missing, as it is without the mark. SPEC.md asks for the first difference, at its exact line and character.
- Seen: the class list and the message lead with `Line 2, character 20: expected "2", but found a hidden right-to-left mark`, and quote the prompt against `Sum: 12`. Line 1 only comes second, as a further difference.

**4. A skipped Arabic prompt makes the close-up of an English answer read backward.**

- Input: list `أدخل: `, and expect `Total is 12`. The student prints `أدخل: Total is 13`.
- Right: the English words stay in order, at least in the expected line, which has no Arabic. README.md's rule on a line's first letter permits what's drawn, but the ticket calls words that read backward a fault.
- Seen: both strips run from the right, as `13␣is␣al` and `12␣is␣al`.

### For the owner to decide

README.md names most of these. I tried each one.

- **Should a hidden mark in a listed prompt have to be printed?** List `‹RLM›Enter a: `, as it might be copied from one student's output. With all seven allowances on, `‹RLM›Enter a: Sum: 12` is Accepted, and `Enter a: Sum: 12` is Wrong. README.md says both that it has to be, and that an allowed mark "changes no pass or fail".
- **Should a line of prompts and hidden marks be skipped whole?** The ticket only lets a line's ending go if it holds nothing but prompts. Here its marks join another line, so `Enter a: ‹RLM›` and then `Sum: 12` passes for `‹RLM›Sum: 12` with no allowance. Bug 3 involves such a line too.
- **What's typed after a prompt can pass as the answer.** If a test expects `5`, a terminal's `Enter a: 5` is Accepted, though the program printed no answer.
- **A prompt can fail an output that an allowance would excuse.** With `name: ` listed and Letter case on, `name: Amal` is Wrong for `Name: Amal`.
- **An accepted student can be told the wrong place for a strict check.** With Letter case on, `Enter a: sum: 12` gets "A strict automatic check would still stop here", at character 10. It would stop at the prompt, which only the later tip mentions.
- **Some right numbers are Wrong under every allowance:** `-0` or `5.55e-17` for `0`, `.250` for `.25`, and `1,999.999` for `2,000.00`. The other way round, Spacing passes `1, 250` for `1,250`, and Hidden marks passes `1‹CR›2` for `12`.
- **A file with a number but no extension goes to the test that's showing.** `omar.2` became Omar's output for test 1, with no notice.
- **A tab from before there were prompts erases them.** Flipping a switch there emptied the list in the newer tab, whose Accepted student became Wrong, with no warning in either.
