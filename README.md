# Expected Output Marking Aid

This page is for mentors whose students fail automatic checks over details that they can't see. It compares each student's printed output with the expected one, finds the fewest allowances that would reconcile them, and writes a message about the first difference that remains. It has no server, and keeps its exercises in the browser.

## Rules that always hold

- The same allowances apply to every student in an exercise, and a student passes only if every test that counts passes under them.
- Ignoring line order never excuses a missing or repeated line.
- Feedback points to the exact line and character in the student's original text, with invisible characters made visible.
- An output is only ever marked against, and quoted for, the test that it was given for, even if another tab removes tests meanwhile.
- Adding, editing or removing a test never changes another test's result.
- Nothing is skipped but the listed prompts, and the line endings of lines that hold only those.
- Work that's saved in one exercise is never lost by a change to another, in any tab.

## Running it

The page is written in Stet, whose pages are experimental, and has only been tried in Chromium.

    stet run --watch    # serves the page, with Node 22.15 or later
    stet test           # the page tests need Chromium
    stet test --scripts # also has Chromium draw the messages' quotes
    stet prove
    stet release        # writes the site to site/dist
    slow/busy_tab.mjs   # after `stet build`, saves in one real tab while another is busy
    slow/tight_room.mjs # the same, with the storage nearly full

## Marking a class

The page opens on an invented class. To mark your own:

1. Choose **New exercise**, and paste the expected output. Choose **Add test** for each further input.
2. Choose **Add student** and paste their outputs, or drop text files on the class, each named after its student and test, as in `amal_haddad.2.txt`.
3. If the programs ask for their input, list their **Prompts to skip**.
4. Switch on the allowances that suit the exercise. Each says how many results it would change.
5. Pick a student to see their difference up close, and choose **Copy feedback**, in English or Arabic.

| Allowance | Overlooks | But not |
|-|-|-|
| Spacing | Spaces, tabs and no-break spaces | A split word or number, two that are joined, such as `1 2` for `12`, or a few gaps beside a minus or an exponent |
| Blank lines | Lines that are empty or only spaces | |
| Hidden marks | Direction marks, zero-width and control characters | One that's left out of a prompt in which it's listed |
| Arabic digits | Arabic and Persian digits, and the signs `٫` `٬` `٪` | An Arabic comma |
| Letter case | Capitals | Accents |
| Rounding | Numbers that round alike, with halves away from zero | `007` for `7`, dates such as `8.1.2027`, or lost digits before an exponent |
| Line order | The same lines in another order | A missing or repeated line |

### An example

Choose **New exercise**, and paste `Mean: 2.50` as the expected output. Add these four students, and switch on **Arabic digits**. The last two columns show what the class list then says.

| Name | Output to paste | Result | Fewest allowances |
|-|-|-|-|
| Amal | `Mean: 2.50` | Exact | None needed |
| Bashir | `Mean: ٢٫٥٠` | Accepted | Arabic digits |
| Dalia | `Mean: 2.5` | Near miss | Rounding |
| Nour | `Mean: 2.75` | Wrong | None would help |

Pick Dalia, and **Copy feedback** gives you this message:

    Hello Dalia,

    Nearly there! Your answer differs only in how it is printed.

    Line 1, character 10: expected "0", but found the end of the line.
    Your line:
    Mean:␣2.5⟦⟧
    Expected:
    Mean:␣2.5⟦0⟧
    Tip: print the number with the same decimal places as the expected one.

    The place is inside ⟦ ⟧. Each ␣ is a space.

If you switch on **Rounding** too, Dalia is Accepted, and Nour is still Wrong.

## The rules in detail

### Tests and results

An exercise has 1 to 10 tests, numbered in order. Each has an expected output and an optional input, which is never compared. A test with no expected output doesn't count, but keeps its number and its outputs. Removing a test asks first, drops its outputs and renumbers the rest, and the only test can't be removed. The **Exercises** menu can start an exercise for the same students, which has one empty test.

A test isn't marked until both outputs are there. It's Exact if they match as they are, Accepted if they match with the exercise's allowances, a Near miss if other allowances would do, and otherwise Wrong. A student's result is the first of these that applies:

1. Not marked, if none of their tests is marked.
2. Wrong, if any test is.
3. Incomplete, if any test lacks their output.
4. Near miss, if any test is.
5. Accepted, if any test is.
6. Exact.

The tally and the switches count students by this result. A student's fewest allowances are the smallest single combination that reconciles all their tests, and suggested additions work likewise. An Incomplete student gets neither.

### Lines, spaces and hidden marks

- Characters are Unicode code points, counted from 1 in the order that they were printed, so a hidden mark or a vowel sign counts as one.
- CR LF and a last newline never count, since pasting doesn't preserve them. When they're the only difference, just the mentor gets a note, since a warning to the student would often be false.
- Spacing excuses a gap between a word and a number, so `Room12` passes for `Room 12`, and `A 1` for `A1`.
- With Hidden marks allowed, a mark inside a line changes no pass or fail, unless it's listed in a prompt. A mark after the last newline makes an extra blank line, so it needs Blank lines too. A lone CR is a hidden mark, so `1‹CR›2` can pass for `12`.
- Characters that a font may leave blank, such as the empty Braille cell and private or unassigned ones, are shown by their code. No allowance excuses them, unless they're spaces or hidden marks.

### Numbers

- A number is digits, with single points between them. A comma, a row of dots or an exponent's `e` ends it.
- The mentor may pick from 0 to 10 decimal places, and the search for the fewest allowances tries no other setting. Auto uses as many as the test's most precise expected number has. If none has decimals, Auto uses 10 and reads "Auto: same value", so it excuses `7.0` for `7`, but not `7.4`. It reads "Auto: by test" if the tests that count differ in this.
- Rounding drops the point of a whole number, so it excuses both `٥.٠` and `٥٫٠` for `٥`, and for each other. It also excuses `x -0.0` for `x 0.0`.
- Spacing doesn't excuse a gap that decides whether a minus is the sign of a zero, as in `a-0.0` for `a -0.0`, or else with Rounding too, `5 - 0.0` would pass for `5 0.0`. Nor does it excuse one that decides whether a number is rounded, as in `1.239 e9` for `1.239e9` at 2 places. This depends on the decimal places even while Rounding is off, so with "0 places" picked, `x-0.4` fails for `x -0.4`.

### Prompts

An exercise has one list of prompts for all its tests, which starts empty. The list isn't an allowance, and has no switch. It has one prompt to a line, and an entry that's empty, or only spaces and hidden marks, is ignored.

- A listed prompt at the start of a student's line is skipped, and so is any that comes straight after it. Where several fit, the longest is taken. A test doesn't use a prompt that starts a line of its own expected output.
- A prompt has to be printed just as it's listed, whatever is allowed, with its case, its spaces and any hidden marks. A further hidden mark before or inside it, such as a byte order mark, doesn't stop the skip, but is left to be marked, and so needs Hidden marks.
- A line that holds only prompts is skipped whole, but one that was printed empty, or has a space left over, is still a blank line. Hidden marks on a skipped line go with the next line that's left, or else the last, so they don't need Blank lines too. They can then match marks that are expected there: `Enter a: ‹RLM›` and then `Sum: 12` passes for `‹RLM›Sum: 12` with no allowance.
- What's left is marked as any output is, and decides the fewest allowances. An output that passes with a prompt skipped is Accepted, and never Exact.
- Lines and characters are counted, and quoted, with the prompts in them. An extra, missing or misplaced line is placed just after the prompts that start it, and a line that's missing at the end comes after the last that was printed.

### Messages

- A student gets one message, with their verdict and how many tests passed. It takes each failed test in order, with its number, input and difference, and names any that lacks an output. If only test 1 counts, and it has no input, the message doesn't mention tests.
- An Accepted student hears only of the first overlooked difference. A skipped prompt isn't one, so a test that needs an allowance is shown and reported ahead of one that only has prompts.
- If an output passes with a prompt skipped, the message has one tip, that an automatic check counts prompts as output, even if another test fails. An output that fails brings no such tip. An Accepted student who had any prompt skipped isn't told that a strict check would stop at the overlooked difference.
- A missing line is placed where it belongs, or just after the last line if order is ignored.
- A Wrong output also gets the first difference that no allowance would excuse, unless the difference before it has already blamed that place.
- If a line's last value is missing or extra, the first difference is the space before it. The message goes on to name the value, and has no tip on spaces. But if either line would match another one in a different order, the second difference is one that Line order wouldn't excuse.

### Quotes and close-ups

- A quote has brackets round the character or, on a line with Arabic in it, round its whole number, if that has at most 81 characters. It has up to 40 more on each side, and no hidden marks.
- A quoted line is drawn in the order that it has without brackets. Where they would change that, they take in as few whole words as will keep it, as in `Name:␣⟦أحمد⟧`.
- Picking a student shows the close-up of the first marked test that they fail, or else the first that needs an allowance. It doesn't change which expected output is showing.
- Both strips of a close-up run from the right if the expected line's first letter is Arabic, and otherwise from the left. If there's no expected line, or it has no letter, the printed line decides, prompts and all. A missing line has no printed one, so with no letters it runs from the left.
- In a strip, numbers read from the left, and a stretch of words in the other script reads in its own direction. The numbers under the cells always give the printed order.

### Students and their names

- Names in a class have to differ by more than case and hidden marks. Ones that differ in their inner spaces, as with a double or no-break space, are two students, though they look alike.
- **Save and next** goes to the next student who lacks an output for a test that counts, or for any test while none counts.
- Escape and leaving the page ask first if the student form has changes.
- Undo brings back a removed student, with their outputs for the tests that remain. If their name has been taken, it gets a number after it.

### Files

- A file may be UTF-8, whose byte order mark counts as a hidden mark, or UTF-16 as PowerShell writes it.
- The test's number comes just before the extension, and may be in Arabic digits. A file with none is for the test whose expected output was showing when it was dropped, and a file whose test doesn't exist is left out.
- Only the last extension is taken off. So `omar.2` has no number, and `amal_haddad.2.txt.txt` adds a student called "amal haddad.2.txt".
- A drop asks once about replacing outputs. Cancel leaves out all its files, even those that would replace nothing, and says nothing of them.
- Files that are left out for any other reason get one notice, with each reason once and its files named. It comes after any question, whatever the answer, and stays until it's closed.

### Text that's too long

An output may have 100,000 characters, and an input 1,000. The list may have 20 prompts of 100 characters each. Each CR and LF counts as one, though the browser turns a pasted CR LF into LF first. Anything longer is refused whole, and never cut short.

- An input, an expected output or a list of prompts stays in its field with a message, whatever another tab saves there, until a reload, or until the field is for another exercise or test. The last one that fitted stays saved, and is used meanwhile.
- The student form keeps the text, and can't be saved until it's shortened.
- A file is left out, and the others open as usual. Only the first 400 KB of a larger one are read, to tell a long output from a file that isn't text.

### Saving, and two tabs

- If the browser can't save, the page says so until it can, and asks before it's left. It saves as soon as any tab makes room, unless another tab has deleted that exercise.
- An exercise that can't be read is left in storage, with a warning, and the others open as usual.
- A form or a file replaces an output only if it's still the one that the mentor saw.
- If another tab removes a test, an open form still saves the other outputs to their own tests. It keeps a new output for the removed test, and can't be saved until that's cleared.

### Old data

All that earlier versions saved still opens. Exercises that were saved together, under the key `workbook`, move to keys of their own as the page opens or, if the storage is too full for that, as each is first changed. One from before there were tests opens with one test, and one from before there were prompts opens with none. An output that's over today's limit is still marked, and its student can be renamed, removed and brought back, but an edit to its text is saved only once it fits.

## Its limits

**Numbers.** No other way of writing a number is read. Rounding excuses none of `-0` or `5.55e-17` for `0`, `.250` for `.25`, or `1,999.999` for `2,000.00`. Spacing does excuse `1, 250` for `1,250`, and `1.5 e9` for `1.5e9`.

**Prompts.**

- Anything typed after a prompt isn't skipped. Output that's copied from a terminal, such as `Enter a: 5`, keeps its `5`, and a prompt after that is no longer at the start of the line. If the test expects `5`, that output is Accepted, though the program printed no answer.
- A listed prompt can fail an output that an allowance would excuse. With `name: ` listed and Letter case on, `name: Amal` is Wrong for `Name: Amal`.
- A hidden mark after a closing prompt can be reported ahead of a mistake above it. With `Sum: 1` and then `Press Enter to exit‹RLM›`, for `Sum: 12`, the mark on line 2 comes first, and the missing `2` second.

**Reading direction.**

- In a close-up, a stretch in the other script runs from its first letter to its last word or number, and nothing else turns with it. So in a strip that runs from the right, `5 big cats!` is drawn as `!big cats 5`. A phrase inside such a stretch splits it in two, brackets aren't mirrored, and direction marks are shown but not obeyed.
- A quote keeps its order where each line takes the direction of its first letter, as on this page. No chat app has been tried, and one that gives a whole message one direction may draw it differently.
- No native speaker has read the Arabic feedback.

**Storage and tabs.**

- There's no export or backup. The storage holds about 5 MB for all exercises together, so some 50 outputs at the limit would fill it. It can lose the last minute of work if the browser is killed.
- Work on an exercise in one tab at a time. If two tabs change it at the same moment, the later save is kept, whole and with no warning. That moment lasts as long as a tab has a change that it couldn't save, or is busy marking, which can take ten seconds or more. A busy tab's save can also bring back an exercise that was deleted.
- If two tabs take the last of the room at the same moment, Chromium undoes the later save. That tab warns about a second later, and tries again. Chromium was then seen to go on refusing a large exercise, and to give it to new tabs as unreadable, until it was restarted.
- Reload any tab that still runs an earlier version of the page. It can't read what this one saves, and shows the example class. What it saves may be ignored, and one from before there were prompts drops any lists of them that it does see.

**Pasting and speed.**

- A field turns a lone CR into a new line. So pasting such an output, or editing one that came from a file, can change its result.
- With 40 students and ten tests of 100 lines, opening the page or flipping a switch took about a second. A letter took 0.1 to 0.15 seconds in an expected output, and up to 0.4 in the list of prompts.
- A paste of 400,000 lines took about ten seconds to show, though as a file they're refused at once.
- **Both outputs** freezes the page on a very long line of hidden marks. A file of 100,000 NUL bytes took over a minute.

## What's proved, and what's only tested

A proof covers every input, but only calls that return, so it's only tested that marking never panics.

**Reading an output** turns it into lines of tokens, which are words, numbers and single other characters. It's proved that no line or character is lost, that each token holds the visible characters at its place, and that an allowance can only drop a space, a hidden mark or a minus. Where a word or a number ends, rounding, and how case, digit forms and marks are recorded are only tested. So it's only tested that each allowance overlooks just what the table says, and that only identical lines match with none. The proofs below take the tokens as right.

**Skipping** is proved to take only the prompts that a test uses, back to back from the start of a line and the longest first, and to miss none that's printed just as listed. Every other character is left, and a line is only dropped if it has prompts and nothing else visible. An output that has only expected lines loses nothing. Splitting the list into entries, recognizing a prompt with hidden marks in it, and which line each leftover character goes to are only tested, so it isn't proved that skipping never joins two lines.

**Marking** what's left is proved to do all of this:

- Each output is marked against its own test, by the exercise's allowances, prompts and places, and by nothing else. A mark that's kept to save time is the one that marking afresh would give.
- Each output and each student gets the result that's given under "Tests and results".
- In any match, each line occurs equally often in both outputs, once the allowances are applied. Only Blank lines drops a line, and never one with a word, a number or a symbol.
- Allowing more never fails an output that passed.
- A student's fewest allowances reconcile all their tests at once, and no smaller combination does. The same goes for suggested additions.

Auto's decimal places, and adding up the tests passed and the counts on the switches, are only tested.

**The first difference** is proved to exist just when the outputs don't match, and to be on the first line that couldn't be part of a match. In a changed line, it's at the first character that differs by more than is allowed, counting from the first tokens that differ. At a minus, or between numbers that round alike, it's only proved to be past all that matched. A second difference is proved to remain with every allowance on. Whether a line is called changed, missing, extra or misplaced, which line the student was aiming at, the tips and when a second difference is shown are only tested, and never affect the mark.

With prompts skipped, "first" means first in what's left. It's proved that a wrong character is reported at its place in the original, but any other place is then only tested. A quote's brackets are proved to take in that place, and more only for a number or to keep the line's order. That the page works out this order as a browser does is only tested, on a thousand quotes drawn by Chromium.

**Changing an exercise** is proved to do all of this:

- Saving a student never gives two the same name, and replaces only the one that was being edited, if they haven't changed meanwhile. It's refused, and changes nothing, just when the name is taken, a test is gone or a new output is too long.
- While names differ, feedback looks up the student's own output for the test that it's given.
- Undo restores a student's outputs for the tests that remain, and keeps everyone else.
- A file never gives an output that's too long, and saving it keeps everyone's outputs for the other tests.
- Adding, editing or removing a test leaves the other tests, their outputs and the allowances alone, and the only test is never removed.
- A list of prompts is refused just when it's over a limit.
- In a tab's own memory, storing one exercise leaves the others alone, and a waiting change outlasts other tabs' saves, unless one deletes its exercise.

The limits on tests, inputs and prompts are also checked whenever an exercise is read or changed. Which names count as the same, which student and test a form or a file is for, and the limit on an expected output are only tested.

**The rest is only tested,** including the messages, the stand-ins for invisible characters, all that's drawn, the browser's storage and old data. Two tabs are tried with each pair of a change, a deletion and a new exercise, with the storage full, and with a save that the browser undoes. A test also runs the example above.

## The code

The code is in site/src, and each file's tests are beside it. The first three folders here have no vars or views.

| Where | What it does |
|-|-|
| rules/ | It does the marking. skipping.stet skips the prompts, marking.stet marks one output, sheets.stet marks a class on one test, and standing.stet sums up a student's tests. exactness.stet and fairness.stet define what the claims mean. |
| direction/ | It works out the order in which mixed text is drawn, in a quote and in a close-up. |
| feedback/ | It writes the messages. |
| desk.stet, views/ | The desk holds the page's state, and the views draw it. |
| keeping.stet | It saves each exercise under a key of its own, by entries.stet. rules/shelf.stet tracks what's stored and what's waiting. |
| moving.stet | It moves exercises out of the old workbook. rules/exercise/saved_forms.stet reads their older forms. |

The page uses Stet's look, data table, uploads, icons, dialog, toasts, tabs and menus. It leaves out extra/diff_view, which does its own comparing and so would mark differences that are allowed. It also leaves out code_view's read-only `Code` and `Lines`, which mark whole lines, and not one character, and its `CodeField`, in which Tab and Enter type spaces that would be marked. The exercises aren't in `storage.records`, since the earlier ones are in local storage, and deleting one of those would make no room there.
