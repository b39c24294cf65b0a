# Expected Output Marking Aid

A page for mentors whose students fail automatic checks over details that they can't see. It compares each student's printed output with the expected one, on up to ten tests, finds the fewest allowances that would reconcile them, and shows the first difference that remains.

It's written in Stet, whose pages are experimental, and has only been tried in Chromium. It has no server, and keeps its exercises in the browser.

    stet run --watch    # serves the page, with Node 22.15 or later
    stet test           # the page tests need Chromium
    stet test --scripts # also has Chromium draw the messages' quotes
    stet prove
    stet release        # writes the site to site/dist
    slow/busy_tab.mjs   # after `stet build`, saves in one real tab while another is busy
    slow/tight_room.mjs # the same, with the storage nearly full

## Using it

The page opens on an invented class. To mark your own:

1. Choose **New exercise**, and paste the expected output. Choose **Add test** for each further input. **Exercises** can also start one for the same students.
2. Choose **Add student** and paste their outputs, or drop text files on the class, each named after its student and test, as in `amal_haddad.2.txt`.
3. If the programs ask for their input, list their **Prompts to skip**. Switch on the allowances that suit the exercise. Each says how many results it would change.
4. Pick a student to see their difference up close, and **Copy feedback** in English or Arabic.

| Allowance | Overlooks | But not |
|-|-|-|
| Spacing | Spaces, tabs and no-break spaces | A split word or number, or two that are joined, such as `1 2` for `12`, or a few gaps beside a minus or an exponent (see below) |
| Blank lines | Lines that are empty or only spaces | |
| Hidden marks | Direction marks, zero-width and control characters | One that's left out of a prompt in which it's listed |
| Arabic digits | Arabic and Persian digits, and the signs `٫` `٬` `٪` | An Arabic comma |
| Letter case | Capitals | Accents |
| Rounding | Numbers that round alike, with halves away from zero | `007` for `7`, dates such as `8.1.2027`, or lost digits before an exponent |
| Line order | The same lines in another order | A missing or repeated line |

## Its rules

- The same allowances apply to every student in an exercise.
- Ignoring line order never excuses a missing or repeated line.
- Feedback points to the exact line and character in the student's original text, with invisible characters made visible.
- A student passes only if every test that counts passes, under the exercise's one set of allowances.
- Work that's saved in one exercise is never lost by a change to another, in any tab.
- An output is only ever marked against, and quoted for, the test that it was given for, even if another tab removes tests meanwhile.
- Adding, editing or removing a test never changes another test's result.
- Nothing is skipped but the listed prompts, and the line endings of lines that hold only those.
- With no prompts listed, marks and feedback are just as they were before there were prompts.

Beyond the brief:

- CR LF and a last newline never count, since pasting doesn't preserve them. When they're the only difference, just the mentor gets a note, since a warning to the student would often be false.
- Rounding is to as many places as the test's most precise expected number has, unless the mentor picks from 0 to 10. If no expected number is written with decimals, Auto uses 10 places and reads "Auto: same value", so it excuses `7.0` for `7`, but not `7.4`. It reads "Auto: by test" if the tests that count differ in this. The search for the fewest allowances uses that setting, and tries no other.
- Characters are Unicode code points, counted from 1 in the order that they were printed, so a hidden mark or a vowel sign counts as one.
- Spacing excuses a gap between a word and a number, so `Room12` passes for `Room 12`, and `A 1` for `A1`.
- With Hidden marks allowed, a mark anywhere inside a line changes no pass or fail. The exception is one that's listed in a prompt, which has to be printed for that prompt to be skipped. A mark after the last newline makes an extra blank line, so it needs Blank lines too. A lone CR is a hidden mark, so `1‹CR›2` can pass for `12`.
- Rounding excuses `x -0.0` for `x 0.0`, at a cost to Spacing. That doesn't excuse a gap that decides whether a minus is the sign of a zero, as in `a-0.0` for `a -0.0`, or whether a number is rounded, as in `1.239 e9` for `1.239e9` at 2 places. Otherwise, with Rounding too, `5 - 0.0` would pass for `5 0.0`. Which numbers those are depends on the decimal places, even while Rounding is off: with "0 places" picked, `x-0.4` fails for `x -0.4`.
- A number is digits, with single points between them. A comma, a row of dots or an exponent's `e` ends it.
- Rounding drops the point of a whole number, so it excuses both `٥.٠` and `٥٫٠` for `٥`, and for each other.
- Characters that a font may leave blank, such as the empty Braille cell and private or unassigned ones, are shown by their code. Unless they're spaces or hidden marks, no allowance excuses them.
- If a line's last value is missing or extra, the first difference is the space before it. The message goes on to name the value, and has no tip on spaces. But if either line would match another one in a different order, the second difference is one that Line order wouldn't excuse.
- A missing line is placed where it belongs, or just after the last line if order is ignored.
- Feedback puts brackets round the character or, on a line with Arabic in it, round its whole number, if that has at most 81 characters. It quotes up to 40 more on each side. A quote has no hidden marks.
- A quoted line is drawn in the order that it has without brackets. Where they would change that, they take in as few whole words as will keep it, as in `Name:␣⟦أحمد⟧`.
- Both strips of a close-up run from the right if the expected line's first letter is Arabic, and otherwise from the left. If there's no expected line, or it has no letter, the printed line decides. A missing line has no printed one. Numbers read from the left, and a stretch of words in the other script reads in its own direction.
- A test isn't marked until both outputs are there. Names in a class have to differ by more than case and hidden marks. Ones that differ in their inner spaces, as with a double or no-break space, are two students, though they look alike.
- A form or a file replaces an output only if it's still the one that the mentor saw. If a removed student's name has been taken, Undo brings them back with a number after it.
- Escape and leaving the page ask first if the student form has changes. If the browser can't save, the page says so until it can, and asks before it's left. It saves as soon as any tab makes room.
- If two tabs change one exercise at the same moment, the later save is kept, whole. A change that's waiting for room is dropped if another tab deletes its exercise.
- An exercise that can't be read is left in storage, with a warning, and the others open as usual.
- A drop's left-out files get one notice, with each reason once and its files named. It comes after any question about replacing, whatever the answer, and stays until it's closed.
- Files may be UTF-8, whose byte order mark counts as a hidden mark, or UTF-16 as PowerShell writes it.

### Tests

An exercise has 1 to 10 tests, numbered in order. Each has an expected output and an optional input, which is never compared. An input of over 1,000 characters stays in its field, and isn't saved. A test with no expected output doesn't count, but keeps its number and its outputs. Removing a test asks first, drops its outputs and renumbers the rest. The only test can't be removed.

A student's result is the first of these that applies:

1. Not marked, if none of their tests is marked.
2. Wrong, if any test is.
3. Incomplete, if any test lacks their output.
4. Near miss, if any test is.
5. Accepted, if any test is.
6. Exact.

- Their fewest allowances are the smallest single combination that reconciles all their tests, and suggested additions work likewise. An Incomplete student gets neither. The tally and the switches count students, by this result.
- Picking a student shows the first marked test that they fail, or else the first that needs an allowance. It doesn't change which expected output is showing.
- A student gets one message, with their verdict and how many tests passed. It takes each failed test in order, with its number, input and difference, and names any that lacks an output. An Accepted student hears only of the first overlooked difference. If only test 1 counts, and it has no input, the message doesn't mention tests.
- **Save and next** goes to the next student who lacks an output for a test that counts, or for any test while none counts.
- `amal_haddad.2.txt` is for test 2. The number comes just before the extension, and may be in Arabic digits. A file with none is for the test whose expected output was showing when it was dropped. If its test doesn't exist, a file is left out and named. A drop asks once about replacing, and Cancel there leaves out all its files, even those that would replace nothing, with no notice.
- Only a file's last extension is taken off. So `omar.2` has no number, and goes to the test that's showing, and `amal_haddad.2.txt.txt` adds a student called "amal haddad.2.txt".
- If another tab removes a test, an open form still saves the other outputs to their own tests. It keeps a new output for the removed test, and can't be saved until that's cleared.
- Undo brings back a student's outputs for the tests that remain. An exercise for the same students starts with one empty test, and one that was saved before there were tests opens with one.

### Prompts

An exercise has one list of prompts to skip, for all its tests, and starts with none. The list isn't an allowance, and has no switch. It holds up to 20 prompts of up to 100 characters, one to a line. An entry that's empty, or only spaces and hidden marks, is ignored. A list that's over a limit stays in its field with a message, and the last one that fitted stays saved and marks the class.

- A listed prompt at the start of a student's line is skipped, and so is any that comes straight after it. Where several fit, the longest is taken.
- Each of its characters has to be printed just as it's listed, whatever is allowed. That includes its case, its spaces and any hidden mark that's listed in it.
- Any other hidden mark before or inside a prompt, such as a file's byte order mark, doesn't stop the prompt from being skipped. The mark itself is left, so it needs Hidden marks. On a line that otherwise holds only prompts, it's marked with the next line that's left, or else the last, so it doesn't need Blank lines too. It can then match one that's expected there: `Enter a: ‹RLM›` and then `Sum: 12` passes for `‹RLM›Sum: 12` with no allowance.
- A line that holds only prompts is skipped whole. One that was printed empty, or has a space left over, is still a blank line.
- A test doesn't use a prompt that starts a line of its own expected output.
- What's left is marked as any output is, and decides the fewest allowances.
- Lines and characters are still counted, and quoted, with the prompts in them. An extra, missing or misplaced line is placed just after the prompts that start it, and a line that's missing at the end comes after the last that was printed.
- An output that passes with a prompt skipped is Accepted, never Exact. The student's message then has one tip, that an automatic check counts prompts as output, even if they fail another test. An output that fails brings no such tip.
- A skipped prompt isn't an overlooked difference, so a test that needs an allowance is shown and reported ahead of one that only has prompts.
- If any of an Accepted student's prompts was skipped, in any test, their message doesn't say that a strict check would stop at the overlooked difference.

### Outputs that are too long

An output may have at most 100,000 characters, with each CR and LF counting as one. A longer one is refused whole, and never cut short. The browser turns a pasted CR LF into LF before it's counted.

- A file is left out and named, and the others open as usual. Only the first 400 KB of a larger one are read, to tell a long output from a file that isn't text.
- The student form keeps the text, and can't be saved until it's shortened.
- The expected output's field keeps the text, whatever another tab saves there, until a reload, or a change of exercise or test. Meanwhile the last one that fitted stays saved, and marks the class.
- A longer output that was saved before the limit still opens and is marked, and its student can be renamed, removed and brought back by Undo. An edit to its text is saved only once it fits.

## Its limits

- Anything typed after a prompt isn't skipped. Output that's copied from a terminal, such as `Enter a: 5`, keeps its `5`, and a prompt after that is no longer at the start of the line. If the test expects `5`, that output is Accepted, though the program printed no answer.
- A listed prompt can fail an output that an allowance would excuse. With `name: ` listed and Letter case on, `name: Amal` is Wrong for `Name: Amal`.
- A hidden mark after a closing prompt can be reported ahead of a mistake in the last line. With `Sum: 1` and then `Press Enter to exit‹RLM›`, for `Sum: 12`, the first difference is the mark on line 2, and the missing `2` only comes second.
- A skipped Arabic prompt makes a close-up run from the right if the expected line has no letter.
- A field turns a lone CR into a new line. So pasting such an output, or editing one that came from a file, can change its result.
- No other way of writing a number is read. Rounding excuses none of `-0` or `5.55e-17` for `0`, `.250` for `.25`, or `1,999.999` for `2,000.00`. Spacing does excuse `1, 250` for `1,250`, and `1.5 e9` for `1.5e9`.
- In a close-up, a stretch in the other script runs from its first letter to its last word or number, and nothing else turns with it. So in a strip that runs from the right, `5 big cats!` is drawn as `!big cats 5`. A phrase inside such a stretch splits it in two, brackets aren't mirrored, and direction marks are shown but not obeyed. The numbers under the cells always give the printed order.
- A quote keeps its order where each line takes the direction of its first letter, as on this page. No chat app has been tried, and one that gives a whole message one direction may draw it differently.
- There's no export or backup. The browser's storage holds about 5 MB for all exercises together, so some 50 outputs at the limit would fill it. It can lose the last minute of work if the browser is killed.
- "The same moment" lasts as long as a tab is busy marking, which can be ten seconds or more, or has a change to that exercise that it couldn't save. Its save then replaces whatever another tab has saved in that exercise meanwhile, with no warning, and a busy tab's can bring back one that was deleted. So work on an exercise in one tab at a time.
- If two tabs take the last of the room at the same moment, Chromium undoes the later save. That tab warns about a second later, and tries again. Chromium was then seen to go on refusing a large exercise, and to give it to new tabs as unreadable, until it was restarted.
- A tab that still runs an earlier version of the page can't read what this one saves, and shows the example class. What it saves may be ignored, and one from before there were prompts drops any lists of them that it does see. Reload such a tab before changing anything there.
- A field is slow with a huge paste in it: 400,000 lines took about ten seconds to show. As a file, they're refused at once.
- **Both outputs** freezes the page on a very long line of hidden marks. A file of 100,000 NUL bytes took over a minute.

## What's proved, and what's only tested

The proofs are about calls that return. That marking never panics is only tested.

### Reading

Each output is first read into lines of tokens: words, numbers and single other characters. These are proved:

- Every line is there, in order, with all its characters but its line ending.
- A line's tokens cover it from start to end, with no gap or overlap, and each holds the visible characters at its recorded place, with any digits in Western form. A token that an allowance can drop is just one space, hidden mark or minus.

**Only tested:** where a word or a number ends, rounding, which minus is the sign of a zero, and how case, digit forms and marks inside a token are recorded. So it's only tested that each allowance overlooks just what the table says, and that only identical lines match with none. Which characters are spaces, hidden or alike is tested on every code point. An allowed hidden mark is tried at every place in thousands of short lines, and at random in whole outputs.

### Skipping prompts

These are proved:

- A list is refused just when it has over 20 prompts or one over 100 characters. Otherwise all its entries are kept.
- A test uses every listed prompt but those that start one of its expected lines. So nothing is skipped in an output that has only expected lines.
- Only those prompts are skipped, back to back from the start of a line, and the longest first. None is missed there if it's printed just as listed.
- Every other character is left to be marked. That includes the hidden marks in a prompt that wasn't printed just as listed.
- A line is only dropped if it has prompts and nothing else visible.
- With no prompts listed, the whole output is marked. If one is skipped, what's left is marked, with Accepted in place of Exact.

**Only tested:** that what's left of a line stays on that line, in order and with nothing doubled. So it isn't proved that skipping never joins two lines. A test compares skipping with a simpler version, on thousands of short outputs. Also only tested are splitting the list into entries, leaving out the blank ones, recognizing a prompt that has hidden marks in it, and which line gets the marks from a dropped one.

### Marking

From here on, a student's output means what's left once its prompts are skipped. Taking the tokens as right, these are proved:

- Each output is marked against its own test, by the exercise's one set of allowances, list of prompts and choice of places, and nothing else affects its mark. A mark that's kept to save time is the one that marking afresh would give.
- An output is Exact if it matches with no allowances and no prompt was skipped, or else Accepted if it matches with the exercise's, Near miss if some other combination would do, and Wrong if none of the 128 would. It's unmarked just when the output is lacking.
- A student passes just when some test counts, and they have a matching output for every one that does. Their result follows the six steps above.
- In any match, each line occurs equally often in both outputs, once the allowances are applied. No allowance drops a line that has a word, a number or a symbol. Unless blank lines are allowed, both outputs have the same number of lines.
- Allowing more never fails an output that passed.
- The fewest allowances for a student do reconcile all their tests at once, and no smaller combination does. The same goes for those that are suggested as additions.
- Saving a student never gives two the same name, and while names differ, feedback looks up the student's own output for the test that it's given.
- Saving a student replaces only the one that was being edited, and only if they haven't changed meanwhile. It refuses an output for a test that's gone.
- Putting a removed student back restores their outputs for the tests that remain, and keeps everyone else.
- Saving a file's output keeps everyone's outputs for the other tests.
- Adding, editing or removing a test leaves the other tests, their outputs and the allowances as they were. Removing one drops its outputs, and the only one is never removed.

That an exercise has 1 to 10 tests, each with an id of its own and an input that fits, and a list of prompts that fits, is checked whenever one is read or changed.

**Only tested:** which names count as the same, that the form and the files name the right student and test, the automatic decimal places, and adding up the tests passed and the counts on the switches. A form, a drop, an Undo and a removal are each tried with a test removed partway through. That Auto excuses just the same value for a whole number is tested against arithmetic, with drawn numbers and allowances.

### The limit on length

These are proved:

- Saving a student never adds an output that's over the limit, not even a second copy of an old one. A refusal leaves the exercise as it was, and outputs that fit are only refused if the name is taken or a test is gone.
- Reading a file never gives an output that's over the limit.

**Only tested:** the limit on the expected output, that a file which fits is read whole, that an old long output can be renamed, and that the page has no way round these checks. Files, the form and the expected output's field are each tried at the limit and one past it.

### The place of a difference

Taking the tokens as right, these are proved of the difference that's reported for a test, under any allowances. For an accepted output, that's the first difference with no allowances.

- There's a difference exactly when the outputs don't match.
- Its line is the first that couldn't be part of a matching output, after those above it, or else it's just past the end. The expected line beside it is the first that's unmatched or, if order is ignored, one that was printed too seldom. A line that's called a copy does match the earlier line that's named.
- In a changed line, the character is the first that differs, counting from the first tokens that differ. It's never an allowed hidden mark, and unless a line has ended, the two characters differ by more than an allowed case or digit form.
- A second difference, which the page says no allowance would excuse, remains with all of them on: its printed line is there too often, and its expected line too seldom.
- If prompts were skipped and the student printed a wrong character, the place that's reported holds that character in the original.
- Feedback looks up a line of the original just as the marking reads it. The span that's chosen for its brackets includes that character. It only takes in more for a number on a line with Arabic in it, or if the page works out that the brackets would change the order of the line. That it works this out as a browser does, and cutting the quote to length, are only tested, on a thousand quotes drawn by Chromium.

**The proof of the character says less** at a minus, and between numbers that round alike when Rounding is on. There it doesn't say that the character is the first, but only that it's past every word, number and symbol that matched. Tests pin it down, with examples and with mistakes planted at known places among excused slips.

**With prompts skipped, "first" means first in what's left.** A hidden mark from a dropped line is marked with another line, so it can be reported ahead of a mistake above it. The line and character numbers of a missing, extra, repeated or misplaced line, or of a line that ends too soon, are then only tested.

**Only tested:** whether a wrong line is called changed, missing, extra or misplaced, and which line the student was aiming at. Those are guesses, and never affect the mark. So too the tips, whether a missing line is said to have been printed elsewhere, and when a second difference is shown.

### Feedback and the page

The messages, files and all that's drawn are only tested, including which tests a message reports and which one is shown first. So is keeping work in the browser's storage. It's proved that, in a tab's own memory, storing one changed exercise leaves the others as they were, and that a change which is waiting outlasts other tabs' saves, unless one deletes its exercise. That both tabs' work then reaches the storage is tested, for each pair of a change, a deletion and a new exercise, with the storage full, and with a save that the browser undoes. The example class, as it was saved before there were tests, is tested to get the same messages as it did then, but for one pair of brackets that takes in more. Each space, control and ignorable character in Unicode's own lists is tested to get a visible stand-in in both languages, as are the few others that Chromium was seen to draw blank.

The Arabic feedback hasn't been read by a native speaker. On the machine where it was built, a letter typed in an expected output took 0.1 to 0.15 seconds with 40 students at 100 lines each, whether there was one test or ten. A letter typed in the list of prompts took 0.2 to 0.4 seconds with ten. Opening the page or flipping a switch marks every test again, which took about a second with ten.

## The code

In site/src, rules/ does the marking and feedback/ writes the messages, and neither has vars or views. rules/skipping.stet skips the prompts, rules/marking.stet marks one test, and rules/standing.stet sums up a student's tests. rules/exactness.stet defines the exact place of a difference, for the claims. feedback/bidi.stet works out the order in which mixed text is drawn. desk.stet holds the state, and views/ draws it.

keeping.stet saves each exercise under a key of its own, and rules/shelf.stet tracks what's stored and what's waiting. Exercises that were saved together, under the key `workbook`, are moved out as the page opens. If the storage is too full for that, each moves when it's first changed.

It uses Stet's look, data table, uploads, icons, dialog, toasts, tabs and menus. It leaves out extra/diff_view, which does its own comparing and so would mark differences that are allowed. It also leaves out code_view's read-only `Code` and `Lines`, which mark whole lines, and not one character, and its `CodeField`, in which Tab and Enter type spaces that would be marked. The exercises aren't in `storage.records`, since the earlier ones are in local storage, and deleting one of those would make no room there.
