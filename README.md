# Expected Output Marking Aid

A page for mentors whose students fail automatic checks over details that they can't see. It compares each student's printed output with the expected one, finds the fewest allowances that would reconcile them, and shows the first difference that remains.

It's written in Stet, whose pages are experimental, and has only been tried in Chromium. It has no server, and keeps its exercises in the browser.

    stet run --watch    # serves the page, with Node 22.15 or later
    stet test           # the page tests need Chromium
    stet prove
    stet release        # writes the site to site/dist

## Using it

The page opens on an invented class. To mark your own:

1. Choose **New exercise**, and paste the expected output. **Exercises** can also start one for the same students.
2. Choose **Add student** and paste their output, or drop text files on the class, each named after its student.
3. Switch on the allowances that suit the exercise. Each says how many results it would change.
4. Pick a student to see their difference up close, and **Copy feedback** in English or Arabic.

| Allowance | Overlooks | But not |
|-|-|-|
| Spacing | Spaces, tabs and no-break spaces | Split or joined words and numbers, such as `1 2` for `12` |
| Blank lines | Lines that are empty or only spaces | |
| Hidden marks | Direction marks, zero-width and control characters | |
| Arabic digits | Arabic and Persian digits, and the signs `٫` `٬` `٪` | An Arabic comma |
| Letter case | Capitals | Accents |
| Rounding | Numbers that round alike, with halves away from zero | `007` for `7`, dates such as `8.1.2027`, or lost digits before an exponent |
| Line order | The same lines in another order | A missing or repeated line |

## Its rules

- The same allowances apply to every student in an exercise.
- Ignoring line order never excuses a missing or repeated line.
- Feedback points to the exact line and character in the student's original text, with invisible characters made visible.

The brief leaves these open, so they're decided here:

- CR LF and a last newline never count, since pasting doesn't preserve them. The page says so when they're the only difference.
- Rounding is to as many places as the most precise expected number has, unless the mentor picks from 0 to 10. The search for the fewest allowances uses that setting, and tries no other.
- Characters are Unicode code points, counted from 1 in the order that they were printed, so a hidden mark or a vowel sign counts as one.
- A missing line is placed where it belongs, or just after the last line if order is ignored.
- Feedback puts brackets round the character. On a line with Arabic in it, they go round a whole number, which would otherwise be drawn in the wrong order.
- A student isn't marked until both outputs are there. Names in a class have to differ by more than case.
- Files may be UTF-8, whose byte order mark counts as a hidden mark, or UTF-16 as PowerShell writes it.

## What's proved, and what's only tested

Each output is first read into lines of words, numbers and other characters. **That reading is only tested,** and it includes rounding, digit forms, case and which characters are hidden. Given what it reads, these are proved, for calls that return:

- Each student who has been marked passes exactly when their output matches under the exercise's one set of allowances.
- In any match, each line occurs equally often in both outputs, once the allowances are applied. A line with a word, a number or a symbol is never skipped. Unless blank lines are allowed, both outputs have the same number of lines.
- Allowing more never fails an output that passed.
- The fewest allowances that the search finds do reconcile the outputs, and no smaller combination does. It finds none only if none of the 128 combinations would do.
- A first difference is found exactly when the outputs don't match.

The rest is only tested: which line and character that difference is at, the feedback, what the page suggests adding, the counts on the switches, saving, files and all that's drawn. Places are checked by examples, and against the raw text of generated outputs. When several lines are wrong, which expected line a student was aiming at is a guess, but it never affects the mark.

The Arabic feedback hasn't been read by a native speaker. On the machine where it was built, remarking 40 students took about a quarter of a second at 100 lines each, and one to two seconds at 1,000.

## The code

In site/src, rules/ does the marking and feedback/ writes the messages, and neither has vars or views. desk.stet holds the state, and views/ draws it.

It uses Stet's look, data table, code field, uploads, icons, dialog, toasts, tabs and menus. It leaves out extra/diff_view, which does its own comparing and so would mark differences that are allowed. It also leaves out code_view's read-only `Code` and `Lines`, which mark whole lines, and not one character.
