Hello Amal,
Exercise: Market receipt (example)

Nearly there! Your answer differs only in how it is printed.

Line 4, character 8: expected "7", but found a hidden right-to-left mark (U+200F).
Your line:
Total:␣⟦‹RLM›⟧٧٫٤٥␣JOD
Expected:
Total:␣⟦7⟧.45␣JOD
Tip: hidden marks often come with copied text. Delete that text and type it again.

The place is inside ⟦ ⟧. Each ␣ is a space.

----------

Hello Bashir,
Exercise: Market receipt (example)

Your output matches the expected output. Well done!

----------

Hello Dalia,
Exercise: Market receipt (example)

Your output is accepted. Well done! A strict automatic check would still stop here:

Line 1, character 16: expected the end of the line, but found a space.
Your line:
Bread␣x␣4:␣1.40⟦␣⟧
Expected:
Bread␣x␣4:␣1.40⟦⟧
Tip: check the spaces in your strings, and any that print adds between values.

The place is inside ⟦ ⟧. Each ␣ is a space.

----------

Hello Hamza,
Exercise: Market receipt (example)

Nearly there! Your answer differs only in how it is printed.

Line 1, character 15: expected "0", but found the end of the line.
Your line:
Bread␣x␣4:␣1.4⟦⟧
Expected:
Bread␣x␣4:␣1.4⟦0⟧
Tip: print the number with the same decimal places as the expected one.

The place is inside ⟦ ⟧. Each ␣ is a space.

----------

Hello Idris,
Exercise: Market receipt (example)

Nearly there! Your answer differs only in how it is printed.

Line 1, character 1: the lines are out of order. Your line 2 belongs here.
Your line:
⟦O⟧lives␣x␣1:␣2.75
Expected:
⟦B⟧read␣x␣4:␣1.40

The place is inside ⟦ ⟧. Each ␣ is a space.

----------

Hello Maryam,
Exercise: Market receipt (example)

Nearly there! Your answer differs only in how it is printed.

Line 1, character 9: expected "4", but found the Arabic digit "٤" (U+0664).
Your line:
Bread␣x␣⟦٤⟧:␣١٫٤٠
Expected:
Bread␣x␣⟦4⟧:␣1.40
Tip: check your keyboard language. A computer reads 123 and ١٢٣ as different text.

The place is inside ⟦ ⟧. Each ␣ is a space.

----------

Hello Nour,
Exercise: Market receipt (example)

Your output does not match yet.

Line 1, character 1: expected "B", but found "b".
Your line:
⟦b⟧read␣x␣4:␣1.40
Expected:
⟦B⟧read␣x␣4:␣1.40
Tip: a computer reads capital and small letters as different text.

There is also a difference in the answer itself.

Line 4, character 10: expected "4", but found "5".
Your line:
Total:␣7.⟦5⟧4␣JOD
Expected:
Total:␣7.⟦4⟧5␣JOD

The place is inside ⟦ ⟧. Each ␣ is a space.

----------

Hello Yusuf,
Exercise: Market receipt (example)

Your output does not match yet.

Line 4, character 1: this line is an extra copy of your line 3.
Your line:
⟦Z⟧a'atar␣x␣3:␣3.30

The place is inside ⟦ ⟧. Each ␣ is a space.