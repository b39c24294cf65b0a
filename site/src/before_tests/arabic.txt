مرحبًا Amal،
التمرين: Market receipt (example)

بقي القليل! الاختلاف في طريقة الطباعة فقط.

السطر 4، الحرف 8: المتوقع "7"، لكن الموجود علامة اتجاه مخفية من اليمين إلى اليسار (U+200F).
السطر المطبوع:
Total:␣⟦‹RLM›⟧٧٫٤٥␣JOD
السطر المتوقع:
Total:␣⟦7⟧.45␣JOD
نصيحة: تأتي الرموز المخفية غالبًا مع النص المنسوخ. يُرجى حذفه وكتابته من جديد.

موضع الاختلاف داخل ⟦ ⟧. كل ␣ تعني مسافة.

----------

مرحبًا Bashir،
التمرين: Market receipt (example)

الناتج مطابق للناتج المتوقع. عمل رائع!

----------

مرحبًا Dalia،
التمرين: Market receipt (example)

الناتج مقبول. عمل رائع! لكن الفحص الآلي الصارم سيتوقف هنا:

السطر 1، الحرف 16: المتوقع نهاية السطر، لكن الموجود مسافة.
السطر المطبوع:
Bread␣x␣4:␣1.40⟦␣⟧
السطر المتوقع:
Bread␣x␣4:␣1.40⟦⟧
نصيحة: يُرجى مراجعة المسافات داخل النصوص، والمسافات التي يضيفها أمر الطباعة بين القيم.

موضع الاختلاف داخل ⟦ ⟧. كل ␣ تعني مسافة.

----------

مرحبًا Hamza،
التمرين: Market receipt (example)

بقي القليل! الاختلاف في طريقة الطباعة فقط.

السطر 1، الحرف 15: المتوقع "0"، لكن الموجود نهاية السطر.
السطر المطبوع:
Bread␣x␣4:␣1.4⟦⟧
السطر المتوقع:
Bread␣x␣4:␣1.4⟦0⟧
نصيحة: يُرجى طباعة العدد بنفس عدد المنازل العشرية المتوقع.

موضع الاختلاف داخل ⟦ ⟧. كل ␣ تعني مسافة.

----------

مرحبًا Idris،
التمرين: Market receipt (example)

بقي القليل! الاختلاف في طريقة الطباعة فقط.

السطر 1، الحرف 1: ترتيب الأسطر مختلف. مكان السطر 2 هنا.
السطر المطبوع:
⟦O⟧lives␣x␣1:␣2.75
السطر المتوقع:
⟦B⟧read␣x␣4:␣1.40

موضع الاختلاف داخل ⟦ ⟧. كل ␣ تعني مسافة.

----------

مرحبًا Maryam،
التمرين: Market receipt (example)

بقي القليل! الاختلاف في طريقة الطباعة فقط.

السطر 1، الحرف 9: المتوقع "4"، لكن الموجود الرقم المشرقي "٤" (U+0664).
السطر المطبوع:
Bread␣x␣⟦٤⟧:␣١٫٤٠
السطر المتوقع:
Bread␣x␣⟦4⟧:␣1.40
نصيحة: يُرجى التأكد من لغة لوحة المفاتيح. الحاسوب يعتبر 123 و ١٢٣ نصين مختلفين.

موضع الاختلاف داخل ⟦ ⟧. كل ␣ تعني مسافة.

----------

مرحبًا Nour،
التمرين: Market receipt (example)

الناتج غير مطابق بعد.

السطر 1، الحرف 1: المتوقع "B"، لكن الموجود "b".
السطر المطبوع:
⟦b⟧read␣x␣4:␣1.40
السطر المتوقع:
⟦B⟧read␣x␣4:␣1.40
نصيحة: الحاسوب يفرّق بين الحروف الكبيرة والصغيرة.

يوجد أيضًا اختلاف في الإجابة نفسها.

السطر 4، الحرف 10: المتوقع "4"، لكن الموجود "5".
السطر المطبوع:
Total:␣7.⟦5⟧4␣JOD
السطر المتوقع:
Total:␣7.⟦4⟧5␣JOD

موضع الاختلاف داخل ⟦ ⟧. كل ␣ تعني مسافة.

----------

مرحبًا Yusuf،
التمرين: Market receipt (example)

الناتج غير مطابق بعد.

السطر 4، الحرف 1: هذا السطر تكرار زائد للسطر 3.
السطر المطبوع:
⟦Z⟧a'atar␣x␣3:␣3.30

موضع الاختلاف داخل ⟦ ⟧. كل ␣ تعني مسافة.