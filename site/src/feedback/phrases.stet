// All that feedback can say, in English and in Arabic.
import json { Json }
import unicode
import ../rules/allowances { Allowance }
import ../rules/characters
import ./visible

pub table Language | label: Str {
  english          | "English"
  arabic           | "العربية"
}

pub Language is Json

pub data Phrase { english: Text, arabic: Text }

fn Phrase.new(english: Str, arabic: Str) -> Phrase { Phrase { english, arabic } }

pub fn Phrase.say(self, language: Language) -> Text {
  if language == :arabic { @arabic } else { @english }
}

pub const exact = Phrase(
  "Your output matches the expected output. Well done!",
  "الناتج مطابق للناتج المتوقع. عمل رائع!",
)

pub const nearly = Phrase(
  "Nearly there! Your answer differs only in how it is printed.",
  "بقي القليل! الاختلاف في طريقة الطباعة فقط.",
)

pub const not_yet = Phrase("Your output does not match yet.", "الناتج غير مطابق بعد.")

pub const incomplete = Phrase("Some of your output is still missing.", "بعض النواتج لم تصل بعد.")

pub fn passed(count: Int, total: Int) -> Phrase {
  Phrase(
    "You passed {count} of {total.with_noun("test", "tests")}.",
    "الاختبارات الناجحة: {count} من {total}.",
  )
}

pub fn test_title(number: Int) -> Phrase { Phrase("Test {number}", "الاختبار {number}") }

pub fn lacking(number: Int) -> Phrase {
  Phrase("Test {number} has no output yet.", "لا يوجد ناتج للاختبار {number} بعد.")
}

pub const input = Phrase("Input:", "المدخلات:")

pub const also =
  Phrase("There is also a difference in the answer itself.", "يوجد أيضًا اختلاف في الإجابة نفسها.")

pub const yours = Phrase("Your line:", "السطر المطبوع:")
pub const expected = Phrase("Expected:", "السطر المتوقع:")

pub const legend =
  Phrase("The place is inside ⟦ ⟧. Each ␣ is a space.", "موضع الاختلاف داخل ⟦ ⟧. كل ␣ تعني مسافة.")

pub const missing = Phrase("a line is missing.", "يوجد سطر ناقص.")

pub const missing_copy = Phrase(
  "a line is missing. You printed it, but not enough times.",
  "يوجد سطر ناقص. طُبع هذا السطر مرات أقل من المطلوب.",
)

pub const missing_blank = Phrase("a blank line is missing.", "يوجد سطر فارغ ناقص.")
pub const extra = Phrase("this line is extra.", "هذا السطر زائد.")
pub const extra_blank = Phrase("this blank line is extra.", "هذا السطر الفارغ زائد.")

pub fn greeting(name: Str) -> Phrase { Phrase("Hello {name},", "مرحبًا {name}،") }

pub fn subject(title: Str) -> Phrase { Phrase("Exercise: {title}", "التمرين: {title}") }

pub const accepted = Phrase(
  "Your output is accepted. Well done! A strict automatic check would still stop here:",
  "الناتج مقبول. عمل رائع! لكن الفحص الآلي الصارم سيتوقف هنا:",
)

// A strict check might stop at a prompt first, even in another test.
pub const accepted_with_prompts = Phrase(
  "Your output is accepted. Well done! This difference was overlooked:",
  "الناتج مقبول. عمل رائع! تم التغاضي عن هذا الاختلاف:",
)

// This is for a student whose only difference is their prompts, so there's no place to show.
pub const accepted_plainly =
  Phrase("Your output is accepted. Well done!", "الناتج مقبول. عمل رائع!")

pub const prompts_tip = Phrase(
  "Tip: an automatic check counts prompts as output, so leave out any that the exercise does not ask for.",
  "نصيحة: الفحص الآلي يعتبر رسائل طلب الإدخال جزءًا من الناتج، لذا يُرجى حذف ما لا يطلبه التمرين منها.",
)

pub fn place(line: Int, character: Int) -> Phrase {
  Phrase("Line {line}, character {character}", "السطر {line}، الحرف {character}")
}

pub fn repeated(first: Int) -> Phrase {
  Phrase("this line is an extra copy of your line {first}.", "هذا السطر تكرار زائد للسطر {first}.")
}

pub fn misplaced(due: Int) -> Phrase {
  Phrase(
    "the lines are out of order. Your line {due} belongs here.",
    "ترتيب الأسطر مختلف. مكان السطر {due} هنا.",
  )
}

// None stands for the end of the line.
pub fn changed(printed: Char?, wanted: Char?) -> Phrase {
  (here, due) = (describe(printed), describe(wanted))
  Phrase(
    "expected {due.english}, but found {here.english}.",
    "المتوقع {due.arabic}، لكن الموجود {here.arabic}.",
  )
}

// Anything but plain ASCII gets its code, since it may look just like the character it replaced.
fn describe(character: Char?) -> Phrase {
  c = character else return Phrase("the end of the line", "نهاية السطر")
  code = if c is ' '..='~' | '\t' { "" } else { " ({visible.code(c)})" }
  if visible.known(c) is some(name) { return Phrase("{name.english}{code}", "{name.arabic}{code}") }
  if characters.is_hidden(c) { return Phrase("a hidden character{code}", "رمز مخفي{code}") }
  if characters.is_space(c) { return Phrase("a special space{code}", "مسافة خاصة{code}") }
  if visible.may_be_blank(c) { return Phrase("a special character{code}", "رمز خاص{code}") }

  quoted = if characters.is_accent(c) { "\"◌{c}\"" } else { "\"{c}\"" }
  match characters.numerals_of(c) {
    some(:arabic) => Phrase("the Arabic digit {quoted}{code}", "الرقم المشرقي {quoted}{code}")
    some(:persian) => Phrase("the Persian digit {quoted}{code}", "الرقم الفارسي {quoted}{code}")
    none if is_mirrored(c) => Phrase("{quoted}{code}", "\u{2066}{quoted}\u{2069}{code}")
    else => Phrase("{quoted}{code}", "{quoted}{code}")
  }
}

const mirrored = unicode.property_ranges("Bidi_Mirrored") else panic("it's in Unicode")

// In an Arabic sentence, "<" would be drawn as ">" unless it's set apart as left-to-right text.
fn is_mirrored(c: Char) -> Bool {
  mirrored.chunks(2).any(range => range[0] <= Int(c) <= range[1])
}

pub fn tip(cause: Allowance) -> Phrase? {
  match cause {
    :spacing => Phrase(
      "Tip: check the spaces in your strings, and any that print adds between values.",
      "نصيحة: يُرجى مراجعة المسافات داخل النصوص، والمسافات التي يضيفها أمر الطباعة بين القيم.",
    )
    :hidden_marks => Phrase(
      "Tip: hidden marks often come with copied text. Delete that text and type it again.",
      "نصيحة: تأتي الرموز المخفية غالبًا مع النص المنسوخ. يُرجى حذفه وكتابته من جديد.",
    )
    :digit_forms => Phrase(
      "Tip: check your keyboard language. A computer reads 123 and ١٢٣ as different text.",
      "نصيحة: يُرجى التأكد من لغة لوحة المفاتيح. الحاسوب يعتبر 123 و ١٢٣ نصين مختلفين.",
    )
    :letter_case => Phrase(
      "Tip: a computer reads capital and small letters as different text.",
      "نصيحة: الحاسوب يفرّق بين الحروف الكبيرة والصغيرة.",
    )
    :rounding => Phrase(
      "Tip: print the number with the same decimal places as the expected one.",
      "نصيحة: يُرجى طباعة العدد بنفس عدد المنازل العشرية المتوقع.",
    )
    :blank_lines | :line_order => none
  }
}
