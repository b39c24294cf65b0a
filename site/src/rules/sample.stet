// An invented class, for a first visit. Each student has a different slip.
import ./allowances { Allowances }
import ./exercise { Exercise, Student, Test }

const receipt = "Bread x 4: 1.40\nOlives x 1: 2.75\nZa'atar x 3: 3.30\nTotal: 7.45 JOD\n"

const only_test = Test { expected: receipt }

fn student(name: Text, output: Text) -> Student {
  var given = Student { name }
  given.outputs[only_test.id] = output
  given
}

pub const example = Exercise {
  title: "Market receipt (example)",
  tests: [only_test],
  allowed: Allowances([:spacing]),
  students: [
    student("Amal", receipt.replace("7.45", "\u{200F}٧٫٤٥")),
    student("Bashir", receipt),
    student("Dalia", receipt.replace(": 2", ":\u{A0}2").replace("1.40", "1.40 ")),
    student("Hamza", receipt.replace("1.40", "1.4").replace("3.30", "3.3000000000000003")),
    student("Idris", "Olives x 1: 2.75\nBread x 4: 1.40\nZa'atar x 3: 3.30\n\nTotal: 7.45 JOD\n"),
    student("Maryam", "Bread x ٤: ١٫٤٠\nOlives x ١: ٢٫٧٥\nZa'atar x ٣: ٣٫٣٠\nTotal: ٧٫٤٥ JOD\n"),
    student("Nour", receipt.replace("Bread", "bread").replace("7.45", "7.54")),
    student("Yusuf", receipt.replace("Total", "Za'atar x 3: 3.30\nTotal")),
  ],
}
