// Takes in a batch of files, each with one student's output.
import widgets/dialog
import widgets/toasts
import ../desk
import ../rules/exercise { Exercise, Student }
import ../rules/length
import ../rules/output_files { Refusal, max_bytes }

pub action open_files(files: List<File>) {
  queue if running

  work = copy desk.work
  students = await read_students(files)
  if students.is_empty() { return }
  if not await may_replace(work, students) { return }
  left_out = desk.save_outputs(work, students)
  if not left_out.is_empty() {
    warn("Left out {left_out.join(", ")}, since the class changed while the files were opening.")
  }

  opened = students.size - left_out.size
  if opened > 0 {
    toasts.show("Opened {opened.with_noun("output", "outputs")}", kind: :success)
  }
}

fn read_students(files: [File]) -> List<Student> {
  var batch = Exercise {}
  for file in files {
    name = Files.name(file)
    student = await read_student(file) catch refusal {
      warn(match refusal {
        :not_text => "Left out {name}, which couldn't be read as text."
        :too_long => "Left out {name}, which is too long. {length.advice}"
      })

      continue
    }

    if not batch.put(student) {
      warn("Left out {name}, since another file is for the same student.")
    }
  }

  batch.students
}

// The start of a huge file is enough to refuse it, and reading it all could freeze the page.
fn read_student(file: File) -> Student {
  part = if Files.size(file) > max_bytes { Files.slice(file, 0, max_bytes + 1) } else { file }
  bytes = await Files.read_bytes(part) else fail Refusal.not_text
  output_files.student_from(Files.name(file), bytes)
}

fn warn(problem: Str) { toasts.show(problem, kind: :warning, duration: 0s) }

fn may_replace(work: Exercise, students: [Student]) -> Bool {
  clashes = students
    .map(student => student.name)
    .filter(name => work.namesakes(name).first()?.output(0) is not none)
  if clashes.is_empty() { return true }
  await dialog.confirm(
    "Replace earlier output?",
    "You already have output from {clashes.join(", ")}.",
    accept: "Replace",
  )
}
