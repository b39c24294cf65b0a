// Takes in a batch of files, each with one student's output for one test.
import widgets/dialog
import widgets/toasts
import ../desk
import ../rules/exercise { Exercise, Submission }
import ../rules/length
import ../rules/output_files { Refusal, max_bytes }

// A batch may wait its turn, so its files go by the tests as they were when it was dropped.
pub fn open_files(files: List<File>) { open_batch(files, copy desk.work, desk.shown_test.id) }

action open_batch(files: List<File>, dropped_on: Exercise, shown_id: Int) {
  queue if running

  seen = copy desk.exercises.first_where(work => work.id == dropped_on.id) else dropped_on
  batch = await read_batch(files, dropped_on, shown_id)
  if batch.is_empty() { return }
  clashes = batch.filter(given => seen.earlier(given) is not none)
  if not clashes.is_empty() and not await may_replace(listed(clashes, dropped_on)) { return }
  left_out = desk.save_outputs(seen, batch)
  if not left_out.is_empty() {
    warn(
      "Left out {listed(left_out, dropped_on)}, since the class changed while the files were opening."
    )
  }

  opened = batch.size - left_out.size
  if opened > 0 {
    toasts.show("Opened {opened.with_noun("output", "outputs")}", kind: :success)
  }
}

fn read_batch(files: [File], work: Exercise, shown_id: Int) -> List<Submission> {
  var batch = List<Submission>()
  for file in files {
    name = Files.name(file)
    given = output_files.submission_from(
      name,
      await read_start(file),
      work.tests,
      shown_id,
    ) catch refusal {
      warn(match refusal {
        :not_text => "Left out {name}, which couldn't be read as text."
        :too_long => "Left out {name}, which is too long. {length.advice}"
        :no_test => "Left out {name}, since there's no test with that number."
      })

      continue
    }

    if batch.any(other => other.is_rival_of(given)) {
      same = if work.has_several_tests() { "student and test" } else { "student" }
      warn("Left out {name}, since another file is for the same {same}.")
    } else {
      batch.push(given)
    }
  }

  batch
}

// The start of a huge file is enough to refuse it, and reading it all could freeze the page.
fn read_start(file: File) -> List<u8> {
  part = if Files.size(file) > max_bytes { Files.slice(file, 0, max_bytes + 1) } else { file }
  await Files.read_bytes(part) else fail Refusal.not_text
}

fn warn(problem: Str) { toasts.show(problem, kind: :warning, duration: 0s) }

fn listed(batch: [Submission], work: Exercise) -> Text {
  batch
    .map(given => match work.number_of(given.test_id) {
      some(number) if work.has_several_tests() => "{given.name} (test {number})"
      else => given.name
    })
    .join(", ")
}

fn may_replace(whose: Str) -> Bool {
  await dialog.confirm(
    "Replace earlier output?",
    "You already have output from {whose}.",
    accept: "Replace",
  )
}
