// Takes in a batch of files, each with one student's output for one test.
import widgets/dialog
import widgets/toasts
import ../desk
import ../keeping
import ../rules/exercise { Exercise, Submission }
import ../rules/length
import ../rules/output_files { Refusal, max_bytes }

// A batch may wait its turn, so its files go by the tests as they were when it was dropped.
pub fn open_files(files: List<File>) { open_batch(files, copy desk.work, desk.shown_test.id) }

type Reason = refused(Refusal) | has_rival | class_changed

// The names of a drop's left-out files, under the reason for each.
type LeftOut = Map<Reason, List<Text>>

data Opened { file_name: Text, given: Submission }

action open_batch(files: List<File>, dropped_on: Exercise, shown_id: Int) {
  queue if running

  seen = copy keeping.exercises.first_where(work => work.id == dropped_on.id) else dropped_on
  var left_out = LeftOut()
  opened = await read_batch(files, dropped_on, shown_id, edit left_out)
  batch = opened.map(one => one.given)
  clashes = batch.filter(given => seen.earlier(given) is not none)
  var saved_count = 0
  if not batch.is_empty()
      and (clashes.is_empty() or await may_replace(listed(clashes, dropped_on))) {
    unsaved = desk.save_outputs(seen, batch)
    saved_count = batch.size - unsaved.size
    for one in opened {
      if unsaved.has(one.given) {
        left_out.get_or_insert(:class_changed, []).push(one.file_name)
      }
    }
  }

  if left_out.size > 0 {
    // The longest list goes last, so that it doesn't push the other reasons out of sight.
    reasons = left_out.keys().sorted_by(reason => left_out[reason].size)
    notice = reasons.map(reason => explain(reason, left_out[reason], dropped_on)).join("\n\n")
    toasts.show(notice, kind: :warning, duration: 0s)
  }

  if saved_count > 0 {
    toasts.show("Opened {saved_count.with_noun("output", "outputs")}", kind: :success)
  }
}

fn read_batch(
  files: [File],
  work: Exercise,
  shown_id: Int,
  edit left_out: LeftOut,
) -> List<Opened> {
  var opened = List<Opened>()
  for file in files {
    file_name = Files.name(file)
    given = output_files.submission_from(
      file_name,
      await read_start(file),
      work.tests,
      shown_id,
    ) catch refusal {
      left_out.get_or_insert(:refused(refusal), []).push(file_name)
      continue
    }

    if opened.any(other => other.given.is_rival_of(given)) {
      left_out.get_or_insert(:has_rival, []).push(file_name)
    } else {
      opened.push(Opened { file_name, given })
    }
  }

  opened
}

// The start of a huge file is enough to refuse it, and reading it all could freeze the page.
fn read_start(file: File) -> List<u8> {
  part = if Files.size(file) > max_bytes { Files.slice(file, 0, max_bytes + 1) } else { file }
  await Files.read_bytes(part) else fail Refusal.not_text
}

// Several files are named after their reason, which would otherwise be lost at the end of them.
fn explain(reason: Reason, names: [Text], work: Exercise) -> Text {
  (verb, whose) = if names.size == 1 { ("is", "that") } else { ("are", "their") }
  same = if work.has_several_tests() { "student and test" } else { "student" }
  why: Text = match reason {
    :refused(:not_text) => "which couldn't be read as text."
    :refused(:too_long) => "which {verb} too long. {length.advice}"
    :refused(:no_test) => "since there's no test with {whose} number."
    :has_rival => "since another file is for the same {same}."
    :class_changed => "since the class changed while the files were opening."
  }

  if names is [only] { return "Left out {only}, {why}" }
  "Left out {names.size} files, {why}\n{names.join(", ")}"
}

fn listed(batch: [Submission], work: Exercise) -> Text {
  batch
    .map(given => match work.number_of(given.test_id) {
      some(number) if work.has_several_tests() => "{given.name} (test {number})"
      else => given.name
    })
    .join(", ")
}

fn may_replace(whose: Str) -> Bool {
  await dialog.confirm(
    "Replace earlier output?",
    "You already have output from {whose}.",
    accept: "Replace",
  )
}
