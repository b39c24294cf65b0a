// A student's feedback, and the buttons that copy it.
import icons { Icon }
import widgets/toasts
import ../desk
import ../feedback/feedback
import ../feedback/phrases { Language }
import ../rules/standing { Standing }

// Each message is kept with its exercise's id, so a tick goes as soon as the feedback changes.
var copied = Set<(Int, Text)>()

pub fn is_copied(standing: Standing) -> Bool {
  @copied.size > 0
    and feedback_for(standing) is some(message)
    and @copied.has((desk.work.id, message))
}

fn feedback_for(standing: Standing) -> Text? { feedback.write(desk.work, standing, desk.language) }

pub action copy_feedback(standings: List<Standing>) {
  queue if running

  id = desk.work.id
  messages = standings.filter_map(feedback_for)
  if not await Clipboard.write(messages.join("\n\n----------\n\n")) {
    toasts.show(
      "This browser wouldn't copy it. Select the feedback and copy it yourself.",
      kind: :error,
    )
    return
  }

  for message in messages { @copied.add((id, message)) }
  whom = if standings is [only] {
    only.name
  } else {
    messages.size.with_noun("student", "students")
  }

  toasts.show("Copied feedback for {whom}", kind: :success, duration: 2s)
}

pub view CopyControls(standing: Standing) {
  <div class="row end">
    <div class="segmented" role="group" aria-label="Language of the feedback">
      for language in Language.all {
        <button aria-pressed={desk.language == language} on.click={desk.set_language(language)}>
          {language.label}
        </button>
      }
    </div>
    <button class="primary" on.click={copy_feedback([standing])}>
      <Icon name={icons.clipboard}/>"Copy feedback"
    </button>
  </div>
}

pub view Message(standing: Standing) {
  <pre class="message" lang={if desk.language == :arabic { "ar" } else { "en" }}>
    {feedback_for(standing) else ""}
  </pre>
}
