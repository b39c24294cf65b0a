// The prompts to skip, which cover all of an exercise's tests.
import ../desk
import ../feedback/visible
import ../rules/prompts { max_characters, max_prompts }
import ./saved_field { SavedField }

pub view PromptList() {
  <section class="panel prompts" aria-labelledby="prompts-title">
    <div>
      <h2 id="prompts-title">"Prompts to skip"</h2>
      <small id="prompts-hint" class="muted">
        "One to a line, spaces and all. They're skipped at the start of a student's line, unless "
        "they start a line of that test's expected output."
      </small>
    </div>
    <PromptsField/>
    if desk.work.prompts.is_empty() {
      <p class="muted">"None listed, so nothing is skipped."</p>
    } else {
      <ul aria-label="Saved prompts">
        for at, prompt in desk.work.prompts key at {
          <li><samp dir="auto">{visible.show(prompt.char_list())}</samp></li>
        }
      </ul>
    }
  </section>
}

// Blank entries aren't saved, but mustn't vanish while the mentor is typing.
fn without_blanks(typed: Str) -> Text { prompts.entries(typed).join("\n") }

view PromptsField() {
  <div class="stack">
    <SavedField
      id="prompts"
      aria-labelledby="prompts-title"
      aria-describedby="prompts-hint"
      placeholder="Such as Enter a number: "
      saved={desk.work.prompts.join("\n")}
      save={desk.set_prompts}
      as_saved={without_blanks}
    >
      view reason(why) {
        match why {
          :too_many => "This list is too long to save. It may have at most {max_prompts} prompts. "
          :too_long => "A prompt is too long to save. Each may have at most {max_characters} characters. "
        }
        "The last list that fitted stays saved."
      }
    </SavedField>
  </div>
}
