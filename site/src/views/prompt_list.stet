// The prompts to skip, which cover all of an exercise's tests.
import ../desk
import ../feedback/visible
import ../rules/prompts { Refusal, max_characters, max_prompts }
import ./output_field { OutputField }

pub view PromptList() {
  <section class="panel prompts" aria-labelledby="prompts-title">
    <div>
      <h2 id="prompts-title">"Prompts to skip"</h2>
      <small id="prompts-hint" class="muted">
        "One to a line, spaces and all. They're skipped at the start of a student's line, unless "
        "they start a line of that test's expected output."
      </small>
    </div>
    <PromptsField/>
    if desk.work.prompts.is_empty() {
      <p class="muted">"None listed, so nothing is skipped."</p>
    } else {
      <ul aria-label="Saved prompts">
        for at, prompt in desk.work.prompts key at {
          <li><samp dir="auto">{visible.show(prompt.char_list())}</samp></li>
        }
      </ul>
    }
  </section>
}

view PromptsField() {
  var draft = desk.work.prompts.join("\n")
  var refusal: Refusal? = none

  task follow_other_tabs {
    restart on desk.work.prompts

    // Blank entries aren't saved, but mustn't vanish while the mentor is typing.
    saved = desk.work.prompts.join("\n")
    if @refusal is none and prompts.entries(@draft).join("\n") != saved { @draft = saved }
  }

  <div class="stack">
    <OutputField
      id="prompts"
      aria-labelledby="prompts-title"
      aria-describedby="prompts-hint"
      placeholder="Such as Enter a number: "
      value={edit @draft}
      on.input={@refusal = desk.set_prompts(@draft)}
    />
    if @refusal is some(why) {
      <p class="danger" role="alert">
        match why {
          :too_many => "This list is too long to save. It may have at most {max_prompts} prompts. "
          :too_long => "A prompt is too long to save. Each may have at most {max_characters} characters. "
        }
        "The last list that fitted stays saved."
      </p>
    }
  </div>
}
