import ../desk
import ../rules/length
import ./output_field { OutputField }

pub view ExpectedOutput() {
  var draft = desk.work.tests[0].expected
  var is_refused = false

  task follow_other_tabs {
    restart on desk.work.tests[0].expected

    if not @is_refused { @draft = desk.work.tests[0].expected }
  }

  <section class="panel expected" aria-labelledby="expected-title">
    <header>
      <h2 id="expected-title">"Expected output"</h2>
    </header>
    <OutputField
      id="expected"
      aria-label="What a correct program prints"
      placeholder="Paste what a correct program prints"
      value={edit @draft}
      on.input={@is_refused = not desk.set_expected(@draft)}
    />
    if @is_refused {
      <p class="danger" role="alert">
        "This is too long to save. {length.advice} "
        "The class is still marked against the last expected output that fitted, which stays saved."
      </p>
    }
    <small class="muted">
      "Windows line endings and a last newline never count, since pasting loses them."
    </small>
  </section>
}
