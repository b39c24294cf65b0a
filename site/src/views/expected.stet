import ../desk
import ./output_field { OutputField }

pub view ExpectedOutput() {
  var draft = desk.work.expected

  task follow_other_tabs {
    restart on desk.work.expected

    @draft = desk.work.expected
  }

  <section class="panel expected" aria-labelledby="expected-title">
    <header>
      <h2 id="expected-title">"Expected output"</h2>
    </header>
    <OutputField
      id="expected"
      aria-label="What a correct program prints"
      placeholder="Paste what a correct program prints"
      value={edit @draft}
      on.input={desk.set_expected(@draft)}
    />
    <small class="muted">
      "Windows line endings and a last newline never count, since pasting loses them."
    </small>
  </section>
}
