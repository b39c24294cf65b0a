// The exercise's tests, one at a time.
import icons { Icon }
import widgets/dialog
import widgets/tabs
import widgets/toasts
import ../desk
import ../rules/exercise { Test, max_input, max_tests }
import ../rules/length
import ./saved_field { SavedField, as_typed }

fn add_test() {
  desk.add_test()
  Window.focus("test-input")
}

action remove_test() {
  skip if running

  (exercise_id, test_id) = (desk.work.id, desk.shown_test.id)
  question = "Remove test {desk.work.number_of(test_id) else return}?"
  detail = "Its input, its expected output and the students' outputs for it will be lost. "
    + "Any later tests will be renumbered."
  if not await dialog.confirm(question, detail, accept: "Remove", is_destructive: true) { return }
  if not desk.remove_test(exercise_id, test_id) {
    toasts.show("This is now the only test, so it can't be removed.", kind: :warning)
  }
}

pub view ExpectedOutput() {
  var wants_input = false
  live has_input =
    @wants_input or desk.work.has_several_tests() or not desk.shown_test.input.is_empty()

  fn add_input() {
    @wants_input = true
    Window.focus("test-input")
  }

  <section class="panel expected" aria-labelledby="expected-title">
    <header>
      <h2 id="expected-title">
        if desk.work.has_several_tests() { "Tests" } else { "Expected output" }
      </h2>
      if desk.work.has_several_tests() { <TestTabs/> }
    </header>
    <div
      role={if desk.work.has_several_tests() { "tabpanel" } else { none }}
      id="tests-panel"
      class="test-panel"
      key={desk.shown_test.id}
    >
      if @has_input {
        <InputField test={desk.shown_test} on.edit={@wants_input = true}/>
      }
      <ExpectedField test={desk.shown_test} has_label={@has_input}/>
    </div>
    <div class="row">
      <button
        class="ghost small"
        disabled={desk.work.tests.size == max_tests}
        on.click={if event.click_count <= 1 { add_test() }}
      >
        <Icon name={icons.plus}/>"Add test"
      </button>
      if desk.work.has_several_tests() {
        <button class="ghost small" on.click={remove_test()}>
          <Icon name={icons.trash_2}/>"Remove this test"
        </button>
      }
      if not @has_input {
        <button class="ghost small" on.click={add_input()}>
          <Icon name={icons.plus}/>"Add input"
        </button>
      }
    </div>
  </section>
}

view TestTabs() {
  <tabs.Tabs
    id="tests"
    class="test-tabs"
    aria-label="Tests"
    items={desk.work.tests.map(test => test.id)}
    selected={desk.shown_test.id}
    on.select={desk.show_test(value)}
  >
    view label(test_id) {
      if desk.work.number_of(test_id) is some(number) { "Test {number}" }
    }
  </tabs.Tabs>
}

view InputField(test: Test, on.edit) {
  <SavedField
    id="test-input"
    placeholder="What the program is run with"
    saved={test.input}
    save={typed => desk.set_input(test.id, typed)}
    as_saved={as_typed}
    on.input={on.edit()}
  >
    view label() { <label for="test-input">"Input (optional)"</label> }
    view reason(_) {
      "This is too long to save. An input may have at most {max_input.with_commas()} characters. "
      "The last one that fitted stays saved."
    }
  </SavedField>
}

view ExpectedField(test: Test, has_label: Bool) {
  <SavedField
    id="expected"
    placeholder="Paste what a correct program prints"
    saved={test.expected}
    save={typed => desk.set_expected(test.id, typed)}
    as_saved={as_typed}
  >
    view label() {
      <label for="expected" class.sr-only={not has_label}>"What a correct program prints"</label>
    }
    view reason(_) {
      "This is too long to save. {length.advice} "
      "The class is still marked against the last expected output that fitted, which stays saved."
    }
  </SavedField>
  <small class="muted">
    if desk.work.has_several_tests() and not test.counts() {
      "This test doesn't count until it has an expected output."
    } else {
      "Windows line endings and a last newline never count, since pasting loses them."
    }
  </small>
}
