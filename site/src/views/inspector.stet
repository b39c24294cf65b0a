// One student's result in detail.
import icons { Icon }
import widgets/tabs
import ../desk
import ../feedback/feedback
import ../rules/marking { Mark }
import ../rules/search
import ../rules/standing { Standing }
import ./badges { AllowanceChips, OutcomeBadge, TestBadge }
import ./listing { Listing }
import ./loupe { Loupe }
import ./message { CopyControls, Message }
import ./student_form
import ./test_input { TestInput }

table Detail | label: Str {
  feedback   | "Feedback"
  outputs    | "Both outputs"
}

pub view Inspector(standing: Standing) {
  <section id="inspector" class="panel inspector" aria-labelledby="student-title">
    <header>
      <h2 id="student-title"><bdi>{standing.name}</bdi></h2>
      <OutcomeBadge outcome={standing.outcome}/>
      <StudentButtons name={standing.name}/>
    </header>
    <Advice standing={standing}/>
    if standing.outcome != :unmarked and desk.mark_to_show(standing) is some(mark) {
      if desk.work.has_several_tests() {
        <TestTabs standing={standing} mark={mark}/>
      } else {
        <Findings name={standing.name} mark={mark}/>
      }
      <Details standing={standing} mark={mark}/>
    }
  </section>
}

view TestTabs(standing: Standing, mark: Mark) {
  <tabs.Tabs
    id="marked-tests"
    class="test-tabs"
    aria-label="This student's tests"
    items={standing.marks}
    selected={mark}
    on.select={desk.look_at(standing.name, value.test_id)}
  >
    view label(one) { <TestBadge mark={one}/> }
  </tabs.Tabs>
  <tabs.Panel id="marked-tests" class="test-panel">
    <TestVerdict mark={mark}/>
    <Findings name={standing.name} mark={mark}/>
  </tabs.Panel>
}

view TestVerdict(mark: Mark) {
  number = desk.work.number_of(mark.test_id) else return

  <p class="test-verdict">
    <strong>"Test {number} "</strong>
    match mark.outcome {
      :exact => "matches with no allowances."
      :accepted if mark.excused is none => "needs no allowances, once its prompts are skipped."
      :accepted => "passes with your allowances. The first thing that they overlook is:"
      :near => "differs only in how it's printed."
      :wrong => "is wrong under any allowances."
      :incomplete | :unmarked => "has no output from this student yet."
    }
  </p>
}

view Findings(name: Str, mark: Mark) {
  test = desk.work.test(mark.test_id) else return
  texts = feedback.texts_for(desk.work, name, test)

  <TestInput input={test.input}/>
  if mark.to_show() is some(first) { <Loupe found={first} texts={texts}/> }
  if mark.second() is some(second) {
    <p>"Beyond that, no allowance would excuse this:"</p>
    <Loupe found={second} texts={texts}/>
  }
  if mark.has_skipped_prompts and mark.to_show() is not none {
    <p class="muted">"Its prompts are skipped, but the line and character numbers count them."</p>
  }
  if mark.outcome == :exact and texts.actual != texts.expected {
    <p class="muted">"Only the line endings differ. A very strict checker may mind that."</p>
  }
}

view StudentButtons(name: Str) {
  live is_waiting =
    desk.work.student(name) is some(student) and desk.work.first_lacking(student) is not none

  <div class="row">
    <button
      class={if @is_waiting { "primary" } else { "ghost" }}
      on.click={student_form.change(name)}
    >
      <Icon name={icons.pencil}/>
      if @is_waiting { "Paste output" } else { "Edit" }
    </button>
    // By the second half of a double click, this is another student's button.
    <button
      class="ghost icon"
      aria-label="Remove {name}"
      on.click={if event.click_count <= 1 { desk.remove_student(name) }}
    >
      <Icon name={icons.trash_2}/>
    </button>
  </div>
}

view Advice(standing: Standing) {
  <p class="advice">
    match standing.outcome {
      :exact => "Every character matches, with no allowances."
      :accepted
        if not standing.uses_allowances() => "This passes with no allowances, once the prompts are skipped."
      :accepted if desk.work.has_several_tests() => "Every test passes with your allowances."
      :accepted => "This passes with your allowances. The first thing that they overlook is:"
      :near => {
        "This would pass if you also allowed "
        if search.fewest_to_add(standing.remedies, desk.work.allowed) is some(extra) {
          <AllowanceChips needed={extra}/>
        }
      }
      :incomplete => "This student has no output yet for some tests."
      :wrong
        if desk.work.has_several_tests() => "No combination of allowances reconciles all these outputs."
      :wrong => "No combination of allowances reconciles this output."
      :unmarked if standing.marks.is_empty() => "Paste the expected output to start marking."
      :unmarked => "This student's output hasn't been pasted yet."
    }
  </p>
}

view Details(standing: Standing, mark: Mark) {
  var shown = Detail.feedback

  <div class="row">
    <tabs.Tabs
      id="details"
      aria-label="Details"
      items={Detail.all}
      selected={@shown}
      on.select={@shown = value}
    >
      view label(detail) { {detail.label} }
    </tabs.Tabs>
    <CopyControls standing={standing}/>
  </div>
  <tabs.Panel id="details">
    match @shown {
      :feedback => <Message standing={standing}/>
      :outputs => <BothOutputs
        key={(standing.name, mark.test_id)}
        name={standing.name}
        mark={mark}
      />
    }
  </tabs.Panel>
}

view BothOutputs(name: Str, mark: Mark) {
  texts = feedback.texts_for(desk.work, name, desk.work.test(mark.test_id) else return)
  shown = mark.to_show()

  <div class="both-outputs">
    <Listing side="printed" title="Printed" output={texts.actual} place={shown?.actual}/>
    <Listing side="wanted" title="Expected" output={texts.expected} place={shown?.expected}/>
  </div>
}
