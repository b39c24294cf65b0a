// One student's result in detail.
import icons { Icon }
import widgets/tabs
import ../desk
import ../feedback/feedback
import ../rules/marking { Mark }
import ../rules/search
import ../rules/standing { Standing }
import ./badges { AllowanceChips, OutcomeBadge }
import ./listing { Listing }
import ./loupe { Loupe }
import ./message { CopyControls, Message }
import ./student_form

table Detail | label: Str {
  feedback   | "Feedback"
  outputs    | "Both outputs"
}

pub view Inspector(standing: Standing) {
  <section id="inspector" class="panel inspector" aria-labelledby="student-title">
    <header>
      <h2 id="student-title"><bdi>{standing.name}</bdi></h2>
      <OutcomeBadge outcome={standing.outcome}/>
      <StudentButtons name={standing.name}/>
    </header>
    <Advice standing={standing}/>
    if standing.outcome != :unmarked and standing.foremost() is some(mark) {
      <Findings standing={standing} mark={mark}/>
    }
  </section>
}

view Findings(standing: Standing, mark: Mark) {
  test = desk.work.test(mark.test_id) else return
  texts = feedback.texts_for(desk.work, standing.name, test)

  if mark.to_show() is some(first) { <Loupe found={first} texts={texts}/> }
  if mark.deeper() is some(lasting) {
    <p>"Beyond that, no allowance would excuse this:"</p>
    <Loupe found={lasting} texts={texts}/>
  }
  if mark.outcome == :exact and texts.actual != texts.expected {
    <p class="muted">"Only the line endings differ. A very strict checker may mind that."</p>
  }
  <Details standing={standing} mark={mark} texts={texts}/>
}

view StudentButtons(name: Str) {
  live is_waiting = desk.work.student(name)?.output(0) is none

  <div class="row">
    <button
      class={if @is_waiting { "primary" } else { "ghost" }}
      on.click={student_form.change(name)}
    >
      <Icon name={icons.pencil}/>
      if @is_waiting { "Paste output" } else { "Edit" }
    </button>
    // By the second half of a double click, this is another student's button.
    <button
      class="ghost icon"
      aria-label="Remove {name}"
      on.click={if event.click_count <= 1 { desk.remove_student(name) }}
    >
      <Icon name={icons.trash_2}/>
    </button>
  </div>
}

view Advice(standing: Standing) {
  <p class="advice">
    match standing.outcome {
      :exact => "Every character matches, with no allowances."
      :accepted => "This passes with your allowances. The first thing that they overlook is:"
      :near => {
        "This would pass if you also allowed "
        if search.fewest_to_add(standing.remedies, desk.work.allowed) is some(extra) {
          <AllowanceChips needed={extra}/>
        }
      }
      :incomplete => "This student has no output yet for some tests."
      :wrong => "No combination of allowances reconciles this output."
      :unmarked if standing.marks.is_empty() => "Paste the expected output to start marking."
      :unmarked => "This student's output hasn't been pasted yet."
    }
  </p>
}

view Details(standing: Standing, mark: Mark, texts: feedback.Texts) {
  var shown = Detail.feedback

  <div class="row">
    <tabs.Tabs
      id="details"
      aria-label="Details"
      items={Detail.all}
      selected={@shown}
      on.select={@shown = value}
    >
      view label(detail) { {detail.label} }
    </tabs.Tabs>
    <CopyControls standing={standing}/>
  </div>
  <tabs.Panel id="details">
    match @shown {
      :feedback => <Message standing={standing}/>
      :outputs => <BothOutputs key={(standing.name, mark.test_id)} mark={mark} texts={texts}/>
    }
  </tabs.Panel>
}

view BothOutputs(mark: Mark, texts: feedback.Texts) {
  shown = mark.to_show()

  <div class="both-outputs">
    <Listing side="printed" title="Printed" output={texts.actual} place={shown?.actual}/>
    <Listing side="wanted" title="Expected" output={texts.expected} place={shown?.expected}/>
  </div>
}
