// The whole class at a glance.
import fields
import icons { Icon }
import uploads
import extra/data_table
import ../desk
import ../rules/difference { Place }
import ../rules/marking { Outcome }
import ../rules/search
import ../rules/standing { Standing, passes_of }
import ./badges { AllowanceChips, OutcomeBadge, TestBadge }
import ./importing
import ./message
import ./student_form

// What the table sorts by. Its cells are drawn from the student's standing.
data Row { name: Text, outcome: Outcome, passed: Int?, fewest: Int?, place: Int? }
pub Row is fields.Fields

// The number of the first failed test, and the place of its first difference.
fn first_place(standing: Standing) -> (Int, Place)? {
  mark = try standing.first_failed()
  (try desk.work.number_of(mark.test_id), (try mark.first).actual)
}

fn line_of(standing: Standing) -> (Int, Int)? {
  (number, place) = try first_place(standing)
  (number, place.line)
}

fn rows_for(class: [Standing]) -> List<Row> {
  in_order = class.filter_map(line_of).sorted()
  class.map(standing => Row {
    name: standing.name,
    outcome: standing.outcome,
    passed: if standing.outcome == :unmarked { none } else { standing.passed() },
    fewest: search.fewest(standing.remedies, desk.work.allowed).map(best => best.count()),
    place: if line_of(standing) is some(line) { in_order.find(line) } else { none },
  })
}

pub view Roster() {
  <section class="panel roster" aria-labelledby="class-title">
    <header>
      <h2 id="class-title">"Class"</h2>
      <ClassButtons/>
    </header>
    if desk.standings.is_empty() {
      <div class="empty">
        <Icon name={icons.users}/>
        "No students yet. Add one, or drop a text file named after each student here."
      </div>
    } else {
      <Tally/>
      if desk.work.has_several_tests() { <PassesByTest/> }
      <Marks/>
    }
    if desk.work.has_several_tests() and desk.work.number_of(desk.shown_test.id) is some(shown) {
      <small class="muted file-names">
        "A file such as amal.2.txt is for test 2. One with no number is for test {shown}, whose "
        "expected output is showing."
      </small>
    }
  </section>
}

fn columns_for(has_several_tests: Bool) -> List<data_table.Column> {
  var columns: List<data_table.Column> = [
    data_table.column("name", "Student", cell_class: "wrap"),
    data_table.column("outcome", "Result", width: 130, cell_class: "card-top"),
    data_table.column(
      "fewest",
      "Fewest allowances",
      width: if has_several_tests { 160 } else { 245 },
      cell_class: "wrap",
    ),
    data_table.column("place", "First difference", width: 135, cell_class: "wide-only"),
  ]
  if has_several_tests {
    columns.insert(2, data_table.column("passed", "Tests passed", width: 145, cell_class: "wrap"))
  }

  columns
}

view Marks() {
  live columns = columns_for(desk.work.has_several_tests())
  live table = data_table.table(
    rows_for(desk.standings),
    row => row.name,
    @columns,
    default_sort: "name",
    is_paged: false,
  )

  <data_table.Table table={@table} label="Marks" class="marks">
    view cell(row, field) {
      standing = desk.standings.first_where(one => one.name == row.name) else return
      <Cell standing={standing} field={field}/>
    }
  </data_table.Table>
}

view ClassButtons() {
  <div class="row">
    <button
      class="ghost"
      disabled={desk.standings.all(standing => standing.outcome == :unmarked)}
      on.click={message.copy_feedback(desk.standings)}
    >
      <Icon name={icons.clipboard_list}/>"Copy all feedback"
    </button>
    <uploads.FileButton class="ghost" on.files={importing.open_files(value)}>
      <Icon name={icons.folder_open}/>"Open files"
    </uploads.FileButton>
    <button on.click={student_form.add()}><Icon name={icons.plus}/>"Add student"</button>
  </div>
}

view Cell(standing: Standing, field: Str) {
  match field {
    "name" => {
      <NameButton name={standing.name}/>
      if message.is_copied(standing) {
        <span class="copied" role="img" aria-label="Feedback copied">
          <Icon name={icons.clipboard_check}/>
        </span>
      }
    }
    "outcome" => <OutcomeBadge outcome={standing.outcome}/>
    "passed" => <TestsPassed standing={standing}/>
    "fewest" => <Fewest standing={standing}/>
    else => {
      <span class="place">
        if first_place(standing) is some((number, place)) {
          if desk.work.has_several_tests() { <span class="of-test">"Test {number} "</span> }
          "Line {place.line + 1}, char. {place.column + 1}"
        } else {
          "–"
        }
      </span>
    }
  }
}

view NameButton(name: Str) {
  fn inspect() {
    desk.choose(name)

    // On a narrow screen the details are below the class, and out of sight.
    if not Window.matches_media("(min-width: 70rem)") { Window.scroll_to("inspector") }
  }

  <button
    class="plain row-link"
    aria-current={if desk.chosen?.name == name { "true" } else { none }}
    on.click={inspect()}
  >
    <bdi>{name}</bdi>
  </button>
}

view TestsPassed(standing: Standing) {
  if standing.outcome == :unmarked {
    <span class="passed muted">"–"</span>
  } else {
    <span class="passed">"{standing.passed()} of {standing.marks.size}"</span>
    <span class="test-badges">
      for mark in standing.marks { <TestBadge mark={mark}/> }
    </span>
  }
}

view Fewest(standing: Standing) {
  match search.fewest(standing.remedies, desk.work.allowed) {
    some(best) if best.count() > 0 => <AllowanceChips needed={best}/>
    some(_) => <span class="needs muted">"None needed"</span>
    none => <span class="needs muted">
      if standing.outcome == :wrong { "None would help" } else { "–" }
    </span>
  }
}

view Tally() {
  live passes = desk.standings.count(standing => standing.outcome.is_pass)

  <div class="tally">
    <p role="status"><strong>"{@passes} of {desk.standings.size}"</strong>" pass"</p>
    <ul>
      for outcome in Outcome.all {
        count = desk.standings.count(standing => standing.outcome == outcome)
        if count > 0 { <li class="is-{outcome.name}">"{outcome.label} {count}"</li> }
      }
    </ul>
    <div class="bar" aria-hidden="true">
      for outcome in Outcome.all {
        <span
          class="is-{outcome.name}"
          style.flex-grow={desk.standings.count(standing => standing.outcome == outcome)}
        ></span>
      }
    </div>
  </div>
}

view PassesByTest() {
  <ul class="by-test" aria-label="Students who pass each test">
    for at, test in desk.work.tests {
      if test.counts() {
        <li>"Test {at + 1}: "<strong>"{passes_of(desk.standings, test.id)}"</strong>" pass"</li>
      }
    }
  </ul>
}
