// A switch for each allowance, which says what flipping it would do to the class.
import ../desk
import ../rules/allowances { Allowance }
import ../rules/decimal_places { Places, expected_places, max_places }
import ../rules/standing

table illustration(allowance: Allowance) -> (Str, Str) {
  :spacing      => ("a␣␣b␣", "a␣b")
  :blank_lines  => ("a↵↵b", "a↵b")
  :hidden_marks => ("‹RLM›7", "7")
  :digit_forms  => ("٣٫٥", "3.5")
  :letter_case  => ("TOTAL", "Total")
  :rounding     => ("3.1416", "3.14")
  :line_order   => ("b↵a", "a↵b")
}

pub view Switches() {
  <section class="panel" aria-labelledby="allowances-title">
    <header>
      <h2 id="allowances-title">"Allowances"</h2>
      <p class="muted">"Switch on what this exercise can overlook."</p>
    </header>
    <div class="switches">
      for allowance in Allowance.all { <Switch allowance={allowance}/> }
      <p class="fair-note">
        "The same allowances apply to everyone. None of them excuses a missing or repeated line of text."
      </p>
    </div>
  </section>
}

view Switch(allowance: Allowance) {
  live is_on = desk.work.allowed.has(allowance)

  (printed, expected) = illustration(allowance)

  <div class="switch" class.on={@is_on}>
    <label>
      {allowance.label}
      <input
        type="checkbox"
        role="switch"
        aria-describedby="effect-{allowance.name}"
        checked={@is_on}
        on.change={desk.set_allowed(allowance, checked)}
      />
    </label>
    if allowance == :rounding {
      <PlacesField/>
    } else {
      <p class="illustration"><bdi>{printed}</bdi>" as "<bdi>{expected}</bdi></p>
    }
    <Effect allowance={allowance}/>
  </div>
}

view Effect(allowance: Allowance) {
  live swing = standing.swing(desk.standings, desk.work.allowed, allowance)
  live demand = standing.demand(desk.standings, desk.work.allowed, allowance)

  <p class="effect" class.decisive={@swing > 0} id="effect-{allowance.name}">
    if @swing > 0 and desk.work.allowed.has(allowance) {
      "Lets {@swing} pass"
    } else if @swing > 0 {
      "{@swing} more would pass"
    } else if @demand > 0 {
      "Helps {@demand.with_noun("student", "students")}"
    } else {
      "Changes no result"
    }
  </p>
}

view PlacesField() {
  live choices = Set.of(desk.work.counted().map(test => expected_places(test.expected)))
  live automatic: Text = match @choices.keys() {
    [] | [none] => "same value"
    [some(places)] => places.with_noun("place", "places")
    else => "by test"
  }

  live chosen: Text = desk.work.chosen_places.map(places => "{places}") else "auto"

  <select
    aria-label="Decimal places"
    value={@chosen}
    on.change={desk.set_places(read_places(value))}
  >
    <option value="auto">"Auto: {@automatic}"</option>
    for places in 0..=max_places {
      <option value="{places}">{places.with_noun("place", "places")}</option>
    }
  </select>
}

fn read_places(choice: Str) -> Places? { Places.of(try choice.to_int()) }
