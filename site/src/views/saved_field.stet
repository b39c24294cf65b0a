// A field whose text is saved as it's typed, unless it's over a limit.
import ../rules/length { Refusal }
import ./output_field { OutputField }

// Text that's refused stays in the field, with the reason below it, whatever another tab saves.
// Otherwise the field follows what's saved. `as_saved` gives what saving a draft would make of it,
// so that a field's own save doesn't change it under the mentor's hands.
pub view SavedField(
  saved: Str,
  save: later nonblocking fn(Str) -> Refusal?,
  as_saved: fn(Str) -> Text,
  label: view(),
  reason: view(Refusal),
  ...OutputField,
) {
  var draft: Text = saved
  var refusal: Refusal? = none

  task follow_other_tabs {
    restart on saved

    if @refusal is none and as_saved(@draft) != saved { @draft = saved }
  }

  <div>
    label()
    <OutputField value={edit @draft} on.input={@refusal = save(@draft)} .../>
  </div>
  if @refusal is some(why) { <p class="danger" role="alert">reason(why)</p> }
}

pub fn as_typed(draft: Str) -> Text { draft }
