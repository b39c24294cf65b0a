// A field for printed output. Every character is marked, so nothing may indent or correct it.
pub view OutputField(edit value: Text, ...textarea) {
  <textarea
    class="output-field"
    wrap="off"
    spellcheck="false"
    autocapitalize="off"
    autocorrect="off"
    value={edit @value}
    ...
  ></textarea>
}
