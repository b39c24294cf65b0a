// A test's input, as a reminder of which test this is.
import ../feedback/visible

pub view TestInput(input: Str) {
  if input.is_empty() { return }

  <p class="test-input">
    <span class="muted">"Input"</span><samp>{visible.show_lines(input)}</samp>
  </p>
}
