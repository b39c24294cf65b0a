// Warns the mentor when what's on the page isn't what the browser has kept.
import router
import ../desk

pub view SavingProblem() {
  task ask_before_leaving {
    run while desk.is_unsaved

    await router.ask_before_leaving("Leave, and lose your latest changes?")
  }

  if desk.is_unsaved {
    <p class="alert danger" role="alert">
      "Your latest changes aren't saved, and will be lost if you close this page. "
      "If the browser's storage is full, delete an old exercise or a very long output."
    </p>
  } else if desk.is_unreadable {
    <p class="alert danger" role="alert">
      "Your saved exercises couldn't be read, so this is the example class."
    </p>
  }
}
