// Warns the mentor when what's on the page isn't what the browser has kept.
import router
import widgets/toasts
import ../keeping

pub view SavingProblem() {
  task ask_before_leaving {
    run while keeping.is_unsaved

    await router.ask_before_leaving("Leave, and lose your latest changes?")
  }

  // The warning below may be scrolled out of sight. This toast goes when the task stops.
  task notify {
    run while keeping.is_unsaved

    notice = "Your changes couldn't be saved on this device."
    _ = await toasts.show_with_button(notice, "OK", kind: :error, duration: 0s)
  }

  if keeping.is_unsaved {
    <p class="alert danger" role="alert">
      "Your latest changes aren't saved, and will be lost if you close this page. "
      "If the browser's storage is full, delete an old exercise or a very long output."
    </p>
  } else if keeping.is_old_format_unreadable {
    <p class="alert danger" role="alert">
      "Your saved exercises couldn't be read, so this is the example class."
    </p>
  } else if keeping.has_unreadable_exercise {
    <p class="alert danger" role="alert">
      "A saved exercise couldn't be read, so it isn't listed."
    </p>
  }
}
