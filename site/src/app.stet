import uploads
import widgets/dialog
import widgets/toasts
import ./views/exercises { ExerciseBar }
import ./views/expected { ExpectedOutput }
import ./desk
import ./keeping
import ./views/importing
import ./views/inspector { Inspector }
import ./views/prompt_list { PromptList }
import ./views/roster { Roster }
import ./views/saving { SavingProblem }
import ./views/student_form { StudentForm }
import ./views/switches { Switches }

view Page() {
  <div class="page">
    <header class="masthead">
      <span class="logo" aria-hidden="true">"a␣b"</span>
      <hgroup>
        <h1>"Expected Output Marking Aid"</h1>
        <p>"See the invisible reasons why a right answer fails."</p>
      </hgroup>
      <ExerciseBar/>
    </header>
    <main>
      <SavingProblem/>
      <div class="setup"><ExpectedOutput key={desk.work.id}/><Switches/></div>
      <PromptList key={desk.work.id}/>
      <div class="results">
        <uploads.DropZone on.files={importing.open_files(value)}><Roster/></uploads.DropZone>
        if desk.chosen is some(standing) { <Inspector standing={standing}/> }
      </div>
    </main>
    <footer class="muted">
      if not keeping.is_unsaved {
        "Your work is saved in this browser, and is never sent anywhere."
      }
    </footer>
    <StudentForm/>
    <dialog.ConfirmDialog/>
    <toasts.ToastList/>
  </div>
}
