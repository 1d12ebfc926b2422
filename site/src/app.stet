// Shows platform staff where each coach will stop. The lists are on one side, and what they
// convert to is on the other.
import icons { Icon }
import extra/panes/divider { Divider }
import widgets/dialog
import widgets/toasts
import ./desk
import ./views/editor { Editor }
import ./views/results { Results }
import ./views/toolbar { Toolbar }

// Neither the lists nor what staff were told is ever erased without asking.
claim before desk.start_with(_, _) { dialog.confirm returned true }
claim before desk.forget_told() { dialog.confirm returned true }

// Nothing else saves, except to edit a list or to record that staff have been told again.
claim never uses Storage.set except [
  desk.start_with,
  desk.forget_told,
  desk.write,
  desk.report,
  desk.record_as_told,
]

const least_editor_width = 300
const most_editor_width = 900

view Page() {
  var editor_width = 400
  var width_at_grab = 400

  <div class="page" style.--editor-width="{@editor_width}px">
    <header>
      <Icon class="logo" name={icons.train_front}/>
      <hgroup>
        <h1>"Platform positions"</h1>
        <p>"Paste coach lists and late changes, and see where every door will stop."</p>
      </hgroup>
      <Toolbar/>
    </header>
    <aside aria-label="Lists to convert"><Editor/></aside>
    <Divider
      class="divider"
      label="Width of the lists"
      size={@editor_width}
      least={least_editor_width}
      most={most_editor_width}
      on.grab={@width_at_grab = @editor_width}
      on.move={
        @editor_width = (@width_at_grab + value).clamp(least_editor_width, most_editor_width)
      }
    />
    <main><Results/></main>
    <toasts.ToastList/>
    <dialog.ConfirmDialog/>
  </div>
}
