// The masthead's buttons, which act on the plan as a whole.
import icons { Icon }
import uploads
import widgets/dialog
import widgets/menus
import ../editor
import ../files
import ../planner
import ../rules/example
import ../rules/plan { Plan }

pub view PlanTools() {
  <IconButton
    label="Undo"
    icon={icons.undo_2}
    disabled={not planner.can_undo}
    on.click={planner.undo()}
  />
  <IconButton
    label="Redo"
    icon={icons.redo_2}
    disabled={not planner.can_redo}
    on.click={planner.redo()}
  />
  <IconButton label="Shop settings" icon={icons.settings} on.click={editor.open(:shop)}/>
  <PlanPopover/>
}

view IconButton(label: Str, icon: icons.Drawing, ...button) {
  <button class="ghost icon" aria-label={label} data-tip={label} ...><Icon name={icon}/></button>
}

fn start_from(new_plan: Plan) {
  menus.close_popover()
  files.replace_plan(new_plan)
}

view PlanPopover() {
  <menus.Popover popup_label="Plan">
    view label() { "Plan" <Icon name={icons.chevron_down}/> }
    <div class="choices">
      if planner.is_unsaved {
        <p class="danger">"Your last changes aren’t saved. Download a backup."</p>
      } else {
        <p class="muted">"Your plan is saved in this browser as you work."</p>
      }
      <button class="ghost" on.click={start_from(Plan())}>
        <Icon name={icons.file_plus}/>"Start an empty shop"
      </button>
      <button class="ghost" on.click={start_from(example.example_plan())}>
        <Icon name={icons.landmark}/>"Load the example shop"
      </button>
      <button class="ghost" on.click={files.download_plan()}>
        <Icon name={icons.download}/>"Download a backup"
      </button>
      <uploads.FileButton
        class="ghost"
        accept=".json"
        multiple={false}
        on.files={
          for file in value { files.open_plan(file) }
          menus.close_popover()
        }
      >
        <Icon name={icons.folder_open}/>"Open a backup"
      </uploads.FileButton>
    </div>
  </menus.Popover>
}

// `dialog.confirm` has no room for a button that leaves its question open.
pub view ReplaceQuestion() {
  <dialog.AlertDialog
    class="confirm"
    aria-label="Replace your plan?"
    aria-describedby="undo-limits"
    on.close={files.decline_replacement()}
  >
    <h2>"Replace your plan?"</h2>
    <p id="undo-limits">
      "Undo can bring it back, but only holds your last {planner.max_undo_steps} changes. "
      "Undo ends when another tab changes the plan, or you leave this page. "
      "To keep your plan, download a backup first."
    </p>
    <button class="backup" on.click={files.download_plan()}>
      <Icon name={icons.download}/>"Download a backup"
    </button>
    <div class="confirm-buttons">
      <button autofocus on.click={files.decline_replacement()}>"Cancel"</button>
      <button class="danger" on.click={files.accept_replacement()}>"Replace"</button>
    </div>
  </dialog.AlertDialog>
}
