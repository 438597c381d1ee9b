// The masthead's buttons, which act on the plan as a whole.
import icons { Icon }
import uploads
import widgets/menus
import ../editor
import ../files
import ../planner
import ../rules/example
import ../rules/plan { Plan }

pub view PlanTools() {
  <IconButton
    label="Undo"
    icon={icons.undo_2}
    disabled={not planner.can_undo}
    on.click={planner.undo()}
  />
  <IconButton
    label="Redo"
    icon={icons.redo_2}
    disabled={not planner.can_redo}
    on.click={planner.redo()}
  />
  <IconButton label="Shop settings" icon={icons.settings} on.click={editor.open(:shop)}/>
  <PlanPopover/>
}

view IconButton(label: Str, icon: icons.Drawing, ...button) {
  <button class="ghost icon" aria-label={label} data-tip={label} ...><Icon name={icon}/></button>
}

fn start_from(new_plan: Plan) {
  menus.close_popover()
  files.replace_plan(new_plan)
}

view PlanPopover() {
  <menus.Popover popup_label="Plan">
    view label() { "Plan" <Icon name={icons.chevron_down}/> }
    <div class="choices">
      if planner.is_unsaved {
        <p class="danger">"Your last changes aren’t saved. Download a backup."</p>
      } else {
        <p class="muted">"Your plan is saved in this browser as you work."</p>
      }
      <button class="ghost" on.click={start_from(Plan())}>
        <Icon name={icons.file_plus}/>"Start an empty shop"
      </button>
      <button class="ghost" on.click={start_from(example.example_plan())}>
        <Icon name={icons.landmark}/>"Load the example shop"
      </button>
      <button class="ghost" on.click={files.download_plan()}>
        <Icon name={icons.download}/>"Download a backup"
      </button>
      <uploads.FileButton
        class="ghost"
        accept=".json"
        multiple={false}
        on.files={
          for file in value { files.open_plan(file) }
          menus.close_popover()
        }
      >
        <Icon name={icons.folder_open}/>"Open a backup"
      </uploads.FileButton>
    </div>
  </menus.Popover>
}
