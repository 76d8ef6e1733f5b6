// The buttons along the top.
import icons { Icon }
import ../full_screen
import ../history
import ../link
import ../saving
import ../studio

pub view Toolbar() {
  <div class="row toolbar">
    <Tool label="Undo" icon={icons.undo_2} disabled={not studio.can_undo} on.click={studio.undo()}/>
    <Tool
      label="Redo"
      icon={icons.redo_2}
      disabled={not history.can_redo}
      on.click={studio.redo()}
    />
    <Tool label="Copy a link" icon={icons.link} on.click={link.copy_link()}/>
    <Tool
      label="Fill the screen"
      data-tip-keys="F"
      icon={icons.maximize}
      on.click={full_screen.set(true)}
    />
    <button class="primary" on.click={saving.open()}><Icon name={icons.download}/>"Save…"</button>
  </div>
}

view Tool(label: Str, icon: icons.Drawing, ...button) {
  <button class="icon ghost" aria-label={label} data-tip={label} ...><Icon name={icon}/></button>
}
