// The buttons that act on the whole song.
import browser
import icons { Icon }
import widgets/toasts
import ./song_code
import ./studio

action copy_link() {
  skip if running

  (address, _) = window.location.href.cut('#')
  if await Clipboard.write("{address}#{song_code.encode(studio.song)}") {
    toasts.show("A link to this groove is on your clipboard.", kind: :success)
  } else {
    toasts.show("This browser wouldn't copy the link.", kind: :error)
  }
}

pub view Toolbar() {
  <div class="toolbar">
    <Tool label="Undo" disabled={not studio.can_undo} on.click={studio.undo_change()}>
      <Icon name={icons.undo_2}/>
    </Tool>
    <Tool label="Redo" disabled={not studio.can_redo} on.click={studio.redo_change()}>
      <Icon name={icons.redo_2}/>
    </Tool>
    <Tool label="Copy a link" on.click={copy_link()}><Icon name={icons.link}/></Tool>
  </div>
}

view Tool(label: Str, children: view(), ...button) {
  <button class="ghost icon" aria-label={label} data-tip={label} ...>children()</button>
}
