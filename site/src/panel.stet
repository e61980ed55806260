import icons { Icon }
import widgets/dialog
import ./overlay

// The frame that the page's dialogs share.
pub view Panel(title: Str, children: view()) {
  <dialog.Dialog class="panel" aria-label={title} on.close={overlay.close()}>
    <header>
      <h2>{title}</h2>
      <button class="ghost icon" aria-label="Close" on.click={overlay.close()}>
        <Icon name={icons.x}/>
      </button>
    </header>
    children()
  </dialog.Dialog>
}
