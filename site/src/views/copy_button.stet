import icons { Icon }
import widgets/toasts

// `label` says what's copied, for those who can't see what the button is next to.
pub view CopyButton(text: Str, label: Str) {
  action copy_text() {
    skip if running

    if await Clipboard.write(text) {
      toasts.show("Copied.", kind: :success)
    } else {
      toasts.show("This browser wouldn't copy it.", kind: :error)
    }
  }

  <button class="ghost small screen-only" aria-label={label} on.click={copy_text()}>
    <Icon name={icons.copy_icon}/>"Copy"
  </button>
}
