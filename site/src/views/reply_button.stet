// Copies a message for the analyst.
import icons { Icon }
import widgets/toasts
import ../press

// The browser may be slow to copy. A click that comes meanwhile waits its turn, since skipping it
// would leave the earlier reply on the clipboard.
action copy_reply(reply: Text) {
  queue if running

  if await Clipboard.write(reply) {
    toasts.show("The reply is on your clipboard.", kind: :success)
  } else {
    toasts.show("This browser wouldn't copy it.", kind: :error)
  }
}

pub view ReplyButton(reply: Str, children: view()) {
  <button on.pointerdown={press.hold_day()} on.click={copy_reply(reply)}>
    <Icon name={icons.clipboard}/>children()
  </button>
}
