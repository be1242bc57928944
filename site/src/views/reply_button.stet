// Copies a message for the analyst.
import icons { Icon }
import widgets/toasts

action copy_reply(reply: Text) {
  skip if running

  if await Clipboard.write(reply) {
    toasts.show("The reply is on your clipboard.", kind: :success)
  } else {
    toasts.show("This browser wouldn't copy it.", kind: :error)
  }
}

pub view ReplyButton(reply: Str, children: view()) {
  <button on.click={copy_reply(reply)}><Icon name={icons.clipboard}/>children()</button>
}
