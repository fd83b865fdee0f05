// The buttons that end a ticket. None of them can be undone, so each asks first.
import calls
import icons { Icon }
import router
import widgets/dialog
import widgets/toasts
import ../../share/terms { Side }
import ../../src/desk
import ../../src/ending

pub view CloseButton(id: Text, message_count: Int, side: Side) {
  live decision = calls.deciding_on(message_count)

  action close() {
    skip if running

    detail = "Nobody can write on it afterward, and it can't be reopened. It can still be read."
    if not await dialog.confirm("Close this ticket?", detail: detail, accept: "Close it") { return }
    match side {
      :customer => await Server.ending.close(id, @decision.seen)
      :support => await Server.desk.close(id, @decision.seen)
    }
  }

  <button on.click={close()}><Icon name={icons.circle_check}/>"Close ticket"</button>
}

pub view EraseNamesButton(id: Text) {
  action erase() {
    skip if running

    detail = "You'll only be able to read this ticket with stand-ins, so copy what you need first. Your saved names stay on their list."
    question = "Erase this ticket's private names?"
    if await dialog.confirm(question, detail: detail, accept: "Erase them", is_destructive: true) {
      await Server.ending.erase_names(id)
    }
  }

  <button on.click={erase()}><Icon name={icons.eraser}/>"Erase my names"</button>
}

pub view DeleteButton(id: Text) {
  action delete() {
    skip if running

    detail = "Its messages and private names go too, for you and for the engineers. Your saved names stay on their list."
    question = "Delete this ticket?"
    if await dialog.confirm(question, detail: detail, accept: "Delete it", is_destructive: true) {
      await Server.ending.delete(id)
      router.replace("/")
      toasts.show("The ticket has been deleted.")
    }
  }

  <button class="ghost" on.click={delete()}><Icon name={icons.trash}/>"Delete ticket"</button>
}
