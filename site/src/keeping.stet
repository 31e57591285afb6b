// The book as a whole: starting a fresh one, and saving or opening a copy.
import browser
import icons { Icon }
import json
import router
import uploads
import widgets/dialog
import widgets/toasts
import ./calendar
import ./rules/book { Book }
import ./store
import ./words

// Once anything has been written in the book, it's only replaced after a yes.
fn may_replace(question: Str, accept: Str) -> Bool {
  if store.is_untouched { return true }
  detail = "Your sketch and every haul in this browser would be replaced. Save a copy first if you want to keep them."
  await dialog.confirm(question, detail: detail, accept: accept, is_destructive: true)
}

action start_afresh() {
  skip if running

  if not await may_replace("Start a blank book?", "Start afresh") { return }
  store.replace_book(Book.blank())
  router.push("/sketch")
}

action open_copy(file: File) {
  skip if running

  opened = json.try_decode<Book>(await Files.read_text(file) else "")
    else return toasts.show("That file isn't a haul book, so nothing was changed.", kind: :error)

  if not await may_replace("Open this copy?", "Open the copy") { return }
  store.replace_book(opened)
  store.report("This book", "Opened a book with {words.strings(opened.strings.size)}.")
}

fn download(text: Str) {
  Files.download(File([text], "haul-book-{words.date_of(calendar.today)}.json"))
}

pub view Notices() {
  if store.save_state.unsaved_change() is some(subject) {
    <p class="alert danger" role="alert">
      "{subject} isn't saved on this device. Save a copy will keep it."
    </p>
  }
  if store.save_state is :overtaken(_) {
    <p class="alert danger" role="alert">
      "Another tab has saved the book since a save failed here, so this tab won't save over it. Reload to go on from the saved book."
    </p>
  }
  if store.is_unreadable {
    <div class="notice" role="alert">
      <p>"The book that's saved in this browser can't be read, so this is the example."</p>
      <button class="small" on.click={download(store.saved_text())}>
        "Download what was saved"
      </button>
    </div>
  } else if store.book.is_example {
    <div class="notice">
      <p>
        "This is a made-up family's book. "
        <span class="wide-only">
          "It learns from their hauls which strings are worth the trip. "
        </span>
        "Try anything in it."
      </p>
      <button class="small primary" on.click={start_afresh()}>"Start your own"</button>
    </div>
  }
}

pub view Keeping() {
  <footer class="keeping">
    <p>"The book is kept in this browser only. The sketch is not for navigation."</p>
    <button class="ghost small" on.click={download(json.encode(store.book))}>
      <Icon name={icons.download}/>"Save a copy"
    </button>
    <uploads.FileButton
      class="ghost small"
      accept=".json"
      multiple={false}
      on.files={for file in value { open_copy(file) }}
    >
      <Icon name={icons.folder_open}/>"Open a copy"
    </uploads.FileButton>
    <button class="ghost small" on.click={start_afresh()}>
      <Icon name={icons.file_plus}/>"Blank book"
    </button>
    if store.set_aside is some(text) {
      <button class="ghost small" on.click={download(text)}>
        <Icon name={icons.download}/>"Download the unreadable book"
      </button>
    }
  </footer>
}
