// What can be done with the set as a whole: download it, open another, or go back to the starter.
import browser
import icons { Icon }
import widgets/dialog
import widgets/toasts
import ./draft { read_set_or_explain }
import ./library

var files_opened = 0

pub view SetActions() {
  <button
    class="ghost"
    on.click={Files.download(File([library.text_to_download()], "characters.txt"))}
  >
    <Icon name={icons.download}/>"Download"
  </button>
  <label class="button ghost">
    <Icon name={icons.folder_open}/>"Open a file"
    // A new key replaces the field, so that the same file can be chosen again once it's mended.
    <input
      type="file"
      class="sr-only"
      accept=".txt,text/plain"
      key={@files_opened}
      on.change={for file in event.files { open_file(file) }}
    />
  </label>
  <button class="ghost" disabled={not library.is_edited} on.click={reset()}>
    <Icon name={icons.rotate_ccw}/>"Reset"
  </button>
}

action open_file(file: File) {
  queue if running

  await offer_to_use(await Files.read_text(file) else "")

  // This has to come last, since replacing the field would withdraw the question that it asked.
  @files_opened += 1
}

fn offer_to_use(text: Str) {
  opened = read_set_or_explain(text) catch problem {
    toasts.show("Nothing was changed. {problem.message}", kind: :error, duration: 15s)
    return
  }

  count = opened.atlas.shapes.size.with_noun("entry", "entries")
  if await confirm_loss("Use this file's {count} in place of the set?", "Use the file") {
    library.replace_with(opened)
  }
}

action reset() {
  skip if running

  if await confirm_loss("Go back to the starter set?", "Go back") { library.reset() }
}

fn confirm_loss(question: Str, accept: Str) -> Bool {
  detail = "Any edits that you haven't downloaded will be lost. Your study list stays."
  await dialog.confirm(question, detail: detail, accept: accept, is_destructive: true)
}
