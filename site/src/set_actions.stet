// What can be done with the set as a whole: download it, open another, take what's new in the
// starter, or go back to that.
import browser
import icons { Icon }
import widgets/dialog
import widgets/toasts
import ./characters { Update }
import ./library
import ./problems { read_set_or_explain }
import ./starter { starter_set }

var files_opened = 0

pub view SetActions() {
  live pending = library.set.update_from(starter_set())

  <button
    class="ghost"
    on.click={Files.download(File([library.text_to_download()], "characters.txt"))}
  >
    <Icon name={icons.download}/>"Download"
  </button>
  <label class="button ghost">
    <Icon name={icons.folder_open}/>"Open a file"
    // A new key replaces the field, so that the same file can be chosen again once it's mended.
    <input
      type="file"
      class="sr-only"
      accept=".txt,text/plain"
      key={@files_opened}
      on.change={for file in event.files { open_file(file) }}
    />
  </label>
  <button class="ghost" disabled={@pending.is_empty()} on.click={offer_update(@pending)}>
    <Icon name={icons.list_plus}/>"Update from the starter"
  </button>
  <button class="ghost" disabled={not library.is_edited} on.click={reset()}>
    <Icon name={icons.rotate_ccw}/>"Reset"
  </button>
}

action open_file(file: File) {
  queue if running

  await offer_to_use(await Files.read_text(file) else "")

  // This has to come last, since replacing the field would withdraw the question that it asked.
  @files_opened += 1
}

fn offer_to_use(text: Str) {
  opened = read_set_or_explain(text) catch problem {
    toasts.show("Nothing was changed. {problem.message}", kind: :error, duration: 15s)
    return
  }

  count = opened.atlas.shapes.size.with_noun("entry", "entries")
  if await confirm_loss("Use this file's {count} in place of the set?", "Use the file") {
    library.replace_with(opened)
  }
}

action offer_update(update: Update) {
  skip if running

  // She isn't asked about an update that can't be made.
  library.rehearse_update(update) catch problem {
    message = "Your breakdowns and the starter's clash, so nothing was changed. {problem.message}"
    toasts.show(message, kind: :error, duration: 15s)
    return
  }

  detail = "What you've written stays. The counts include any that you removed yourself."
  if not await dialog.confirm(question_about(update), detail: detail, accept: "Update") { return }
  library.update(update) catch problem {
    toasts.show("Nothing was changed. {problem.message}", kind: :error, duration: 15s)
    return
  }

  if not library.is_unsaved { toasts.show("The set is updated.", kind: :success) }
}

fn question_about(update: Update) -> Text {
  var clauses = List<Text>()
  for (count, clause) in [
    (update.added.size, "add {update.added.size.with_noun("entry", "entries")}"),
    (update.taken_apart.size, "take {update.taken_apart.size} apart"),
    (update.pairs.size, "add {update.pairs.size.with_noun("pair", "pairs")}"),
  ] {
    if count > 0 { clauses.push(clause) }
  }

  last = clauses.pop() else panic("the button is disabled when there's nothing to update")
  words = if clauses.is_empty() { last } else { "{clauses.join(", ")} and {last}" }
  "{words[..1].upper_ascii()}{words[1..]}?"
}

action reset() {
  skip if running

  if await confirm_loss("Go back to the starter set?", "Go back") { library.reset() }
}

fn confirm_loss(question: Str, accept: Str) -> Bool {
  detail = "Any edits that you haven't downloaded will be lost. Your study list stays."
  await dialog.confirm(question, detail: detail, accept: accept, is_destructive: true)
}
