import site
import widgets/dialog
import widgets/toasts
import widgets/tooltips
import ./address { Screen }
import ./desk
import ./entry_form { EntryDialog }
import ./explorer { Explorer }
import ./library
import ./lookup_field { LookupField }
import ./pinboard { PinSummary, Pinboard }
import ./practice { Practice }
import ./set_screen { SetScreen }
import ./spare_font/install { BrowserFonts, Fonts }
import ./spare_font/supply { SpareFont }
import ./study { StudyList }
import ./tiles { Glyph }

with Fonts = BrowserFonts {}

const config = site.Config { base: "./" }

// Replacing or resetting the set loses the reader's edits, so each has to follow a yes.
claim before library.replace_with(_) { dialog.confirm returned true }
claim before library.reset() { dialog.confirm returned true }

// A saved set is never updated unless she agrees to it.
claim before library.update(_) { dialog.confirm returned true }

// Nothing goes around them. The first five write the set, and the rest have slots of their own.
claim never uses Storage.set except [
  library.save,
  library.remove,
  library.replace_with,
  library.reset,
  library.update,
  desk.change,
  practice.go_to_next,
  practice.set_hidden,
]

view Page() {
  <SpareFont/>
  <title>"{address.focus} · Characters Inside Characters"</title>
  <header class="masthead">
    <a class="title" href="?">
      <Glyph glyph={'字'} class="seal" aria-hidden="true"/>
      "Characters Inside Characters"
    </a>
    <Screens/>
    <search><LookupField/></search>
  </header>
  <main>
    <StorageWarnings/>
    match address.screen {
      :explore => <Workbench/>
      :study => <StudyList/>
      :set => <SetScreen/>
    }
  </main>
  <EntryDialog/>
  <dialog.ConfirmDialog/>
  <toasts.ToastList/>
  <tooltips.Tooltips/>
}

// Each stays for as long as the page shows something other than what the browser has kept.
view StorageWarnings() {
  if library.is_unreadable {
    <p class="alert warning">"Your saved set couldn't be read, so this is the starter set."</p>
  }
  if library.is_unsaved {
    <p class="alert warning">
      "Your latest edits to the set aren't saved. Download it to keep them."
    </p>
  }
  if desk.is_unreadable {
    <p class="alert warning">
      "Your saved study list couldn't be read. Pinning or keeping anything starts a new one."
    </p>
  }
  if desk.is_unsaved {
    <p class="alert warning">"The latest changes to your pins and study list aren't saved."</p>
  }
}

view Screens() {
  <nav aria-label="Screens">
    for screen in Screen.all {
      <a
        href={address.screen_link(screen, address.focus)}
        aria-current={if screen == address.screen { "page" }}
        aria-label={screen.label}
      >
        {screen.label}
        if screen == :study and desk.study_count > 0 {
          <span class="badge">"{desk.study_count}"</span>
        }
      </a>
    }
  </nav>
}

view Workbench() {
  <div class="workbench">
    <div><Explorer/><PinSummary/></div>
    <aside><Practice/><Pinboard/></aside>
  </div>
}
