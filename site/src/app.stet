import site
import widgets/toasts
import widgets/tooltips
import ./explorer { Explorer }
import ./lookup_field { LookupField }
import ./pinboard { PinSummary, Pinboard }
import ./spare_font/install { BrowserFonts, Fonts }
import ./tiles { Glyph }

with Fonts = BrowserFonts {}

const config = site.Config { base: "./" }

view Page() {
  <header class="masthead">
    <a class="title" href="?">
      <Glyph glyph={'字'} class="seal" aria-hidden="true"/>
      "Characters Inside Characters"
    </a>
    <search><LookupField/></search>
  </header>
  <main>
    <div class="workbench">
      <div><Explorer/><PinSummary/></div>
      <aside><Pinboard/></aside>
    </div>
  </main>
  <toasts.ToastList/>
  <tooltips.Tooltips/>
}
