import site
import ./explorer { Explorer }
import ./lookup_field { LookupField }
import ./spare_font/install { BrowserFonts, Fonts }
import ./tiles { Glyph }

with Fonts = BrowserFonts {}

const config = site.Config { base: "./" }

view Page() {
  <header class="masthead">
    <a class="title" href="?">
      <Glyph glyph={'字'} class="seal" aria-hidden="true"/>
      "Characters Inside Characters"
    </a>
    <search><LookupField/></search>
  </header>
  <main>
    <Explorer/>
  </main>
}
