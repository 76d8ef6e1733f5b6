import site
import widgets/toasts
import widgets/tooltips
import ./keys
import ./link
import ./saving
import ./views/link_dialog { LinkDialog }
import ./views/save_dialog { SaveDialog }
import ./views/gallery { Gallery }
import ./views/sidebar { Sidebar }
import ./views/toolbar { Toolbar }
import ./views/stage { Stage }
import ./views/transport { Transport }

const config = site.Config { base: "./", wasm: ["site/src/pool/engine"] }

view Page() {
  <div class="app dark" on.keydown={keys.press(event)}>
    <header>
      <h1>"Light on the Pool Floor"</h1>
      <Toolbar/>
    </header>
    <main>
      <Stage/>
      <Transport/>
      <Gallery/>
    </main>
    <Sidebar/>
    if saving.is_open { <SaveDialog/> }
    if link.is_shown { <LinkDialog/> }
    <toasts.ToastList/>
    <tooltips.Tooltips/>
  </div>
}
