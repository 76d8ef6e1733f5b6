import site
import ./views/stage { Stage }
import ./views/transport { Transport }

const config = site.Config { base: "./", wasm: ["site/src/pool/picture"] }

view Page() {
  <div class="app dark">
    <header>
      <h1>"Light on the Pool Floor"</h1>
    </header>
    <main>
      <Stage/>
      <Transport/>
    </main>
  </div>
}
