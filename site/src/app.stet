import ./views/charts { Charts }
import ./views/figures { Figures }
import ./views/preview { Preview }
import ./views/stages { Stages }
import ./views/verdict { Verdict }

view Page() {
  <main>
    <header>
      <hgroup>
        <h1>"Mine Hoist Trip Shaper"</h1>
        <p>"Take seconds off a lift, and see what they cost the motor and the rope."</p>
      </hgroup>
    </header>
    <div class="bench">
      <div class="picture"><Preview/></div>
      <div class="results">
        <Figures/>
        <Charts/>
        <Verdict/>
      </div>
      <section class="editor panel" aria-label="Editor"><Stages/></section>
    </div>
  </main>
}
