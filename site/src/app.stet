import ./views/charts { Charts }
import ./views/editor { Editor }
import ./views/figures { Figures }
import ./views/preview { Preview }
import ./views/verdict { Verdict }

view Page() {
  <main>
    <header>
      <hgroup>
        <h1>"Mine Hoist Trip Shaper"</h1>
        <p>"Take seconds off a lift, and see what they cost the motor and the rope."</p>
      </hgroup>
    </header>
    <div class="bench">
      <div class="picture"><Preview/></div>
      <div class="results">
        <Figures/>
        <Charts/>
        <Verdict/>
      </div>
      <div class="editor"><Editor/></div>
    </div>
  </main>
}
