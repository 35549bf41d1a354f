import icons { Icon }
import ./views/paste_stage { PasteStage }

view Page() {
  <div class="app">
    <header class="masthead">
      <hgroup>
        <h1><Icon name={icons.split}/>"Code Lists to New Edition"</h1>
        <p>
          "Carry a rule’s codes into a revised classification, and see where its meaning would change."
        </p>
      </hgroup>
    </header>
    <main><PasteStage/></main>
  </div>
}
