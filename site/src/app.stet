// A stain adviser, which proposes one treatment at a time.
import ./views/intake { IntakeForm }

view Page() {
  <div class="page">
    <header>
      <hgroup>
        <h1>"Get This " <span>"Stain"</span> " Out"</h1>
        <p>"Most spills are several stains at once. Take them out in the right order."</p>
      </hgroup>
    </header>
    <main>
      <div class="work stack"><IntakeForm/></div>
    </main>
    <footer>
      "This is general household advice, and the page can’t see your garment. Take anything precious straight to a cleaner."
    </footer>
  </div>
}
