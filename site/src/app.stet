import ./stage/stage { Stage }

view Page() {
  <div class="page dark">
    <header>
      <h1>"Twins in a " <em>"Slanted"</em> " Room"</h1>
    </header>
    <main>
      <Stage/>
    </main>
  </div>
}
