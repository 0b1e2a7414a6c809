import ./stage { Stage }

view Page() {
  <main class="dark">
    <header class="masthead">
      <h1>"Carpet " <em>"Spark"</em> " " <small>"drum machine"</small></h1>
    </header>
    <Stage/>
  </main>
}
