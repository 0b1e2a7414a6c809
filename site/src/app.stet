import widgets/tooltips
import ./stage { Stage }
import ./toolbar { Toolbar }

view Page() {
  <main class="dark">
    <header class="masthead">
      <h1>"Carpet " <em>"Spark"</em> " " <small>"drum machine"</small></h1>
      <Toolbar/>
    </header>
    <Stage/>
    <tooltips.Tooltips/>
  </main>
}
