import widgets/toasts
import widgets/tooltips
import ./speaker { Speaker, WebAudio }
import ./stage { Stage }
import ./toolbar { Toolbar }
import ./transport { Transport }
import ./wiring { Wiring }

with Speaker = WebAudio {}

view Page() {
  <main class="dark">
    <header class="masthead">
      <h1>"Carpet " <em>"Spark"</em> " " <small>"drum machine"</small></h1>
      <Transport/>
      <Toolbar/>
    </header>
    <Stage/>
    <Wiring/>
    <tooltips.Tooltips/>
    <toasts.ToastList/>
  </main>
}
