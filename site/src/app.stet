// The whole page, and the claims that cover all of it.
import widgets/dialog
import widgets/toasts
import widgets/tooltips
import ./bookmark
import ./commands
import ./help { Help }
import ./ledger { Ledger }
import ./presses
import ./preview { BarCounter, Preview }
import ./route_bar { RouteBar }
import ./shelf
import ./song_bar { SongBar }
import ./speaker { Speaker, WebAudio }
import ./stage { Stage }
import ./steady
import ./toolbar { Toolbar }
import ./transport { Transport }
import ./wiring { Wiring }

with Speaker = WebAudio {}

// Only the list and the bookmarks write to the browser's storage, and no song goes without a yes.
claim never uses Storage.set except [shelf.Shelf.write, shelf.Shelf.delete, bookmark.update]
claim before shelf.Shelf.delete(_, _) { dialog.confirm returned true }

view Page() {
  <main class="dark" style.min-height="{steady.least_height}px" on.keydown={commands.press(event)}>
    <header class="masthead">
      <h1>"Carpet " <em>"Spark"</em> " " <small>"drum machine"</small></h1>
      <Transport/>
      <BarCounter/>
      <Toolbar/>
    </header>
    <div class="overview"><SongBar/><RouteBar/></div>
    <Stage/>
    <Preview/>
    <div class="panels" style.margin-top="{steady.slack}px"><Wiring/><Ledger/></div>
    <Help/>
    <dialog.ConfirmDialog/>
    <tooltips.Tooltips/>
    <toasts.ToastList/>
  </main>
}
