// Names the open song, and says whether it's kept.
import icons { Icon }
import ./song_list { SongList }
import ./studio

pub view SongBar() {
  // One button replaces the other, so that a double click on Keep doesn't make a copy too.
  fn keep() {
    studio.keep()
    Window.focus("keep")
  }

  <div class="song-bar">
    <SongList/>
    <p role="status">
      <b class="name">{studio.name}</b>
      if studio.kept_id is none {
        <span class="badge warning">"Not kept yet"</span>
      } else if not studio.is_saved {
        <span class="badge danger">"Not saved"</span>
      }
    </p>
    if studio.kept_id is none {
      <button id="keep" class="small" on.click={keep()}><Icon name={icons.plus}/>"Keep"</button>
    } else {
      <button id="keep" class="ghost small" on.click={keep()}>"Keep a copy"</button>
    }
  </div>
}
