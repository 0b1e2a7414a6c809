// My songs: a button, and the list that it opens.
import icons { Icon }
import widgets/dialog
import ./player
import ./shelf { Entry }
import ./studio

pub view SongList() {
  var is_open = false

  <button class="small" aria-haspopup="dialog" on.click={@is_open = true}>
    <Icon name={icons.list_music}/>
    "My songs"
  </button>
  if @is_open {
    <dialog.Dialog class="song-list" aria-labelledby="song-list-title" on.close={@is_open = false}>
      <header>
        <h2 id="song-list-title">"My songs"</h2>
        <button on.click={@is_open = false}>"Close"</button>
      </header>
      <Songs on.pick={@is_open = false}/>
    </dialog.Dialog>
  }
}

view Songs(on.pick) {
  live ids = studio.shelf.newest_first()

  fn pick(id: Str) {
    studio.pick(id)
    player.go_to(0)
    on.pick()
  }

  if studio.unreadable_notice is some(notice) { <p class="alert warning">{notice}</p> }
  if @ids.is_empty() {
    <p class="muted">"There are none yet. Change a song, or press Keep, and it joins this list."</p>
  }
  <ul tabindex="-1">
    for id in @ids row_height 48 {
      entry = studio.shelf.songs.get(id) else continue
      <Row id={id} entry={entry} on.pick={pick(id)}/>
    }
  </ul>
}

view Row(id: Str, entry: Entry, on.pick) {
  live is_open = studio.kept_id == id

  <li class="song">
    <button class="plain pick" aria-current={@is_open} autofocus={@is_open} on.click={on.pick()}>
      <b class="name">{entry.name}</b>
      " "
      if @is_open { <span class="badge primary">"Open"</span> " " }
      <span class="tempo">"{entry.song.tempo} bpm"</span>
    </button>
  </li>
}
