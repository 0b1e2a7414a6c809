// My songs: a button, and the list that it opens.
import icons { Icon }
import widgets/dialog
import ./player
import ./shelf { Entry }
import ./song_name
import ./studio

pub view SongList() {
  var is_open = false

  <button class="small" aria-haspopup="dialog" on.click={@is_open = true}>
    <Icon name={icons.list_music}/>
    "My songs"
  </button>
  if @is_open {
    <dialog.Dialog class="song-list" aria-labelledby="song-list-title" on.close={@is_open = false}>
      <header>
        <h2 id="song-list-title">"My songs"</h2>
        <button on.click={@is_open = false}>"Close"</button>
      </header>
      <Songs on.pick={@is_open = false}/>
    </dialog.Dialog>
  }
}

view Songs(on.pick) {
  live ids = studio.shelf.newest_first()

  // A long list draws only the rows that are near, so autofocus might not find this one.
  task focus_open_song {
    id = studio.kept_id else return
    Window.reveal_row("songs", id)
    Window.focus("pick-{id}")
  }

  fn pick(id: Str) {
    studio.pick(id)
    player.go_to(0)
    on.pick()
  }

  if studio.unreadable_notice is some(notice) { <p class="alert warning">{notice}</p> }
  if @ids.is_empty() {
    <p class="muted">"There are none yet. Change a song, or press Keep, and it joins this list."</p>
  }
  <ul id="songs" tabindex="-1">
    for id in @ids row_height 48 {
      entry = studio.shelf.songs.get(id) else continue
      <Row id={id} entry={entry} on.pick={pick(id)}/>
    }
  </ul>
}

action ask_to_delete(id: Text, name: Text) {
  skip if running

  question = "Delete “{name}”?"
  if await dialog.confirm(
    question,
    detail: "Undo won't put it back on the list.",
    accept: "Delete",
    is_destructive: true,
  ) {
    studio.delete(id)
  }
}

view Row(id: Str, entry: Entry, on.pick) {
  var is_renaming = false
  live is_open = studio.kept_id == id

  fn stop_renaming() {
    @is_renaming = false
    Window.focus("rename-{id}")
  }

  <li class="song">
    <button id="pick-{id}" class="plain pick" aria-current={@is_open} on.click={on.pick()}>
      <b class="name">{entry.name}</b>
      " "
      if @is_open { <span class="badge primary">"Open"</span> " " }
      <span class="tempo">"{entry.song.tempo} bpm"</span>
    </button>
    <button
      id="rename-{id}"
      class="ghost icon"
      aria-label="Rename {entry.name}"
      data-tip="Rename"
      on.click={@is_renaming = true}
    >
      <Icon name={icons.pencil}/>
    </button>
    <button
      class="ghost icon"
      aria-label="Delete {entry.name}"
      data-tip="Delete"
      on.click={ask_to_delete(id, entry.name)}
    >
      <Icon name={icons.trash_2}/>
    </button>
    if @is_renaming {
      <NameForm id={id} name={entry.name} on.close={stop_renaming()}/>
    }
  </li>
}

view NameForm(id: Str, name: Str, on.close) {
  var typed: Text = name
  var is_refused = false

  fn submit() {
    if song_name.from_typed(@typed) is some(new_name) {
      studio.rename(id, new_name)
      on.close()
    } else {
      @is_refused = true
    }
  }

  // Escape closes just this form, and not the list.
  <form on.submit={submit()} on.keydown.escape.prevent={on.close()}>
    <input aria-label="New name" aria-invalid={@is_refused} autofocus value={edit @typed}/>
    <button class="primary">"Rename"</button>
    <button type="button" on.click={on.close()}>"Cancel"</button>
    if @is_refused {
      <small class="danger" role="alert">
        "A name needs 1 to {song_name.max_length} characters."
      </small>
    }
  </form>
}
