// The buttons that act on the whole song.
import browser
import icons { Icon }
import worker
import widgets/menus
import widgets/toasts
import ./commands
import ./help
import ./icon_button { IconButton }
import ./player
import ./presets { Preset }
import ./recording { Excerpt }
import ./room { Drum, Room }
import ./route { Route }
import ./song { Song }
import ./song_code
import ./studio

action copy_link() {
  skip if running

  (address, _) = window.location.href.cut('#')
  if await Clipboard.write("{address}#{song_code.encode(studio.song)}") {
    toasts.show("A link to this groove is on your clipboard.", kind: :success)
  } else {
    toasts.show("This browser wouldn't copy the link.", kind: :error)
  }
}

// A long file takes seconds to mix, which would break the beat if the page did it itself.
action download() {
  skip if running

  (song, excerpt) = (copy studio.song, Excerpt.of(studio.forecast))
  drums = Drum.all.filter(drum => not player.muted.has(drum))

  // If the page has gone offline, the worker's script may be out of reach.
  from_worker = await worker.run(() => recording.wav(song, excerpt, drums))
  bytes = from_worker else recording.wav(song, excerpt, drums)
  Files.download(File([Uint8Array(bytes)], "carpet-spark.wav", type: "audio/wav"))
  if excerpt.is_loop {
    toasts.show("Here's one whole loop, of {excerpt.count.with_noun("bar", "bars")}.")
  } else {
    toasts.show("The loop is too long for one file, so here are the first {excerpt.count} bars.")
  }
}

pub view Toolbar() {
  <div class="toolbar">
    <PresetMenu/>
    <IconButton label="Surprise me" on.click={commands.surprise_me()}>
      <Icon name={icons.dices}/>
    </IconButton>
    <IconButton label="Undo" disabled={not studio.can_undo} on.click={commands.undo_or_redo(:undo)}>
      <Icon name={icons.undo_2}/>
    </IconButton>
    <IconButton label="Redo" disabled={not studio.can_redo} on.click={commands.undo_or_redo(:redo)}>
      <Icon name={icons.redo_2}/>
    </IconButton>
    <IconButton label="Copy a link" on.click={copy_link()}><Icon name={icons.link}/></IconButton>
    <IconButton label="Download as WAV" aria-busy={download.running} on.click={download()}>
      <Icon name={icons.download}/>
    </IconButton>
    <IconButton label="How it works" on.click={help.open()}>
      <Icon name={icons.circle_help}/>
    </IconButton>
  </div>
}

view PresetMenu() {
  <menus.Menu>
    view label() {
      "Grooves"
      <Icon name={icons.chevron_down}/>
    }
    for preset in Preset.all {
      <Choice
        label={preset.label}
        blurb={preset.blurb}
        on.pick={commands.start_from(preset.label, preset.song())}
      />
    }
    <Choice
      label="Bare floors"
      blurb="Start from nothing"
      on.pick={commands.start_from("Untitled", Song { ..studio.song, route: Route(Room {}) })}
    />
  </menus.Menu>
}

view Choice(label: Str, blurb: Str, on.pick) {
  // Here Space picks the item, so it mustn't reach the shortcut for Play.
  <menus.MenuItem on.click={on.pick()} on.keydown.space={event.stop_propagation()}>
    <span class="choice"><b>{label}</b><small>{blurb}</small></span>
  </menus.MenuItem>
}
