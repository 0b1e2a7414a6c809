// The song that's being worked on.
import ./forecast { Forecast }
import ./presets { Preset }

pub var song = Preset.sock_hop.song()

pub live groove = @song.groove
pub live forecast = Forecast(@groove)
