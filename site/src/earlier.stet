// What versions before chest.stet stored, in Storage's `:local`. Nothing is copied from there, or
// added to it. Each value stands in for as long as this version has stored none in its place,
// except for stars, as memory.best explains.
import storage
import ./memory { Pace, Progress }

// The piece and the player's own patterns are texts, each under its key.
pub fn get(key: Str) -> Text? { Storage.get(:local, key) }
pub fn keys() -> List<Text> { Storage.keys(:local) }
pub fn erase(key: Str) { _ = Storage.set(:local, key, none) }

live saved_progress = storage.slot("progress", Progress {})
live saved_pace = storage.slot("pace", Pace.steady)
live saved_sound = storage.slot("sound", true)

// Each of these is the default if nothing was stored.
pub live progress = @saved_progress.value
pub live pace = @saved_pace.value
pub live has_sound = @saved_sound.value
