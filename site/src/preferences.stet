// How the reader likes the drill to be shown.
import json { Json }
import storage

data Preferences { hides_spellings: Bool = false, uses_device_font: Bool = false }
Preferences is Json

live saved = storage.slot("preferences", Preferences {})

pub live hides_spellings = @saved.value.hides_spellings
pub live uses_device_font = @saved.value.uses_device_font

pub fn hide_spellings(is_on: Bool) { @saved.change(it => it.hides_spellings = is_on) }

pub fn use_device_font(is_on: Bool) { @saved.change(it => it.uses_device_font = is_on) }
