// The sky that's in use: a made-up one, or the catalog that she pasted.
import json { Json }
import storage
import /site/src/pasting/angles { Unit }
import /site/src/pasting/rows
import /site/src/sky/sky { Sky }

const seed = 7

// The text is kept while the made-up sky is in use, so that she can go back to it.
pub data Pasted { text: Text = "", unit: Unit = :degrees, is_in_use: Bool = false }
Pasted is Json

live saved = storage.slot("catalog", Pasted {})

pub live pasted = @saved.value
pub live is_made_up = not @pasted.is_in_use
pub live sky = if @is_made_up { Sky.invented(seed) } else { sky_from(@pasted) }

fn sky_from(pasted: Pasted) -> Sky {
  reading = rows.read(pasted.text, pasted.unit)
  Sky(reading.stars, reading.targets)
}

pub fn use_made_up() { @saved.change(it => it.is_in_use = false) }

pub fn use_pasted(text: Str, unit: Unit) { @saved.set(Pasted { text, unit, is_in_use: true }) }
