// The sky that's in use.
import /site/src/sky/sky { Sky }

pub live sky = Sky.invented(7)
