// Lets page tests hear what the page says, without a browser's speech.
import ./state/comfort { Voice }

pub data QuietVoice {}

pub QuietVoice is Voice {
  fn say(self, _text: Str) {}
}

// All that has been said since this many things were. A "" cuts off what came before it.
pub fn said_since(count: Size) -> List<Text> {
  Voice.say.calls[count..].map(call => call.args.text)
}
