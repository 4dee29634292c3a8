// Names for a made-up sky, which are easy to say in the dark.
import ./bodies { Kind }

const beginnings: List<Text> = [
  "Al", "Ves", "Mir", "Tal", "Or", "Sab", "Kel", "Dun", "Hal", "Is", "Nem", "Bel", "Cor", "Zan",
  "Eth", "Ru", "Fen", "Lor", "Mar", "Pel", "Tor", "Yar", "Gal",
]

const endings: List<Text> = [
  "dara", "ion", "eth", "mira", "kab", "ora", "nath", "isa", "phar", "una", "tak", "eda", "vane",
]

const likenesses: List<Text> = [
  "Heron", "Lantern", "Thistle", "Moth", "Anchor", "Ember", "Otter", "Spindle", "Acorn", "Feather",
  "Kettle", "Wren", "Harp", "Minnow", "Bramble", "Compass", "Teasel", "Badger", "Pearl", "Sickle",
  "Lapwing", "Candle", "Fern", "Oyster", "Quill", "Hare", "Bobbin", "Juniper", "Snail", "Bellows",
  "Curlew", "Thimble", "Clover", "Urchin", "Ladle", "Marten", "Cinder", "Poppy", "Limpet",
  "Shuttle", "Plover",
]

// The two lists' sizes have no common factor, so each pair comes up once.
pub const star_count = beginnings.size * endings.size

pub fn star(rank: Size) -> Text {
  beginnings[rank % beginnings.size] + endings[rank % endings.size]
}

pub fn target(index: Size, kind: Kind) -> Text {
  "{likenesses[index % likenesses.size]} {noun(kind)}"
}

table noun(kind: Kind) -> Str {
  :galaxy    => "Galaxy"
  :nebula    => "Nebula"
  :planetary => "Ring"
  :globular  => "Swarm"
  else       => "Cluster"
}
