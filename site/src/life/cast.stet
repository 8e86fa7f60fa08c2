// Who lives in the lagoon.
import ./species { Species }

// They swim at different depths, and are listed from the deepest up.
pub const hosts: List<(Text, Species)> = [
  ("Domino", :whale_shark),
  ("Sickle", :shark),
  ("Flint", :shark),
  ("Vesper", :shark),
  ("Kite", :ray),
  ("Mantilla", :ray),
  ("Zephyr", :ray),
  ("Mabel", :turtle),
  ("Honu", :turtle),
  ("Barnaby", :turtle),
  ("Olive", :turtle),
]

pub const remoras: List<Text> = [
  "Pip", "Tack", "Burr", "Dash", "Fig", "Nib", "Zip", "Moss", "Juno", "Kit", "Lark", "Minnow",
  "Odo", "Peg", "Quill", "Rivet", "Skip", "Toggle", "Una", "Vim", "Wick", "Yoyo", "Axel", "Bix",
  "Clip", "Dot", "Echo", "Flick", "Gus", "Hitch", "Ivy", "Jot", "Limpet", "Nomad", "Scout", "Tag",
]
