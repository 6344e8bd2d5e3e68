// Words that a reader might meet in a manga, each with one character for her to identify.
import ./atlas { Atlas }

pub table Riddle | word: Str | unknown: Char | answer: Str           | hint: Str {
  magic          | "魔法"    | '魔'          | "mahō, magic"         | "Can you see two trees, 木?"
  manga          | "漫画"    | '漫'          | "manga"               | "There's a sun, 日, at the top."
  cat            | "黒猫"    | '猫'          | "kuroneko, black cat" | "There's a field, 田, at the bottom."
  ninja          | "忍者"    | '忍'          | "ninja"               | "There's a heart, 心, at the bottom."
  dark           | "暗闇"    | '闇'          | "kurayami, the dark"  | "A gate, 門, is on the outside."
  secret         | "秘密"    | '密'          | "himitsu, a secret"   | "A mountain, 山, is at the bottom."
  memory         | "記憶"    | '憶'          | "kioku, memory"       | "It has two hearts, 心 and 忄."
  spring         | "温泉"    | '温'          | "onsen, hot spring"   | "Three drops, 氵, are on the left."
  kyoto          | "京都"    | '都'          | "Kyōto"               | "A sun, 日, is tucked inside."
}

// They go round and round, leaving out any whose answer has been deleted from the set.
pub fn riddle_for(atlas: Atlas, turn: Int) -> Riddle? {
  claim if result is some(riddle) { atlas.shapes.has(riddle.unknown) }

  solvable = Riddle.all.filter(riddle => atlas.shapes.has(riddle.unknown))
  if solvable.is_empty() { none } else { solvable[turn.floor_mod(solvable.size)] }
}
