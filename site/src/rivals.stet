// Who the player can sit across from.
import json { Json }
import ./rules/opponents { Skill }

// A friend has no skill of ours, since they take their own turns.
pub table Rival | title: Str | rank: Str     | skill: Skill? | habit: Str {
  prawn         | "Purl"     | "Apprentice"  | :apprentice   | "Purl the prawn grabs any fit at all."
  crab          | "Hem"      | "Journeyman"  | :journeyman   | "Hem the crab looks a few steps ahead."
  cuttlefish    | "Sepia"    | "Master"      | :master       | "Sepia the cuttlefish can see the hidden pairing."
  friend        | "A friend" | "Two players" | none          | "You and a friend take turns on this screen."
}

Rival is Json
