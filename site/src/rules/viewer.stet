// The people in the queue. Each of them tips for a favorite color.
import json { Json }
import random
import ./glass { Color }

pub table Viewer | label: Str           | favorite: Color {
  farmer         | "A turnip farmer"    | :green
  twins          | "The Pickett twins"  | :green
  brewer         | "The brewer's widow" | :amber
  beekeeper      | "A beekeeper"        | :amber
  sailor         | "A sailor on leave"  | :aqua
  laundress      | "A laundress"        | :aqua
  juggler        | "The juggler"        | :lemon
  strongman      | "The strongman"      | :rose
  constable      | "Constable Dunn"     | :cobalt
  clairvoyant    | "Madame Zora"        | :violet
  astronomer     | "An old astronomer"  | :opal
  mayor          | "The mayor"          | :ruby
}

pub Viewer is Json

// No color is bought in vain.
claim every color: Color {
  any viewer: Viewer { viewer.favorite == color }
}

// Nobody has two peeps running.
pub fn Viewer.followed_by(self, seed: Int) -> Viewer {
  var rng = random.new(seed)
  rng.choice(Viewer.all.filter(other => other != self)) else panic("the queue is empty")
}
