// The terms on which a neighbor buys worms, once in a season.
import ./plain_digits
import ./tree { Scene, scene_count }

// Nobody buys hatchlings.
pub type SaleScene = Int where 1 <= it < scene_count
pub type Count = Int where it >= 1

// An offer of `count` worms, just before a scene's picking.
pub data Sale { scene: SaleScene, count: Count }

// The worms that changed hands at one stage, and the cocoons that they took off the debt.
pub data Deal { worms: Int = 0, cocoons: Int = 0 }

table worms_per_cocoon(scene: SaleScene) -> Int {
  1 => 5
  2 => 4
  3 => 3
  4 => 2
}

// Worms go only in the sale's scene, as many as were offered or are alive. A cocoon takes five of
// them in scene 1, and one fewer in each scene after it.
pub spec fn Deal.is_as_agreed(self, sale: Sale?, scene: Scene, alive: Int) -> Bool {
  if sale is some(offer) and offer.scene == scene {
    @worms == min(offer.count, alive) and @cocoons == @worms / (6 - scene)
  } else {
    @worms == 0 and @cocoons == 0
  }
}

// What the season's sale comes to in this scene.
pub fn deal(sale: Sale?, scene: Scene, alive: Int) -> Deal {
  claim result.is_as_agreed(sale, scene, alive)

  if sale is some(offer) and offer.scene == scene {
    worms = min(offer.count, alive)
    Deal { worms, cocoons: worms / worms_per_cocoon(offer.scene) }
  } else {
    Deal {}
  }
}

// Reads STAGE:COUNT. Stages count from 1, and scenes from 0.
pub fn parse(text: Str) -> Sale? {
  (stage, some(count)) = text.cut(':') else return none
  Sale {
    scene: try SaleScene.of((try plain_digits.parse(stage)) - 1),
    count: try Count.of(try plain_digits.parse(count)),
  }
}
