// The weather that the player makes.
import json { Json }

pub table Element | label: Str {
  gust            | "Gust"
  shade           | "Shade"
  warmth          | "Warmth"
}

pub const fiercest = 3

pub type Strength = Int where 0 <= it <= fiercest

// The three elements can be mixed freely, and `Weather {}` is calm.
pub data Weather { gust: Strength = 0, shade: Strength = 0, warmth: Strength = 0 }
Weather is Json

pub fn Weather.strength(self, element: Element) -> Strength {
  match element {
    :gust => @gust
    :shade => @shade
    :warmth => @warmth
  }
}

pub fn Weather.set(edit self, element: Element, strength: Strength) {
  claim every other: Element {
    @strength(other) == (if other == element { strength } else { (old self).strength(other) })
  }

  match element {
    :gust => @gust = strength
    :shade => @shade = strength
    :warmth => @warmth = strength
  }
}

// What the weather costs to make. The less breath a win takes, the better it is.
pub fn Weather.breath(self) -> Int {
  claim result == Element.all.sum(element => @strength(element))

  @gust + @shade + @warmth
}

pub fn Weather.is_calm(self) -> Bool {
  claim result == (every element: Element { @strength(element) == 0 })

  @breath() == 0
}
