// Says what one band's noise is, and how high a level has to be to stand out from it.
import ./floor { Floor, Stagger, windows }
import ./level { Level, Rise }

pub type Background { pub readonly floor: Floor, pub readonly margin: Rise }

pub fn Background.new(stagger: Stagger, margin: Rise, first: Level) -> Background {
  claim result.floor.seen == [first] and result.floor.stagger == stagger and result.margin == margin

  Background { floor: Floor.new(stagger, first), margin }
}

// Takes the band's next smoothed level.
pub fn Background.add(edit self, level: Level) {
  claim @floor.seen == old @floor.seen + [level]
  claim @floor.stagger == old @floor.stagger and @margin == old @margin

  @floor.add(level)
}

// The noise's average level.
pub fn Background.noise(self) -> Int { @floor.level() }

// Only a level above this is evidence of activity.
pub fn Background.threshold(self) -> Int {
  // A level that has held for a whole window, give or take the margin, is background.
  claim any at in max(0, @floor.seen.size - windows * @floor.stagger)..@floor.seen.size {
    result >= @floor.seen[at] + @margin
  }

  @floor.level() + @margin
}
