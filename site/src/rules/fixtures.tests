// Small values that several files of tests share.
import ./book { Boat, Book, Catch, PotString }
import ./geometry { Outline, Spot }
import ./history { Haul, History, Setting, Soak }
import ./sketch { Ground, Sketch }

pub fn at(x: Int, y: Int) -> Spot { Spot { x, y } }

pub fn box(left: Int, top: Int, right: Int, bottom: Int) -> Outline {
  Outline { corners: [at(left, top), at(right, top), at(right, bottom), at(left, bottom)] }
}

// A hundred units are a mile. Reef is ground 1, and Sand is ground 2.
pub fn two_grounds() -> Sketch {
  Sketch {
    harbor: at(0, 100),
    grounds: [
      Ground { id: 1, name: "Reef", outline: box(50, 20, 350, 220) },
      Ground { id: 2, name: "Sand", outline: box(450, 20, 750, 220) },
    ],
  }
}

pub fn string(id: Int, name: Str, first: Setting, hauls: [Haul] = []) -> PotString {
  history = History.replay(first, hauls) catch _ { panic("{name}'s hauls can't have happened") }
  PotString { id, name, history }
}

pub fn book_of(strings: List<PotString>) -> Book {
  Book { boat: Boat {}, sketch: two_grounds(), strings, next_id: 100 }
}

pub fn caught(ground: Int?, day: Int, soak: Int, pots: Int, crabs: Int) -> Catch {
  setting = Setting { day: day - soak, spot: at(0, 0), pots }
  Catch { string_id: 1, string: "Red", ground, soak: Soak { setting, haul: Haul { day, crabs } } }
}
