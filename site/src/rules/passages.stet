// Each passage is full of double letters, which a filter has to spare, and needs no Shift.
import json { Json }

pub table Passage | text: Str {
  garden          | "all week the bees have been buzzing in the apple trees, so i will carry my coffee across the grass and sit a little."
  harbor          | "three yellow ferries pass the harbor wall at noon, and the gulls follow the smallest, looking for a good supper."
  kitchen         | "add a little butter, two eggs and a spoon of toffee, then call the queen next door and tell her the pudding is cooling."
}

pub Passage is Json

pub fn Passage.next(self) -> Passage { Passage.all[(Int(self) + 1) % Passage.all.size] }
