import random
import ./practice { Priorities }
import ./tablet { ReturnWay, Slab, Tablet }

pub fn carved(text: Str, return_way: ReturnWay = :mirrored) -> Tablet {
  var rng = random.new(1)
  Tablet.carve(text.char_list(), Slab { columns: 8, rows: 4 }, return_way, Priorities {}, edit rng)
}
