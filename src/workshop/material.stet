// What molds and casts are made of.
import json { Json }
import sql { Row }
import server/row_ids { Id }
import /src/access { Materials }
import ./sizes { Shrinkage }

pub type Product = mold | cast
pub Product is Json
pub Product is Row

pub fn Product.other(self) -> Product {
  if self == :mold { :cast } else { :mold }
}

pub type Minutes = Int where 1 <= it <= 1_000_000
pub type Uses = Int where 0 <= it <= 1_000_000

// Only `in_stock` ever changes, since the sizes of pieces and the times of plans rest on the rest.
pub data Material {
  id: Id<Materials>,
  name: Text,
  makes: Product,
  shrinkage_percent: Shrinkage,
  minutes: Minutes,  // From starting a piece until it can be used.
  uses: Uses?,       // How many casts a new mold gives. A casting material has none.
  in_stock: Bool,
}

pub Material is Json
pub Material is Row
